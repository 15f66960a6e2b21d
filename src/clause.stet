// One line of a rule file, which is a keyword and its value, and the kinds of value that it holds.
import time { Date }
import unicode
import ./category { Category }
import ./discount { Discount, Rounding }
import ./money { Paise }
import ./names
import ./sale { Days, Priority, Rank }
import ./source { Mistake, Place, Source }

const gap = ascii_set(" \t")

pub data Clause { keyword: Text, value: Text, place: Place }

// Leaves out blank lines and comments.
pub fn read_all(file: Source) -> List<Clause> {
  var clauses = List<Clause>()
  for index, line in file.text.trim_prefix("\u{feff}").lines() {
    place = file.place(index + 1)
    if unicode.trim(line).chars.any(char => is_line_break(char)) {
      fail place.mistake("there's a line break here that isn't LF or CR LF")
    }

    text = unicode.trim(without_comment(line, place)).replace("\t", " ")
    if text.count("\"") % 2 == 1 { fail place.mistake("a quote isn't closed") }
    if text.is_empty() { continue }

    (keyword, rest) = text.cut(' ')
    value = rest else fail place.mistake("expected a keyword and a value, but found only {text}")
    clauses.push(Clause { keyword: keyword.lower_ascii(), value: unicode.trim(value), place })
  }

  clauses
}

// Editors differ on which of these start a new line, so there's no telling whether what follows one
// is a rule of its own or the rest of a comment.
fn is_line_break(char: Char) -> Bool {
  char is '\r' | '\u{b}' | '\u{c}' | '\u{85}' | '\u{2028}' | '\u{2029}'
}

// After a rule, a # that doesn't stand apart could be part of a name or the start of a comment, and
// a wrong guess would change the rule.
fn without_comment(line: Str, place: Place) -> Str {
  rule = split_unquoted(line, '#')[0]
  if rule.size == line.size or unicode.trim(rule).is_empty() { return rule }

  comment = line[rule.size + 1..]
  if gap.has(rule[rule.size - 1]) and (comment.is_empty() or gap.has(comment[0])) { return rule }

  fail place.mistake("put a name that has a # in quotes, or spaces around a comment's #")
}

// Splits at each separator that's outside double quotes. The parts keep their quotes.
fn split_unquoted(text: Str, separator: u8) -> List<Str> {
  var parts = List<Str>(), start = 0, is_quoted = false
  for at, byte in text.bytes {
    if byte == '"' { is_quoted = not is_quoted }
    if byte == separator and not is_quoted {
      parts.push(text[start..at])
      start = at + 1
    }
  }

  parts.push(text[start..])
  parts
}

pub fn Clause.mistake(self, message: Str) -> Mistake { @place.mistake(message) }

// Returns the names between the commas, as they were written.
fn Clause.items(self) -> List<Text> {
  items = split_unquoted(@value, ',').map(item => @read_name(unicode.trim(item)))
  if items.any(item => item.is_empty()) { fail @mistake("a name is blank") }

  items
}

// As in CSV, quotes go around a whole name, and a quote that's part of the name is doubled.
fn Clause.read_name(self, text: Str) -> Text {
  if not text.has('"') { return text }

  if text.strip_prefix(`"`) is some(rest) and rest.strip_suffix(`"`) is some(inside) {
    if not inside.replace(`""`, "").has('"') { return unicode.trim(inside).replace(`""`, `"`) }
  }

  fail @mistake(`put quotes around the whole name, and double any inside it, as in "tv/32"""`)
}

pub fn Clause.name(self) -> Text {
  [name] = @items() else fail @mistake("expected one name, so put any comma inside quotes")
  name
}

// Returns the names in the form in which they're compared.
pub fn Clause.keys(self) -> List<Text> { @items().map(item => names.key(item)) }

pub fn Clause.categories(self) -> List<Category> {
  var categories = List<Category>()
  for path in @items() {
    categories.push(category.parse(path) else fail @mistake("\"{path}\" has a blank level"))
  }

  categories
}

pub fn Clause.rounding(self) -> Rounding {
  Rounding.all.first_where(rounding => @value.equals_no_case_ascii(rounding.word))
    else fail @mistake("the rounding must be down, up, half-up or half-even")
}

pub fn Clause.priority(self) -> Priority {
  if @value.equals_no_case_ascii("promised") { return :promised }
  if @value.parse_digits(10) is some(number) and Rank.of(number) is some(rank) {
    return :ranked(rank)
  }

  fail @mistake("the priority must be a whole number from 1 to 9, or promised")
}

pub fn Clause.amount(self) -> Paise { @read_amount(@value) }

fn Clause.read_amount(self, text: Str) -> Paise {
  money.parse_rupees(text) else fail @mistake(money.not_an_amount(text))
}

// Reads "₹200", "10%" or "10% up to ₹1,500".
pub fn Clause.discount(self) -> Discount {
  if not @value.contains("%") { return :flat(@amount()) }

  (share, cap) = @value.cut_text("up to")
  rate = money.parse_rate(share.trim()) else fail @mistake(
    "expected 0% to 100% with at most two decimals, as in 12.5% or 10% up to ₹500"
  )

  limit = cap else return :percent(rate, none)
  :percent(rate, @read_amount(limit.trim()))
}

// Reads one date, or two with "to" between them.
pub fn Clause.days(self) -> Days {
  (from, to) = @value.cut_text("to")
  days = Days { first: @read_date(from.trim()), last: @read_date((to else from).trim()) }
  if days.last < days.first { fail @mistake("the last day is before the first") }

  days
}

fn Clause.read_date(self, text: Str) -> Date {
  Date.parse(text) else fail @mistake("\"{text}\" isn't a date such as 2027-10-29")
}
