import random

fn clause(line: Str) -> Clause { read_all(Source { name: "r", text: line })[0] }

test "comments, blank lines and indentation are skipped" {
  text = "\u{feff}# Diwali\r\n\r\n\tTEAM\t\"Squad #1, Pune\"  # theirs\r\n"
  [team] = read_all(Source { name: "r", text }) else panic("there's one clause")
  expect (team.keyword, team.name(), team.place.line) == ("team", "Squad #1, Pune", 3)
}

fn clauses_in(text: Str) -> List<Clause> { read_all(Source { name: "r", text }) }

test "after a rule, a # starts a comment if it stands apart, and is refused if not" {
  rule = each("group bank", `group "bank#1"`, `group "a # b", "5"""`, "discount 5%")
  ending = each("", "\n", "\r\n")
  apart_before: List<Text> = [" ", "\t", "\u{a0} "]
  apart_after: List<Text> = ["", " ", " 1", "\tsee #12", ` 5" wide`]
  for before in apart_before + ["", "\u{a0}", " \u{a0}", " \u{200b}"] {
    for after in apart_after + ["1", "1 # 2", "# 2", "\u{a0}", "\u{a0}1", `"`] {
      text = "{rule}{before}#{after}{ending}"
      if apart_before.has(before) and apart_after.has(after) {
        expect clauses_in(text) == clauses_in(rule)
      } else {
        expect clauses_in(text) fails Mistake { .. }
      }
    }
  }
}

test "with only white space before it, a # starts a comment whatever follows" {
  indent = each("", " ", "\t", " \u{a0}", "\u{3000}", "\u{feff}")
  expect clauses_in("{indent}#{each("", "note", "## Toys", "group bank#1", `5"`)}").is_empty()
}

test "a list is split at the commas outside quotes" {
  expect clause(`payments UPI ,"Card, HDFC"`).keys() == ["upi", "card, hdfc"]
  expect clause("except A / B, c").categories().map(each => each.describe()) == ["a/b", "c"]
  expect clause("payments upi,").keys() fails Mistake { message: "r:1: a name is blank" }
  expect clause(`team "A`) fails Mistake { message: "r:1: a quote isn't closed" }
  expect clause("team A, B").name() fails Mistake { .. }
  expect clause("team  # nobody") fails Mistake { .. }
}

test "an inch mark isn't taken for the quotes around a name" {
  expect clause(`categories tv/32", tv/43"`).categories() fails Mistake { .. }
  expect clause(`categories "tv/32""", "tv/43"""`).keys() == [`tv/32"`, `tv/43"`]
}

fn names_in(line: Str) -> List<Text> { clause(line).items() }

test "any name can be written in quotes, and a bare one is never misread" (seed: u64) {
  var rng = random.new(seed)
  marks = `a ",#`.char_list()
  meant = List
    .filled_by(3, _ => "n{marks[rng.below(marks.size)]}{marks[rng.below(marks.size)]}")
    .map(name => "{name.trim()}")

  quoted = meant.map(name => `"` + name.replace(`"`, `""`) + `"`)
  expect names_in("group {quoted.join(", ")}  # 5\" wide") == meant

  bare = meant.map(name => name.replace(",", "x").replace("#", "x"))
  if bare.any(name => name.has('"')) {
    expect names_in("group {bare.join(", ")}") fails Mistake { .. }
  } else {
    expect names_in("group {bare.join(", ")}") == bare
  }
}

test "the three forms of a discount" {
  expect clause("discount ₹1,200").discount() == :flat(120_000)
  expect clause("discount 7.5%").discount() == :percent(750, none)
  expect clause("discount 10% up to 500").discount() == :percent(1000, 50_000)
  expect clause("discount {each("101%", "10% max 500", "10% up to", "5 up to 9", "ten")}")
    .discount() fails Mistake { .. }
}

test "dates are one day or a range" {
  range = clause("dates 2027-10-01 to 2027-10-09").days()
  expect "{range.first} {range.last}" == "2027-10-01 2027-10-09"
  expect clause("dates 2027-10-09").days() == Days { first: range.last, last: range.last }
  expect clause("dates 2027-10-09 to 2027-10-01").days() fails Mistake {
    message: "r:1: the last day is before the first",
  }

  expect clause("dates {each("2027-02-29", "1/10/2027", "2027-10-01 to")}").days() fails Mistake {
    ..,
  }
}

test "a rounding is one of four words" {
  expect clause("rounding Half-Even").rounding() == :half_even
  expect clause("rounding nearest").rounding() fails Mistake { .. }
}
