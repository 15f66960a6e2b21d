// Lays out a report for a terminal.
import printf
import unicode
import ./money { rupees }
import ./receipt { Receipt }
import ./sale { Offer, OfferId, Purchase, Sale }

// How many entries of a list are shown, unless the user asks for all.
const short_list = 10

pub type Page { pub readonly text: Text = "", shows_all: Bool }

pub fn Page.new(shows_all: Bool) -> Page { Page { shows_all } }

// Names come from other people's files, so they mustn't be able to control the terminal.
pub fn Page.line(edit self, line: Str) { @text.add("{printf.replace_control_chars(line)}\n") }

pub fn Page.paragraph(edit self, line: Str) {
  if not @text.is_empty() { @line("") }
  @line(line)
}

pub fn Page.table(edit self, rows: [List<Text>], alignments: [unicode.Align]) {
  for line in unicode.format_table(rows, alignments).lines() { @line("    {line}") }
}

// Adds a heading and its entries, or nothing if there are none.
pub fn Page.section<T>(edit self, title: Str, entries: [T], write: fn(edit Page, T)) {
  if entries.is_empty() { return }

  @paragraph("== {title}: {entries.size.with_commas()} ==")
  shown = @shown_count(entries.size)
  for entry in entries[..shown] { write(edit self, entry) }
  if shown < entries.size {
    @paragraph("… and {(entries.size - shown).with_commas()} more, which --all shows.")
  }
}

pub fn Page.names(edit self, names: [Text]) {
  shown = @shown_count(names.size)
  rest = if shown < names.size { " and {(names.size - shown).with_commas()} more" } else { "" }
  @line("  {names[..shown].join(", ")}{rest}")
}

fn Page.shown_count(self, size: Size) -> Size {
  if @shows_all { size } else { min(size, short_list) }
}

pub fn Page.receipt(edit self, receipt: Receipt) {
  var rows: List<List<Text>> = [["list price", "", "", rupees(receipt.purchase.product.price)]]
  for line in receipt.lines {
    rows.push([
      name_and_team(line.offer),
      line.offer.discount.describe(),
      "-{rupees(line.amount_off)}",
      rupees(line.price_after),
    ])
  }

  @table(rows, [:left, :left, :right, :right])
}

pub fn name_and_team(offer: Offer) -> Text {
  if offer.team is some(team) { "{offer.name} ({team})" } else { offer.name }
}

pub fn describe(purchase: Purchase) -> Text {
  "{purchase.product.sku} on {purchase.date}, paid by {purchase.payment}"
}

pub fn stack_name(sale: Sale, stack: [OfferId]) -> Text {
  if stack.is_empty() { return "The list price alone" }

  stack.sorted().map(id => sale.offers[id].name).join(" + ")
}

test "a long section is cut short, and says so" {
  var page = Page(false)
  page.section("Dots", List.filled(12, "."), (edit out, dot) => out.line(dot))
  expect page.text == "== Dots: 12 ==\n{".\n".repeat(10)}\n… and 2 more, which --all shows.\n"
}

test "a name can't control the terminal" {
  var page = Page(false)
  page.line("a\u{1b}[2Jb")
  expect page.text == "a\u{fffd}[2Jb\n"
}
