// The reports that people read.
import ./audit { Audit, Danger }
import ./floors { Outcome }
import ./money { rupees }
import ./page { Page }
import ./pairs { Pair }

pub fn of_audit(audit: Audit, shows_all: Bool) -> Text {
  var out = Page(shows_all)
  out.section(
    "Dangerous stacks",
    audit.dangers,
    (edit to, danger) => add_danger(edit to, audit, danger),
  )
  out.section(
    "Order-dependent pairs",
    audit.pairs,
    (edit to, pair) => add_pair(edit to, audit, pair),
  )
  add_unfinished(edit out, audit)
  out.section("Warnings", audit.warnings, (edit to, warning) => to.line("  {warning}"))
  add_summary(edit out, audit)
  out.text
}

fn add_danger(edit out: Page, audit: Audit, danger: Danger) {
  example = audit.example(danger.deepest)
  floor = example.purchase.product.floor
  name = page.stack_name(audit.sale, danger.deepest.order.offers)
  out.paragraph("{name} breaks the floor of {danger.products.size.with_noun("product")}:")
  out.names(audit.skus(danger.products))
  out.line("  For example, {page.describe(example.purchase)}:")
  out.receipt(example)
  out.line("  That's {rupees(floor - example.total)} below its floor of {rupees(floor)}.")
}

fn add_pair(edit out: Page, audit: Audit, pair: Pair) {
  gap = pair.widest
  (cheaper, dearer) = gap.examples(audit.sale, audit.products)
  name = page.stack_name(audit.sale, [gap.first, gap.second])
  out.paragraph("{name}: the order changes the price of {pair.product_count.with_noun("product")}")
  out.line("  By up to {rupees(gap.size)}, for {page.describe(cheaper.purchase)}:")
  out.table(
    [cheaper, dearer].map(receipt => {
      [receipt.lines.map(line => line.offer.name).join(", then "), rupees(receipt.total)]
    }),
    [:left, :right],
  )
}

fn add_unfinished(edit out: Page, audit: Audit) {
  count = audit.outcomes.count(outcome => outcome.stop is not none)
  if count == 0 { return }

  out.paragraph("== Unfinished searches: {count.with_commas()} ==")
  add_products(
    edit out,
    audit,
    "NOT known to be safe. Raise --steps to decide",
    outcome => outcome.verdict() is :undecided,
  )
  add_products(
    edit out,
    audit,
    "Below the floor, perhaps by other stacks too. Raise --steps to look further",
    outcome => outcome.verdict() is :breaks_floor and outcome.stop == :out_of_steps,
  )
  add_products(
    edit out,
    audit,
    "Below the floor by other stacks too. Raise --max-stacks to list them",
    outcome => outcome.stop == :too_many_stacks,
  )
}

fn add_products(edit out: Page, audit: Audit, title: Str, is_wanted: fn(Outcome) -> Bool) {
  products = audit.products_where(is_wanted)
  if products.is_empty() { return }

  out.paragraph("{title} ({products.size.with_noun("product")}):")
  out.names(audit.skus(products))
}

fn add_summary(edit out: Page, audit: Audit) {
  offers = audit.sale.offers.size.with_noun("offer")
  products = audit.products.size.with_noun("product")
  out.paragraph(
    "Checked {offers} against {products}, rounding discounts {audit.sale.rounding.word}."
  )
  out.table(
    [
      ["{audit.count(:breaks_floor).with_commas()}", "can be sold below the floor"],
      ["{audit.count(:undecided).with_commas()}", "undecided"],
      ["{audit.count(:safe).with_commas()}", "safe"],
    ],
    [:right, :left],
  )
}
