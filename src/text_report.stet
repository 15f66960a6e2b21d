// The reports that people read.
import ./audit { Audit, Danger }
import ./catalog { Product }
import ./floors { Outcome }
import ./groups { Group, Survey }
import ./money { rupees }
import ./page { Page }
import ./pairs { Pair }
import ./planning { Plan }
import ./receipt { Receipt }
import ./sale { OfferId, Sale }

pub fn of_audit(audit: Audit, shows_all: Bool) -> Text {
  var out = Page(shows_all)
  add_audit(edit out, audit)
  out.text
}

// The audit is of the products with their plans in force.
pub fn of_plans(plans: [Plan], audit: Audit, shows_all: Bool) -> Text {
  var out = Page(shows_all)
  add_plans(edit out, plans, audit)
  add_audit(edit out, audit)
  out.text
}

fn add_plans(edit out: Page, plans: [Plan], audit: Audit) {
  var losers = List.filled(audit.sale.offers.size, List<Size>())
  for product, plan in plans {
    for entry in plan.entries { losers[entry.offer].push(product) }
  }

  offers = List.filled_by(losers.size, id => OfferId(id)).filter(id => not losers[id].is_empty())
  if offers.is_empty() { return }

  out.section("Offers to withhold", offers.sorted_by(id => -losers[id].size), (edit to, id) => {
    name = page.name_and_team(audit.sale.offers[id])
    to.paragraph("{name}, from {losers[id].size.with_noun("product")}:")
    to.names(audit.skus(losers[id]))
  })

  unfinished = plans.sum(plan => plan.entries.count(entry => entry.reason is :steps))
  if unfinished > 0 {
    out.paragraph(
      "In {unfinished.with_noun("case")}, an offer is withheld from a product because the search ran out of steps. Raise --steps to decide."
    )
  }

  out.paragraph("The rest of this report assumes that they are withheld.")
}

fn add_audit(edit out: Page, audit: Audit) {
  out.section(
    "Dangerous stacks",
    audit.dangers,
    (edit to, danger) => add_danger(edit to, audit, danger),
  )
  out.section(
    "Order-dependent pairs",
    audit.pairs,
    (edit to, pair) => add_pair(edit to, audit, pair),
  )
  add_unfinished(edit out, audit)
  add_warnings(edit out, audit.warnings)
  add_summary(edit out, audit)
}

fn add_danger(edit out: Page, audit: Audit, danger: Danger) {
  example = audit.example(danger.deepest)
  name = page.stack_name(audit.sale, danger.deepest.order.offers)
  out.paragraph("{name} breaks the floor of {danger.products.size.with_noun("product")}:")
  out.names(audit.skus(danger.products))
  out.line("  For example, {page.describe(example.purchase)}:")
  out.receipt(example)
  add_shortfall(edit out, example)
}

fn add_pair(edit out: Page, audit: Audit, pair: Pair) {
  gap = pair.widest
  (cheaper, dearer) = gap.examples(audit.sale, audit.products)
  name = page.stack_name(audit.sale, [gap.first, gap.second])
  out.paragraph("{name}: the order changes the price of {pair.product_count.with_noun("product")}")
  out.line("  By up to {rupees(gap.size)}, for {page.describe(cheaper.purchase)}:")
  out.table(
    [cheaper, dearer].map(receipt => {
      [receipt.lines.map(line => line.offer.name).join(", then "), rupees(receipt.total)]
    }),
    [:left, :right],
  )
}

fn add_unfinished(edit out: Page, audit: Audit) {
  count = audit.outcomes.count(outcome => outcome.stop is not none)
  if count == 0 { return }

  out.paragraph("== Unfinished searches: {count.with_commas()} ==")
  out.line("Any stack above may also break these products' floors, even if it doesn't list them.")
  add_products(
    edit out,
    audit,
    "NOT known to be safe. Raise --steps to decide",
    outcome => outcome.verdict() is :undecided,
  )
  add_products(
    edit out,
    audit,
    "Below the floor, perhaps by other stacks too. Raise --steps to look further",
    outcome => outcome.verdict() is :breaks_floor and outcome.stop == :out_of_steps,
  )
  add_products(
    edit out,
    audit,
    "Below the floor by other stacks too. Raise --max-stacks to list them",
    outcome => outcome.stop == :too_many_stacks,
  )
}

fn add_products(edit out: Page, audit: Audit, title: Str, is_wanted: fn(Outcome) -> Bool) {
  products = audit.products_where(is_wanted)
  if products.is_empty() { return }

  out.paragraph("{title} ({products.size.with_noun("product")}):")
  out.names(audit.skus(products))
}

fn add_warnings(edit out: Page, warnings: [Text]) {
  out.section("Warnings", warnings, (edit to, warning) => to.line("  {warning}"))
}

fn add_summary(edit out: Page, audit: Audit) {
  offers = audit.sale.offers.size.with_noun("offer")
  products = audit.products.size.with_noun("product")
  out.paragraph(
    "Checked {offers} against {products}, rounding discounts {audit.sale.rounding.word}."
  )
  out.table(
    [
      ["{audit.count(:breaks_floor).with_commas()}", "can be sold below the floor"],
      ["{audit.count(:undecided).with_commas()}", "undecided"],
      ["{audit.count(:safe).with_commas()}", "safe"],
    ],
    [:right, :left],
  )
}

pub fn of_survey(sale: Sale, survey: Survey, warnings: [Text], shows_all: Bool) -> Text {
  product = survey.product
  var out = Page(shows_all)
  out.section(
    "Groups that can apply together",
    survey.groups,
    (edit to, group) => add_group(edit to, sale, product, group),
  )

  inexact_count = survey.groups.count(group => not group.is_exact())
  if inexact_count > 0 or not survey.has_every_group {
    out.paragraph("== Unfinished searches ==")
    if not survey.has_every_group { out.line("  There may be other groups.") }
    if inexact_count > 0 {
      out.line("  The lowest price of {inexact_count.with_noun("group")} is only bounded.")
    }

    out.line("  Raise --steps to look further.")
  }

  add_warnings(edit out, warnings)
  finding = match survey.verdict() {
    :safe => "is safe"
    :breaks_floor => "can be sold below the floor"
    :undecided => "is NOT known to be safe"
  }

  out.paragraph("{product.sku}, with a floor of {rupees(product.floor)}, {finding}.")
  out.text
}

fn add_group(edit out: Page, sale: Sale, product: Product, group: Group) {
  example = receipt.example(sale, product, group.cheapest.offers)
  least = rupees(product.price - example.total)
  most = rupees(product.price - group.lowest_possible)
  name = page.stack_name(sale, group.cheapest.offers)
  out.paragraph("{name} takes off at most {most}.")
  if not group.is_exact() {
    out.line("  That's a bound. The most that was found is {least}.")
  }

  out.line("  For example, {page.describe(example.purchase)}:")
  out.receipt(example)
  add_shortfall(edit out, example)
}

fn add_shortfall(edit out: Page, example: Receipt) {
  floor = example.purchase.product.floor
  if example.total < floor {
    out.line("  That's {rupees(floor - example.total)} below its floor of {rupees(floor)}.")
  }
}
