// The reports that people read.
import ./audit { Audit }
import ./money { rupees }
import ./page { Page }
import ./pairs { Pair }

pub fn of_audit(audit: Audit, shows_all: Bool) -> Text {
  var out = Page(shows_all)
  out.section(
    "Order-dependent pairs",
    audit.pairs,
    (edit to, pair) => add_pair(edit to, audit, pair),
  )
  add_summary(edit out, audit)
  out.text
}

fn add_pair(edit out: Page, audit: Audit, pair: Pair) {
  gap = pair.widest
  (cheaper, dearer) = gap.examples(audit.sale, audit.products)
  name = page.stack_name(audit.sale, [gap.first, gap.second])
  out.paragraph("{name}: the order changes the price of {pair.product_count.with_noun("product")}")
  out.line("  By up to {rupees(gap.size)}, for {page.describe(cheaper.purchase)}:")
  out.table(
    [cheaper, dearer].map(receipt => {
      [receipt.lines.map(line => line.offer.name).join(", then "), rupees(receipt.total)]
    }),
    [:left, :right],
  )
}

fn add_summary(edit out: Page, audit: Audit) {
  offers = audit.sale.offers.size.with_noun("offer")
  products = audit.products.size.with_noun("product")
  out.paragraph(
    "Checked {offers} against {products}, rounding discounts {audit.sale.rounding.word}."
  )
}
