// Example purchases. Each one in a report is a Receipt, which only this module can make, so the
// rules about examples hold whatever a search does.
import ./catalog { Product }
import ./checkout
import ./discount { Rounding }
import ./money { Paise }
import ./sale { Offer, OfferId, Purchase, Sale, are_exclusive }

pub data Line { offer: Offer, amount_off: Paise, price_after: Paise }

pub type Receipt {
  pub readonly purchase: Purchase,
  pub readonly rounding: Rounding,
  pub readonly lines: List<Line>,
  pub readonly total: Paise,
}
  // The purchase qualifies for all the offers named.
  claim every line in @lines { checkout.qualifies(@purchase, line.offer) }

  // No offer is named twice, and no two exclude each other.
  claim every i in 0..@lines.size {
    every j in 0..i { are_compatible(@lines[j].offer, @lines[i].offer) }
  }

  // Each discount is taken from the price that the one before it left.
  claim every i in 0..@lines.size {
    follows(@lines[i], price_before(@purchase, @lines, i), @rounding)
  }
  claim @total == price_before(@purchase, @lines, @lines.size)

spec fn are_compatible(a: Offer, b: Offer) -> Bool {
  a.name != b.name and not checkout.excludes(a, b) and not checkout.excludes(b, a)
}

spec fn price_before(purchase: Purchase, lines: [Line], at: Int) -> Paise {
  if 1 <= at <= lines.size { lines[at - 1].price_after } else { purchase.product.price }
}

spec fn follows(line: Line, price: Paise, rounding: Rounding) -> Bool {
  line.amount_off == line.offer.discount.amount_off(price, rounding)
    and line.price_after == price - line.amount_off
}

// Whether this is a purchase of the product in the sale, with just these offers in this order,
// none of which is withheld from it.
pub spec fn Receipt.is_example_of(self, sale: Sale, product: Product, order: [OfferId]) -> Bool {
  @rounding == sale.rounding
    and @purchase.product == product
    and checkout.is_in_sale(@purchase, sale)
    and @lines.size == order.size
    and every i in 0..order.size {
      order[i] < sale.offers.size
        and @lines[i].offer == sale.offers[order[i]]
        and not product.withheld.has(order[i])
    }
}

fn can_share(a: Offer, b: Offer) -> Bool {
  claim result == are_compatible(a, b)

  a.name != b.name and not are_exclusive(a, b)
}

// Applies the offers in the order given. Returns none if checkout would refuse any of them.
pub fn ring_up(sale: Sale, purchase: Purchase, order: [OfferId]) -> Receipt? {
  claim if result is some(receipt) {
    receipt.purchase == purchase and receipt.is_example_of(sale, purchase.product, order)
  }

  if not sale.allows(purchase) { return none }

  var lines = List<Line>(), total = purchase.product.price
  for id in order {
    invariant total == price_before(purchase, lines, lines.size)

    offer = sale.offers[id]
    if not purchase.qualifies_for(offer) or purchase.product.withheld.has(id) { return none }
    if not lines.all(line => can_share(line.offer, offer)) { return none }

    amount_off = offer.discount.amount_off(total, sale.rounding)
    total -= amount_off
    lines.push(Line { offer, amount_off, price_after: total })
  }

  Receipt { purchase, rounding: sale.rounding, lines, total }
}

// Returns an example of offers that a search has found to apply together.
pub fn example(sale: Sale, product: Product, order: [OfferId]) -> Receipt {
  claim result.is_example_of(sale, product, order)

  purchase = sale.earliest_purchase(product, order)
    else panic("a stack's offers share a day and a payment method")

  ring_up(sale, purchase, order) else panic("a stack's offers can apply together")
}
