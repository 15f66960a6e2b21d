// Which offers can apply to one purchase, worked out once in a form that's quick to search.
import bitset { BitSet }
import ./catalog { Product }
import ./discount { Discount }
import ./money { Paise }
import ./sale { Offer, OfferId, Sale, are_exclusive }

pub type Stacking {
  pub readonly sale: Sale,
  clashes: List<BitSet>,  // For each offer, those that it never shares a purchase with.
}

pub fn Stacking.new(take sale: Sale) -> Stacking {
  clashes = sale.offers.map(offer => positions_where(sale.offers, other => clash(offer, other)))
  Stacking { sale, clashes }
}

fn positions_where<T>(items: [T], is_wanted: fn(T) -> Bool) -> BitSet {
  var positions = BitSet.new()
  for at, item in items {
    if is_wanted(item) { positions.add(at) }
  }

  positions
}

fn clash(a: Offer, b: Offer) -> Bool {
  are_exclusive(a, b)
    or not a.days.overlaps(b.days)
    or not a.payments.any(method => b.payments.has(method))
}

pub fn Stacking.can_pair(self, a: OfferId, b: OfferId) -> Bool { not @clashes[a].has(b) }

pub fn Stacking.discount(self, id: OfferId) -> Discount { @sale.offers[id].discount }

// Returns the offers that some purchase of this product qualifies for, in the files' order.
pub fn Stacking.offers_for(self, product: Product) -> List<OfferId> {
  var ids = List<OfferId>()
  for id, offer in @sale.offers {
    if offer.days.overlaps(@sale.days) and offer.covers(product) { ids.push(id) }
  }

  ids
}

pub fn Stacking.price_after(self, list_price: Paise, order: [OfferId]) -> Paise {
  var price = list_price
  for id in order { price = @discount(id).apply(price, @sale.rounding) }

  price
}
