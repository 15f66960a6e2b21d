// Which offers can apply to one purchase, worked out once in a form that's quick to search.
import bitset { BitSet }
import ./bound
import ./catalog { Product }
import ./discount { Discount }
import ./money { Paise }
import ./sale { Offer, OfferId, Sale, are_exclusive }

pub type Stacking {
  pub readonly sale: Sale,
  clashes: List<BitSet>,   // For each offer, those that it never shares a purchase with.
  payments: List<BitSet>,  // For each offer, the positions of the sale's methods that it takes.
}

pub fn Stacking.new(take sale: Sale) -> Stacking {
  clashes = sale.offers.map(offer => positions_where(sale.offers, other => clash(offer, other)))
  payments =
    sale.offers.map(offer => positions_where(sale.payments, each => offer.payments.has(each)))
  Stacking { sale, clashes, payments }
}

fn positions_where<T>(items: [T], is_wanted: fn(T) -> Bool) -> BitSet {
  var positions = BitSet.new()
  for at, item in items {
    if is_wanted(item) { positions.add(at) }
  }

  positions
}

fn clash(a: Offer, b: Offer) -> Bool {
  are_exclusive(a, b)
    or not a.days.overlaps(b.days)
    or not a.payments.any(method => b.payments.has(method))
}

pub fn Stacking.can_pair(self, a: OfferId, b: OfferId) -> Bool { not @clashes[a].has(b) }

// Whether adding `id` to a stack can rule out a payment method that `other` takes.
pub fn Stacking.narrows_payments(self, id: OfferId, other: OfferId) -> Bool {
  not @payments[id].has_all(@payments[other])
}

// Returns the candidates that can join this stack. Date ranges that overlap in pairs all share a
// day, but that isn't so of payment methods, which are compared with the whole stack's.
pub fn Stacking.additions(self, stack: [OfferId], candidates: [OfferId]) -> List<OfferId> {
  [first, ..] = stack else return candidates
  var shared = copy @payments[first]
  for id in stack { shared.retain_all(@payments[id]) }

  candidates.filter(
    candidate => @payments[candidate].has_any(shared) and stack.all(id => @can_pair(id, candidate))
  )
}

pub fn Stacking.discount(self, id: OfferId) -> Discount { @sale.offers[id].discount }

// Returns the offers that some purchase of this product qualifies for, in the files' order.
pub fn Stacking.offers_for(self, product: Product) -> List<OfferId> {
  var ids = List<OfferId>()
  for id, offer in @sale.offers {
    if offer.days.overlaps(@sale.days) and offer.covers(product) { ids.push(id) }
  }

  ids
}

pub fn Stacking.price_after(self, list_price: Paise, order: [OfferId]) -> Paise {
  var price = list_price
  for id in order { price = @discount(id).apply(price, @sale.rounding) }

  price
}

// Returns a price that no stack of these offers goes below. It sorts them into lanes whose offers
// all clash, so that each lane counts only once. That's tightest if the largest come first.
pub fn Stacking.lowest_possible(self, price: Paise, offers: [OfferId]) -> Paise {
  var lanes = List<Lane>()
  for id in offers {
    if edit lanes.first_where(lane => lane.rivals.has(id)) is some(lane) {
      lane.rivals.retain_all(@clashes[id])
      lane.best = bound.either(lane.best, @discount(id), price, @sale.rounding)
    } else {
      lanes.push(Lane { rivals: @clashes[id], best: @discount(id) })
    }
  }

  bound.lowest_price(price, lanes.map(lane => lane.best), @sale.rounding)
}

// `rivals` clash with every offer in the lane, and `best` is as generous as any offer in it.
data Lane { rivals: BitSet, best: Discount }
