// Which offers can apply to one purchase, worked out once in a form that's quick to search.
part proofs/stacking

import bitset { BitSet }
import ./bound
import ./catalog { Product }
import ./checkout { discount_of, discounts_of, is_drawn_from, is_part_of, price_paid }
import ./compatibility { all_take, can_meet, is_joiner, is_stack, meet_in_pairs, takes }
import ./coverage { Coverage }
import ./discount { Discount }
import ./money { Paise }
import ./sale { Offer, OfferId, Sale, are_exclusive }

pub type Stacking {
  pub readonly sale: Sale,
  pub readonly coverage: Coverage,
  clashes: List<BitSet>,   // For each offer, those that it never shares a purchase with.
  payments: List<BitSet>,  // For each offer, the positions of the sale's methods that it takes.
}
  claim @clashes.size == @sale.offers.size and @payments.size == @sale.offers.size
  claim @coverage.sale == @sale
  claim every a, rivals in @clashes {
    every b in 0..@sale.offers.size { rivals.has(b) == not can_meet(@sale, a, b) }
  }
  claim every id, methods in @payments {
    every method: Int { methods.has(method) == takes(@sale, id, method) }
  }
  claim every id in 0..@sale.offers.size {
    any method in 0..@sale.payments.size { takes(@sale, id, method) }
  }

pub fn Stacking.new(take sale: Sale) -> Stacking {
  // The search for groups would miss some if an offer could never be paid for.
  require every offer in sale.offers { sale.payments.any(method => offer.payments.has(method)) }
  claim result.sale == sale

  clashes = sale.offers.map(offer => positions_where(sale.offers, other => clash(offer, other)))
  payments =
    sale.offers.map(offer => positions_where(sale.payments, each => offer.payments.has(each)))
  Stacking { coverage: Coverage(sale), sale, clashes, payments }
}

fn positions_where<T>(items: [T], is_wanted: fn(T) -> Bool) -> BitSet {
  claim every at: Int {
    result.has(at) == (0 <= at < items.size and is_wanted(items[at]))
  }

  var positions = BitSet.new()
  for at, item in items {
    if is_wanted(item) { positions.add(at) }
  }

  positions
}

fn clash(a: Offer, b: Offer) -> Bool {
  claim result == not compatibility.overlap(a, b)

  are_exclusive(a, b)
    or not a.days.overlaps(b.days)
    or not a.payments.any(method => b.payments.has(method))
}

pub fn Stacking.can_pair(self, a: OfferId, b: OfferId) -> Bool {
  claim if b < @sale.offers.size { result == can_meet(@sale, a, b) }

  not @clashes[a].has(b)
}

pub fn Stacking.is_paid_by(self, id: OfferId, method: Size) -> Bool {
  claim result == takes(@sale, id, method)

  @payments[id].has(method)
}

// Whether adding `id` to a stack can rule out a payment method that `other` takes.
pub fn Stacking.narrows_payments(self, id: OfferId, other: OfferId) -> Bool {
  claim result == any method in 0..@sale.payments.size {
    takes(@sale, other, method) and not takes(@sale, id, method)
  }

  not @payments[id].has_all(@payments[other])
}

// Returns the candidates that can join this stack. Date ranges that overlap in pairs all share a
// day, but that isn't so of payment methods, which are compared with the whole stack's.
pub fn Stacking.additions(self, stack: [OfferId], candidates: [OfferId]) -> List<OfferId> {
  claim is_part_of(result, candidates)
  claim every id in candidates {
    if is_stack(@sale, stack + [id]) and not stack.has(id) { result.has(id) }
  }

  claim if stack.size > 0 and is_stack(@sale, stack) {
    every id in result { is_stack(@sale, stack + [id]) }
  }

  if stack.is_empty() { return candidates }

  shared = @shared_payments(stack)
  candidates.filter(candidate => @can_join(stack, shared, candidate))
}

// Whether one of `others` pairs with each of these offers, and shares a payment method with them
// all. They needn't be a stack.
pub fn Stacking.has_joiner(self, offers: [OfferId], others: [OfferId]) -> Bool {
  require offers.size > 0
  claim if result {
    any other in others { is_joiner(@sale, offers, other) }
  }

  shared = @shared_payments(offers)
  others.any(other => @can_join(offers, shared, other))
}

pub fn Stacking.shared_payments(self, stack: [OfferId]) -> BitSet {
  require stack.size > 0
  claim every method: Int { result.has(method) == all_take(@sale, stack, method) }

  var shared = copy @payments[stack[0]]
  for id in stack { shared.retain_all(@payments[id]) }

  shared
}

fn Stacking.can_join(self, stack: [OfferId], shared: BitSet, candidate: OfferId) -> Bool {
  proved require every method: Int { shared.has(method) == all_take(@sale, stack, method) }
  claim if is_stack(@sale, stack + [candidate]) and not stack.has(candidate) { result }
  claim if result { is_joiner(@sale, stack, candidate) }
  claim if result and is_stack(@sale, stack) { is_stack(@sale, stack + [candidate]) }

  prove every id in stack {
    can_meet(@sale, id, candidate) == can_meet(@sale, candidate, id)
  }

  @payments[candidate].has_any(shared) and stack.all(id => @can_pair(id, candidate))
}

pub fn Stacking.discount(self, id: OfferId) -> Discount { @sale.offers[id].discount }

// Returns the offers that some purchase of this product can have, in the files' order. They're the
// ones that suit it and aren't withheld from it.
pub fn Stacking.offers_for(self, product: Product) -> List<OfferId> {
  claim every id in result { is_stack(@sale, [id]) and not product.withheld.has(id) }
  claim checkout.has_every_offer_for(result, @sale, product)
  claim every id: OfferId {
    result.has(id) == (checkout.suits(@sale, id, product) and not product.withheld.has(id))
  }

  var offers = @coverage.offers_suiting(product)
  offers.remove_all(product.withheld)
  offers.list()
}

pub fn Stacking.price_after(self, list_price: Paise, order: [OfferId]) -> Paise {
  claim result == price_paid(@sale, list_price, order)

  var price = list_price
  for at, id in order {
    invariant price_paid(@sale, price, order[at..]) == price_paid(@sale, list_price, order)

    price = @discount(id).apply(price, @sale.rounding)
  }

  price
}

// Returns a price that no stack of these offers goes below. It sorts them into lanes whose offers
// all clash, so that each lane counts only once. That's tightest if the largest come first.
pub fn Stacking.bound_on_stacks(self, price: Paise, offers: [OfferId]) -> Paise {
  claim every order: [OfferId] {
    if is_drawn_from(order, offers) and is_stack(@sale, order) {
      result <= price_paid(@sale, price, order)
    }
  }

  lanes = @sort_into_lanes(price, offers)
  least = bound.lowest_price(price, lanes.map(lane => lane.best), @sale.rounding)
  prove every order: [OfferId] {
    if is_drawn_from(order, offers) and is_stack(@sale, order) {
      least <= price_paid(@sale, price, order)
    }
  } by {
    one_from_each_lane(@sale, order, lanes, least, price, price, price)
  }

  least
}

fn Stacking.sort_into_lanes(self, price: Paise, offers: [OfferId]) -> List<Lane> {
  claim every lane in result { lane.is_sound(@sale, price) }
  claim every id in offers { has_lane(result, id) }

  var lanes = List<Lane>()
  for id in offers {
    if edit lanes.first_where(lane => lane.rivals.has(id)) is some(lane) {
      @add_to_lane(edit lane, id, price)
    } else {
      lanes.push(Lane { rivals: @clashes[id], best: @discount(id), members: proof_only([id]) })
    }
  }

  lanes
}

fn Stacking.add_to_lane(self, edit lane: Lane, id: OfferId, price: Paise) {
  proved require lane.is_sound(@sale, price) and lane.rivals.has(id)
  claim lane.is_sound(@sale, price) and lane.members == old lane.members + [id]

  prove every member in lane.members { not can_meet(@sale, id, member) } by {
    compatibility.meeting_is_mutual(@sale, id, member)
  }

  lane.rivals.retain_all(@clashes[id])
  lane.best = bound.either(lane.best, @discount(id), price, @sale.rounding)
  lane.members = proof_only(lane.members + [id])
}

// `rivals` clash with every offer in the lane, and `best` is as generous as any offer in it.
data Lane { rivals: BitSet, best: Discount, members: ProofOnly<List<OfferId>> }
