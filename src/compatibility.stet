// The searches never look at a purchase, but only at which offers go together. These are the terms
// for their claims, and the reason why that leaves no purchase out. None of this runs.
import ./checkout { accepts, excludes, is_part_of }
import ./sale { Offer, OfferId, Purchase, Sale }

// Unlike a list in code, this has no limit on its size, so there's always room for one more.
pub spec data Offers { ids: List<OfferId> }

pub spec fn can_meet(sale: Sale, a: Int, b: Int) -> Bool {
  sale.offers.get(a) is some(first)
    and sale.offers.get(b) is some(second)
    and overlap(first, second)
}

pub spec fn overlap(a: Offer, b: Offer) -> Bool {
  opaque

  not (excludes(a, b) or excludes(b, a))
    and (a.days.first <= b.days.last and b.days.first <= a.days.last)
    and any method in a.payments { b.payments.has(method) }
}

// Whether an offer takes the payment method at this position in the sale's.
pub spec fn takes(sale: Sale, id: Int, method: Int) -> Bool {
  sale.offers.get(id) is some(offer)
    and sale.payments.get(method) is some(name)
    and offer.payments.has(name)
}

// What the searches take for a stack: offers that meet in pairs, and share a payment method.
pub spec fn is_stack(sale: Sale, offers: [OfferId]) -> Bool {
  meet_in_pairs(sale, offers)
    and any method in 0..sale.payments.size { all_take(sale, offers, method) }
}

pub spec fn meet_in_pairs(sale: Sale, offers: [OfferId]) -> Bool {
  every a in offers {
    every b in offers { a == b or can_meet(sale, a, b) }
  }
}

pub spec fn all_take(sale: Sale, offers: [OfferId], method: Int) -> Bool {
  every id in offers { takes(sale, id, method) }
}

// `id` can be added to any stack of these offers, which needn't be a stack themselves.
pub spec fn is_joiner(sale: Sale, offers: [OfferId], id: OfferId) -> Bool {
  (every other in offers { can_meet(sale, other, id) and can_meet(sale, id, other) })
    and any method in 0..sale.payments.size {
      takes(sale, id, method) and all_take(sale, offers, method)
    }
}

pub proof fn accepted_is_a_stack(sale: Sale, purchase: Purchase, order: [OfferId]) {
  require accepts(sale, purchase, order)
  claim is_stack(sale, order)
}

pub proof fn part_is_a_stack(sale: Sale, part: [OfferId], whole: [OfferId]) {
  require is_stack(sale, whole), is_part_of(part, whole)
  claim is_stack(sale, part)
}

pub proof fn meeting_is_mutual(sale: Sale, a: Int, b: Int) {
  claim can_meet(sale, a, b) == can_meet(sale, b, a)
}
