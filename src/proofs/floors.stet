// Why a search that finishes with no breach has covered every purchase.
part of floors

// No stack that adds some of `candidates` to `chosen` breaks the floor, in any order.
spec fn is_clear(sale: Sale, product: Product, chosen: [OfferId], candidates: [OfferId]) -> Bool {
  opaque

  every order: [OfferId] {
    if is_stack(sale, order) and is_between(order, chosen, candidates) {
      price_paid(sale, product.price, order) >= product.floor
    }
  }
}

spec fn is_between(order: [OfferId], chosen: [OfferId], candidates: [OfferId]) -> Bool {
  is_part_of(chosen, order) and is_drawn_from(order, chosen + candidates)
}

// A stack either has the candidate at `at`, and then its others are among `additions`, or it's left
// to the later candidates.
proof fn with_or_without(
  sale: Sale,
  product: Product,
  chosen: [OfferId],
  candidates: [OfferId],
  at: Int,
  additions: [OfferId],
) {
  require 0 <= at < candidates.size

  stack = chosen + [candidates[at]]
  later = candidates[at + 1..]

  require is_clear(sale, product, stack, additions)
  require every id in later {
    if is_stack(sale, stack + [id]) and not stack.has(id) { additions.has(id) }
  }

  claim if is_clear(sale, product, chosen, later) {
    is_clear(sale, product, chosen, candidates[at..])
  }

  prove every order: [OfferId] {
    if is_stack(sale, order) and is_between(order, chosen, candidates[at..]) {
      is_between(order, stack, additions) or is_between(order, chosen, later)
    }
  } by {
    if order.has(candidates[at]) {
      prove every id in order { stack.has(id) or additions.has(id) } by {
        compatibility.part_is_a_stack(sale, stack + [id], order)
      }
    }
  }
}

proof fn clear_is_safe(sale: Sale, product: Product, eligible: [OfferId], candidates: [OfferId]) {
  require checkout.has_every_offer_for(eligible, sale, product),
    is_permutation(candidates, eligible)
  require is_clear(sale, product, [], candidates)
  claim is_safe(sale, product)

  prove every purchase: Purchase {
    every order: [OfferId] {
      if purchase.product == product and checkout.accepts(sale, purchase, order) {
        is_stack(sale, order) and is_between(order, [], candidates)
      }
    }
  } by {
    // This is where the search's idea of a stack meets checkout's.
    compatibility.accepted_is_a_stack(sale, purchase, order)
  }
}
