// Why a search that finishes with no breach has covered every purchase.
part of floors

// No stack that adds some of `candidates` to `chosen` breaks the floor, in any order.
pub spec fn is_clear(
  sale: Sale,
  product: Product,
  chosen: [OfferId],
  candidates: [OfferId],
) -> Bool {
  opaque

  every order: [OfferId] {
    if is_stack(sale, order) and is_between(order, chosen, candidates) {
      price_paid(sale, product.price, order) >= product.floor
    }
  }
}

spec fn is_between(order: [OfferId], chosen: [OfferId], candidates: [OfferId]) -> Bool {
  is_part_of(chosen, order) and is_drawn_from(order, chosen + candidates)
}

// A stack either has the candidate at `at`, and then its others are among `additions`, or it's left
// to the later candidates.
proof fn with_or_without(
  sale: Sale,
  product: Product,
  chosen: [OfferId],
  candidates: [OfferId],
  at: Int,
  additions: [OfferId],
) {
  require 0 <= at < candidates.size

  stack = chosen + [candidates[at]]
  later = candidates[at + 1..]

  require is_clear(sale, product, stack, additions)
  require every id in later {
    if is_stack(sale, stack + [id]) and not stack.has(id) { additions.has(id) }
  }

  claim if is_clear(sale, product, chosen, later) {
    is_clear(sale, product, chosen, candidates[at..])
  }

  prove every order: [OfferId] {
    if is_stack(sale, order) and is_between(order, chosen, candidates[at..]) {
      is_between(order, stack, additions) or is_between(order, chosen, later)
    }
  } by {
    if order.has(candidates[at]) {
      prove every id in order { stack.has(id) or additions.has(id) } by {
        compatibility.part_is_a_stack(sale, stack + [id], order)
      }
    }
  }
}

proof fn order_is_ignored(sale: Sale, product: Product, offers: [OfferId], sorted: [OfferId]) {
  require is_permutation(sorted, offers), is_clear(sale, product, [], sorted)
  claim is_clear(sale, product, [], offers)
}

// `sold` is the product with any other offers withheld.
pub proof fn clear_is_safe(sale: Sale, product: Product, offers: [OfferId], sold: Product) {
  require sold.price == product.price, sold.floor == product.floor
  require checkout.has_every_offer_for(offers, sale, sold), is_clear(sale, product, [], offers)
  claim is_safe(sale, sold)

  prove every purchase: Purchase {
    every order: [OfferId] {
      if purchase.product == sold and checkout.accepts(sale, purchase, order) {
        is_stack(sale, order) and is_between(order, [], offers)
      }
    }
  } by {
    // This is where the search's idea of a stack meets checkout's.
    compatibility.accepted_is_a_stack(sale, purchase, order)
  }
}
