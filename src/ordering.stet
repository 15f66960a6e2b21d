// Searches the orders in which one stack's offers can be applied.
part proofs/ordering

import ./bound { is_bound, price_after }
import ./budget { Budget, OutOfSteps }
import ./checkout { discount_of, discounts_of, is_drawn_from, price_paid }
import ./discount { Discount, Rounding }
import ./money { Paise }
import ./sale { OfferId, Sale }
import ./stacking { Stacking }

// Some offers in the order that they're applied, and the price that they leave.
pub data Order { offers: List<OfferId>, price: Paise }

pub spec fn Order.is_of(self, sale: Sale, list_price: Paise, stack: [OfferId]) -> Bool {
  is_permutation(@offers, stack) and @price == price_paid(sale, list_price, @offers)
}

// Whether `price` stays at `least` or above, whichever of these offers apply and in whatever order.
pub spec fn keeps_to(least: Int, sale: Sale, price: Paise, stack: [OfferId]) -> Bool {
  opaque

  every order: [OfferId] {
    if is_drawn_from(order, stack) { least <= price_paid(sale, price, order) }
  }
}

pub fn likely_cheapest(stacking: Stacking, list_price: Paise, stack: [OfferId]) -> Order {
  claim result.is_of(stacking.sale, list_price, stack)
  claim has_flats_last(stacking.sale, result.offers)

  offers = stack.sorted_by(id => bound.precedence(stacking.discount(id)))
  Order { price: stacking.price_after(list_price, offers), offers }
}

// Returns a price that no order of one stack goes below. Every offer counts, even if some clash.
pub fn bound_on_orders(stacking: Stacking, price: Paise, stack: [OfferId]) -> Paise {
  claim bounds_orders(result, stacking.sale, price, stack)
  claim keeps_to(result, stacking.sale, price, stack)

  discounts = stack.map(id => stacking.discount(id))
  least = bound.lowest_price(price, discounts, stacking.sale.rounding)
  proof covers_every_part(least, stacking.sale, price, stack, stack)
  least
}

// Returns an order that costs less than `target`, or none if there's no such order.
pub fn find_below(
  stacking: Stacking,
  list_price: Paise,
  stack: [OfferId],
  target: Paise,
  edit budget: Budget,
) -> Order? {
  claim if succeeds {
    match result {
      some(order) => order.is_of(stacking.sale, list_price, stack) and order.price < target
      none => keeps_to(target, stacking.sale, list_price, stack)
    }
  }

  budget.spend(stack.size)
  guess = likely_cheapest(stacking, list_price, stack)
  if guess.price < target { return guess }

  var search = Search { stacking, target }
  offers = search.finish(list_price, guess.offers, edit budget) else {
    proof covers_every_part(target, stacking.sale, list_price, guess.offers, stack)
    return none
  }

  Order { price: stacking.price_after(list_price, offers), offers }
}

type Search {
  stacking: read Stacking,
  target: Paise,

  // For each list of remaining offers, the lowest price from which they've missed the target.
  // They'd miss it from any higher price too.
  missed_from: Map<List<OfferId>, Paise> = Map(),
}
  claim every remaining, price in @missed_from {
    bounds_orders(@target, @stacking.sale, price, remaining)
  }

// Returns an order of `remaining` that takes `price` below the target. They come sorted by
// precedence, so the likeliest orders are tried first.
fn Search.finish(
  edit self,
  price: Paise,
  remaining: [OfferId],
  edit budget: Budget,
) -> List<OfferId>? {
  spec sale = old @stacking.sale
  proved require has_flats_last(sale, remaining)
  claim if succeeds { Budget.spend never failed OutOfSteps }
  claim identical(@stacking, old @stacking) and @target == old @target
  claim if succeeds and result is none { bounds_orders(@target, sale, price, remaining) }
  claim if succeeds and result is some(order) {
    is_permutation(order, remaining) and price_paid(sale, price, order) < @target
  }

  budget.spend(remaining.size)
  if @stacking.price_after(price, remaining) < @target { return remaining }
  if bound_on_orders(@stacking, price, remaining) >= @target { return none }
  if @missed_from.get(remaining) is some(missed) and missed <= price {
    proof holds_from_higher(@target, sale, missed, price, remaining)
    return none
  }

  for at, id in remaining {
    invariant every first in 0..at { bounds_orders_from(first, @target, sale, price, remaining) }

    discount = @stacking.discount(id)

    // Flat amounts are never cheaper before a percentage, and equal discounts are interchangeable.
    if discount is :flat(_) { break }
    if remaining[..at].any(earlier => @stacking.discount(earlier) == discount) {
      proof equal_discounts_swap(at, @target, sale, price, remaining)
      continue
    }

    next_price = discount.apply(price, @stacking.sale.rounding)
    if @finish(next_price, remaining[..at] + remaining[at + 1..], edit budget) is some(rest) {
      proof checkout.first_then_rest(sale, price, [id] + rest)
      return [id] + rest
    }
  }

  proof flats_need_not_lead(@target, sale, price, remaining)
  @missed_from[remaining] = price
  none
}
