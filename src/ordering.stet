// Searches the orders in which one stack's offers can be applied.
import ./bound
import ./budget { Budget, OutOfSteps }
import ./money { Paise }
import ./sale { OfferId }
import ./stacking { Stacking }

// Some offers in the order that they're applied, and the price that they leave.
pub data Order { offers: List<OfferId>, price: Paise }

pub fn likely_cheapest(stacking: Stacking, list_price: Paise, stack: [OfferId]) -> Order {
  offers = stack.sorted_by(id => bound.precedence(stacking.discount(id)))
  Order { price: stacking.price_after(list_price, offers), offers }
}

pub fn lowest_possible(stacking: Stacking, price: Paise, stack: [OfferId]) -> Paise {
  bound.lowest_price(price, stack.map(id => stacking.discount(id)), stacking.sale.rounding)
}

// Returns an order that costs less than `target`, or none if there's no such order.
pub fn find_below(
  stacking: Stacking,
  list_price: Paise,
  stack: [OfferId],
  target: Paise,
  edit budget: Budget,
) -> Order? {
  budget.spend(stack.size)
  guess = likely_cheapest(stacking, list_price, stack)
  if guess.price < target { return guess }

  var search = Search { stacking, target }
  offers = try search.finish(list_price, guess.offers, edit budget)
  Order { price: stacking.price_after(list_price, offers), offers }
}

type Search {
  stacking: read Stacking,
  target: Paise,

  // For each list of remaining offers, the lowest price from which they've missed the target.
  // They'd miss it from any higher price too.
  missed_from: Map<List<OfferId>, Paise> = Map(),
}

// Returns an order of `remaining` that takes `price` below the target. They come sorted by
// precedence, so the likeliest orders are tried first.
fn Search.finish(
  edit self,
  price: Paise,
  remaining: [OfferId],
  edit budget: Budget,
) -> List<OfferId>? {
  claim if succeeds { Budget.spend never failed OutOfSteps }

  budget.spend(remaining.size)
  if @stacking.price_after(price, remaining) < @target { return remaining }
  if lowest_possible(@stacking, price, remaining) >= @target { return none }
  if @missed_from.get(remaining) is some(missed) and missed <= price { return none }

  for at, id in remaining {
    discount = @stacking.discount(id)

    // Flat amounts are never cheaper before a percentage, and equal discounts are interchangeable.
    if discount is :flat(_) { break }
    if remaining[..at].any(earlier => @stacking.discount(earlier) == discount) { continue }

    next_price = discount.apply(price, @stacking.sale.rounding)
    if @finish(next_price, remaining[..at] + remaining[at + 1..], edit budget) is some(rest) {
      return [id] + rest
    }
  }

  @missed_from[remaining] = price
  none
}
