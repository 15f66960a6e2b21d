import random
import ./budget { OutOfSteps }
import ./fixtures { offers }
import ./model

test "an order is found that the first guess misses" {
  // Both reach their caps only if the smaller one goes first.
  stacking = offers(["50% up to 400", "20% up to 150"])
  var steps = Budget(100)
  expect likely_cheapest(stacking, 100_000, [0, 1]) == Order { offers: [0, 1], price: 48_000 }
  expect find_below(stacking, 100_000, [0, 1], 48_000, edit steps)
    == Order { offers: [1, 0], price: 45_000 }
}

test "a search that runs out of steps fails, and doesn't answer that there's no order" {
  stacking = offers(["1%", "2%", "3%", "4%", "5%", "6%", "7%", "8%"])
  stack: List<OfferId> = [0, 1, 2, 3, 4, 5, 6, 7]
  target = bound_on_orders(stacking, 99_999, stack) + 1
  var few = Budget(30), many = Budget(100_000)
  expect find_below(stacking, 99_999, stack, target, edit few) fails OutOfSteps {}
  expect find_below(stacking, 99_999, stack, target, edit many) is none
}

test "forty equal discounts have only one order to try" {
  stacking = offers(List.filled(40, "1%"[..]))
  stack: List<OfferId> = List.filled_by(40, id => id)
  var steps = Budget(1000)
  target = stacking.price_after(99_999, stack)
  expect find_below(stacking, 99_999, stack, target, edit steps) is none
}

test "the search finds the model's lowest price, to the paisa" (seed: u64, has_close_caps: Bool) {
  var world = model.random_world(seed)
  price = world.items[0].price

  // The order is hardest to guess when the caps stop binding partway through the stack.
  for id, edit rule in world.rules {
    if has_close_caps and rule.rate is some(rate) { rule.limit = price * rate * (9 - id) / 100_000 }
  }

  (stacking, _) = fixtures.load(world)
  stack: List<OfferId> = List.filled_by(min(world.rules.size, 6), id => id)
  lowest = world.lowest_price(price, stack)
  var steps = Budget(1_000_000)

  expect bound_on_orders(stacking, price, stack) <= lowest
  expect find_below(stacking, price, stack, lowest, edit steps) is none
  order = find_below(stacking, price, stack, lowest + 1, edit steps) else panic("it was missed")
  expect order.offers.sorted() == stack
  expect order.price == lowest and world.price_after(price, order.offers) == lowest
}

// Here the bound rules out almost nothing, so the search leans on what it remembers.
test "the lowest price is found when only rounding tells the orders apart" (seed: u64) {
  var world = model.random_world(seed), rng = random.new(seed)
  rule = world.rules[0]
  world.rules = List.filled_by(6, _ => model.Rule {
    ..rule,
    rate: rng.below(2000),
    limit: none,
    excluded: [],
    excluded_groups: [],
  })

  (stacking, _) = fixtures.load(world)
  stack: List<OfferId> = [0, 1, 2, 3, 4, 5]
  price = 1000 + rng.below(100_000)
  lowest = world.lowest_price(price, stack)
  var steps = Budget(1_000_000)
  expect find_below(stacking, price, stack, lowest + 1, edit steps)?.price == lowest
}
