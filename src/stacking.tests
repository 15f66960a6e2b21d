import ./fixtures { offers }
import ./model

test "three offers that can meet in pairs may still share no payment method" {
  stacking = offers(["1; payments upi, card", "1; payments card, cash", "1; payments cash, upi"])
  expect stacking.additions([0], [1, 2]) == [1, 2]
  expect stacking.additions([0, 1], [2]) == []
}

test "only the best offer of a group counts toward the bound" {
  stacking = offers(["30; group a", "20; group a", "10; group a", "5"])
  expect stacking.bound_on_stacks(10_000, [0, 1, 2, 3]) == 6500
}

test "stacks grow as the model's do, and none goes below the bound" (seed: u64) {
  world = model.random_world(seed)
  (stacking, products) = fixtures.load(world)
  product = products[0]
  eligible = stacking.offers_for(product)
  stacks = world.stacks(world.items[0])
  for stack in stacks {
    others = eligible.filter(id => not stack.has(id))
    expected =
      List.filled_by(world.rules.size, id => id).filter(id => stacks.has((stack + [id]).sorted()))
    expect stacking.additions(stack.map(id => OfferId(id)), others) == expected
    expect stacking.bound_on_stacks(product.price, eligible)
      <= world.lowest_price(product.price, stack)
  }
}
