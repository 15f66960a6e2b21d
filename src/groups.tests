import ./fixtures { offers, product }
import ./model

fn Survey.stacks(self) -> List<List<Int>> {
  @groups.map(group => group.cheapest.offers.map(id => Int(id)).sorted()).sorted()
}

test "offers that share payment methods only in pairs make three groups" {
  stacking =
    offers(["1; payments upi, card", "1; payments card, cash", "1; payments cash, upi", "1"])
  expect survey(stacking, product("10", "0"), 1000).stacks() == [[0, 1, 3], [0, 2, 3], [1, 2, 3]]
}

test "sixty offers that all stack are one group, whose price is bounded but not exact" {
  bodies = List.filled_by(60, id => "1.{id + 10}%")
  stacking = offers(bodies.map(body => body[..]))
  found = survey(stacking, product("10000", "4000"), 100_000)
  [group] = found.groups else panic("there's one group")
  expect found.has_every_group and found.verdict() == :safe
  expect 0 < group.cheapest.price - group.lowest_possible < 100
}

test "the groups and their prices are the model's, and a hurried survey claims no more than it knows" (
  seed: u64,
  steps: u8,
) {
  world = model.random_world(seed)
  item = world.items[0]
  stacks = world.stacks(item)
  largest = stacks.filter(
    stack => not stacks.any(other => other.size > stack.size and stack.all(id => other.has(id)))
  )
  is_safe = stacks.all(stack => world.lowest_price(item.price, stack) >= item.floor)

  stacking = fixtures.stacking_of(world.rule_file())
  first = fixtures.products_of(world.catalog_file())[0]
  full = survey(stacking, first, 10_000_000)
  expect full.has_every_group and full.groups.all(group => group.is_exact())
  for found in [full, survey(stacking, first, steps)] {
    expect found.stacks().all(stack => largest.has(stack))
    if found.has_every_group { expect found.stacks() == largest.sorted() }
    if found.verdict() is not :undecided { expect (found.verdict() is :safe) == is_safe }
    for group in found.groups {
      order = group.cheapest.offers
      expect group.lowest_possible <= world.lowest_price(item.price, order)
      expect group.cheapest.price == world.price_after(item.price, order)
    }
  }
}

test "the groups of a large sale and their prices are the model's" (seed: u64) {
  world = model.large_world(seed)
  lowest = world.lowest_prices(world.items[0])
  eligible = lowest.keys().filter(stack => stack.size == 1)
  largest =
    lowest.keys().filter(stack => not eligible.any(one => lowest.has((stack + one).sorted())))

  stacking = fixtures.stacking_of(world.rule_file())
  found = survey(stacking, fixtures.products_of(world.catalog_file())[0], 1_000_000_000)
  expect found.has_every_group and found.stacks() == largest.sorted()
  for group in found.groups {
    expect group.is_exact()
    expect group.lowest_possible == lowest[group.cheapest.offers.map(id => Int(id)).sorted()]
  }
}
