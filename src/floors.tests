import ./fixtures { as_stack, offers, product }
import ./model

const ample = Limits { steps: 1_000_000, stacks: 1000 }

fn Outcome.stacks(self) -> List<List<Int>> {
  @breaches.map(breach => as_stack(breach.offers)).sorted()
}

test "a price exactly at the floor is safe, and a paisa below it isn't" {
  stacking = offers(["100", "10%"])
  expect check(stacking, product("1000", "800"), ample).verdict() == :safe
  expect check(stacking, product("1000", "800.01"), ample).breaches
    == [Order { offers: [1, 0], price: 80_000 }]
}

test "each dangerous stack is found, without its spare offers" {
  stacking = offers(["60; payments upi", "50", "1", "55; payments card", "200; excludes all"])
  expect check(stacking, product("1000", "900"), ample).stacks() == [[0, 1], [1, 3], [4]]
}

test "an offer that looks large at the list price is dropped if the breach doesn't need it" {
  expect check(offers(["50%", "10%", "90"]), product("1000", "420"), ample).stacks() == [[0, 2]]
}

test "a list price below the floor needs no offer" {
  expect check(offers(["5"]), product("10", "11"), ample).stacks() == [[]]
}

test "a list that's cut short is flagged, and one that just fits isn't" {
  stacking = offers(["60", "60", "60"])
  cut = check(stacking, product("1000", "900"), Limits { ..ample, stacks: 2 })
  expect cut.verdict() == :breaks_floor and cut.breaches.size == 2 and cut.stop == :too_many_stacks
  expect check(stacking, product("1000", "900"), Limits { ..ample, stacks: 3 }).stop is none
}

test "a safe product is undecided until its search has finished" {
  outcome = check(offers(["100", "10%"]), product("1000", "800"), Limits { ..ample, steps: 3 })
  expect outcome.verdict() == :undecided and outcome.stop == :out_of_steps
}

test "a breach is kept when the steps run out just after it's found" {
  outcome = check(offers(["60", "60"]), product("1000", "900"), Limits { ..ample, steps: 8 })
  expect outcome.verdict() == :breaks_floor and outcome.stop == :out_of_steps
}

test "twenty groups of five are settled without visiting their stacks" {
  bodies = List.filled_by(100, id => "{1 + id % 5}%; group g{id / 5}")
  stacking = offers(bodies.map(body => body[..]))
  quick = Limits { steps: 5000, stacks: 1 }
  expect check(stacking, product("10000", "3584"), quick).verdict() == :safe
  expect check(stacking, product("10000", "3585"), quick).verdict() == :breaks_floor
}

test "the dangerous stacks are exactly the model's, and no small budget certifies a breach" (
  seed: u64,
  steps: u8,
) {
  var world = model.random_world(seed)

  // Two of the floors are at the lowest price and a paisa above, where a slip would show.
  for margin in 0..2 {
    prices = world.lowest_by_every_order(world.items[margin]).values()
    world.items[margin].floor = (prices.min() else panic("the empty stack has a price")) + margin
  }

  (stacking, products) = fixtures.load(world)
  for index, item in products {
    lowest = world.lowest_by_every_order(world.items[index])
    expected = model.dangerous_stacks(lowest, world.items[index].floor)
    outcome = check(stacking, item, ample)
    expect outcome.stacks() == expected and outcome.stop is none

    hurried = check(stacking, item, Limits { steps, stacks: 2 })
    if hurried.stop is none { expect hurried.stacks() == expected }
    if hurried.verdict() is :safe { expect expected.is_empty() }
    for breach in outcome.breaches + hurried.breaches {
      expect world.price_after(item.price, breach.offers) == breach.price
      expect breach.price < item.floor
      expect world.stacks(world.items[index]).has(as_stack(breach.offers))
    }
  }
}

test "the dangerous stacks of a large sale are the model's" (seed: u64) {
  world = model.large_world(seed)
  lowest = world.lowest_prices(world.items[0])
  prices = lowest.values().sorted()
  (stacking, products) = fixtures.load(world)
  for floor in [prices[0], prices[0] + 1, prices[prices.size / 4]] {
    limits = Limits { steps: 100_000_000, stacks: 100_000 }
    outcome = check(stacking, Product { ..products[0], floor }, limits)
    expect outcome.stacks() == model.dangerous_stacks(lowest, floor) and outcome.stop is none
  }
}
