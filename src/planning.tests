import bitset { BitSet }
import ./fixtures { offers, product }
import ./floors { Limits }
import ./model

const ample = 1_000_000

fn Plan.ids(self, reason: Reason) -> List<Int> {
  @entries.filter(entry => entry.reason == reason).map(entry => Int(entry.offer))
}

fn withheld(bodies: [Str], floor: Str) -> List<Int> {
  plan(offers(bodies), product("1000", floor), ample).ids(:floor)
}

test "a higher priority is kept first, then a smaller discount, then the earlier offer" {
  expect withheld(["60", "90; priority 6"], "900") == [0]
  expect withheld(["60; priority 4", "90"], "900") == [0]
  expect withheld(["90", "50% up to 60"], "900") == [0]
  expect withheld(["6%", "60"], "900") == [1] and withheld(["60", "6%"], "900") == [1]
}

test "an offer that fits is kept after one that doesn't, right down to the floor" {
  expect withheld(["60; priority 9", "41", "40; priority 1"], "900") == [1]
}

test "a product that's lost anyway loses every other offer that it could have" {
  bodies = ["150; priority promised", "0", "1; excludes all", "1; categories books"]
  expect withheld(bodies, each("900", "1001")) == [1, 2]
}

test "with no steps, nothing is kept on trust" {
  stacking = offers(["1; priority promised", "1", "500"])
  expect plan(stacking, product("1000", "900"), 0).ids(:steps) == [1, 2]
  expect plan(stacking, product("1000", "1001"), 0).ids(:floor) == [1, 2]
}

test "an offer isn't kept if check would then run out of steps" {
  // Each of these is safe by itself in one step, and the bound on all three takes three.
  stacking = offers(["10; group g", "20; group g", "30; group g"])
  found = plan(stacking, product("1000", "900"), 2)
  expect found.entries == [Entry { offer: 2, reason: :steps }]
}

test "a given row stays, even if it isn't needed, and leaves room for another offer" {
  given = Product { ..product("1000", "900"), withheld: BitSet.of([0, 3]) }
  found = plan(offers(["50", "60", "70", "1; categories books"]), given, ample)
  expect found.entries.map(entry => (entry.offer, entry.reason))
    == [(0, :given), (2, :floor), (3, :given)]
  expect found.product.withheld.list() == [0, 2, 3]
}

// The first item of a random sale, whose floor is at one of its stacks' prices or a paisa above.
data Case {
  world: model.World,
  item: model.Item,
  lowest: Map<List<Int>, Int>,
  stacking: Stacking,
  product: Product,
}

fn random_case(seed: u64) -> Case {
  var world = model.world_of_any_size(seed)
  world.prioritize(seed)
  if seed % 3 == 0 { world.withhold_some(seed) }
  lowest = world.lowest_prices(world.items[0])
  world.items[0].floor = lowest.values()[Int(seed % 1009) % lowest.size] + Int(seed % 5 < 2)

  (stacking, products) = fixtures.load(world)
  Case { world, item: world.items[0], lowest, stacking, product: products[0] }
}

test "the plan is the model's" (seed: u64) {
  case = random_case(seed)
  found = plan(case.stacking, case.product, 100_000_000)
  expect found.ids(:floor) == case.world.plan(case.item, case.lowest)
  expect found.ids(:given) == case.item.withheld and found.ids(:steps) == []
}

test "however few its steps, a plan keeps its promises" (seed: u64) {
  case = random_case(seed)
  (item, lowest, rules) = (case.item, case.lowest, case.world.rules)
  eligible = lowest.keys().filter(stack => stack.size == 1).map(stack => stack[0])
  for steps in [0, 1, 2, 4, 8, 16, 32, 64, 128, 256, 1024] {
    found = plan(case.stacking, case.product, steps)
    gone = found.product.withheld
    kept = eligible.filter(id => not gone.has(id))
    expect gone.list() == found.entries.map(entry => entry.offer)
    expect found.ids(:given) == item.withheld and not gone.list().any(id => rules[id].is_promised)
    for id in found.ids(:floor) { expect model.can_break(item, lowest, kept + [id]) }

    limits = Limits { steps, stacks: 1 }
    if kept.any(id => not rules[id].is_promised) {
      expect not model.can_break(item, lowest, kept)
      expect floors.check(case.stacking, found.product, limits).verdict() == :safe
    }

    if floors.check(case.stacking, case.product, limits).verdict() is :safe {
      expect found.product == case.product
    }
  }
}
