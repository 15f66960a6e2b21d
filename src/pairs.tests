import ./fixtures { offers, product }
import ./model

test "a percentage before a flat amount is cheaper, most of all where its cap doesn't bind" {
  products = [product("5000", "0"), product("1050", "0"), product("500", "0")]
  expect find(offers(["100", "10% up to 100"]), products)
    == [Pair { product_count: 2, widest: Gap { product: 2, first: 1, second: 0, size: 1000 } }]
}

test "rounding alone can make the order matter" {
  expect find(offers(["10%", "50%"]), [product("0.05", "0"), product("0.11", "0")])
    == [Pair { product_count: 1, widest: Gap { product: 1, first: 1, second: 0, size: 1 } }]
}

test "offers that can't meet are no pair" {
  other = each("excludes o0", "payments card", "dates 2027-10-12", "minimum 501", "except toys")
  stacking = offers(["100; payments upi; dates 2027-10-11", "10%; {other}"])
  expect find(stacking, [product("500", "0")]) == []
}

test "the pairs are exactly the model's" (seed: u64) {
  world = model.random_world(seed)
  var expected = Map<List<Int>, List<Int>>()
  for item in world.items {
    for stack in world.stacks(item).filter(stack => stack.size == 2) {
      gap = world.price_after(item.price, stack) - world.price_after(item.price, stack.reversed())
      if gap != 0 { expected.get_or_insert(stack, []).push(gap.abs()) }
    }
  }

  (stacking, products) = fixtures.load(world)
  found = find(stacking, products)
  expect found.size == expected.size
  for pair in found {
    ids: List<Int> = [pair.widest.first, pair.widest.second]
    gaps = expected.get(ids.sorted()) else panic("the model has no such pair")
    (cheaper, dearer) = pair.widest.examples(stacking.sale, products)
    expect pair.product_count == gaps.size
    expect gaps.max() == pair.widest.size and dearer.total - cheaper.total == pair.widest.size
  }
}
