import bitset { BitSet }
import ./fixtures
import ./groups
import ./model

fn ids_of(order: Order) -> List<Int> { order.offers.map(id => Int(id)).sorted() }

test "with offers withheld, a product's stacks, pairs and groups are the model's" (seed: u64) {
  var world = if seed % 4 == 0 { model.large_world(seed) } else { model.random_world(seed) }
  world.withhold_some(seed)
  item = world.items[0]
  lowest = world.lowest_prices(item)
  stacks = lowest.keys().sorted()

  stacking = fixtures.stacking_of(world.rule_file())
  var product = fixtures.products_of(world.catalog_file())[0]
  product.withheld = BitSet.of(item.withheld.map(id => OfferId(id)))
  found = run(stacking, [product], Limits { steps: 100_000_000, stacks: 100_000 })

  expect found.dangers.map(danger => ids_of(danger.deepest.order)).sorted()
    == model.dangerous_stacks(lowest, item.floor)

  gaps = found.pairs.map(pair => pair.widest)
  expect gaps.map(gap => [Int(gap.first), gap.second].sorted()).sorted() == stacks.filter(stack => {
    stack.size == 2
      and world.price_after(item.price, stack) != world.price_after(item.price, stack.reversed())
  })

  survey = groups.survey(stacking, product, 1_000_000_000)
  expect survey.groups.map(group => ids_of(group.cheapest)).sorted() == model.largest_groups(stacks)
}
