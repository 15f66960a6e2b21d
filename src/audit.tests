import ./fixtures { as_stack }
import ./groups
import ./model

test "with offers withheld, a product's stacks, pairs and groups are the model's" (seed: u64) {
  var world = model.world_of_any_size(seed)
  world.withhold_some(seed)
  item = world.items[0]
  lowest = world.lowest_prices(item)
  stacks = lowest.keys().sorted()

  (stacking, products) = fixtures.load(world)
  product = products[0]
  found = run(stacking, [product], Limits { steps: 100_000_000, stacks: 100_000 })

  expect found.dangers.map(danger => as_stack(danger.deepest.order.offers)).sorted()
    == model.dangerous_stacks(lowest, item.floor)

  gaps = found.pairs.map(pair => pair.widest)
  expect gaps.map(gap => as_stack([gap.first, gap.second])).sorted() == stacks.filter(stack => {
    stack.size == 2
      and world.price_after(item.price, stack) != world.price_after(item.price, stack.reversed())
  })

  survey = groups.survey(stacking, product, 1_000_000_000)
  expect survey.groups.map(group => as_stack(group.cheapest.offers)).sorted()
    == model.largest_groups(stacks)
}
