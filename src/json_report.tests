import ./fixtures { offers, product }
import ./floors { Limits }
import ./model

test "the fields of a report on groups" {
  stacking = offers(["10%; team Toys"])
  expect of_survey(stacking.sale, groups.survey(stacking, product("5", "4"), 100), [])
    == `{"verdict":"safe","rounding":"half-up","has_every_group":true,"groups":[`
      + `{"max_discount_paise":50,"is_exact":true,"example":{"sku":"P","date":"2027-10-10",`
      + `"payment":"upi","list_paise":500,"offers":[{"name":"o0","team":"Toys","discount_paise":50}],`
      + `"paid_paise":450,"floor_paise":400}}],"warnings":[]}`
      + "\n"
}

test "an unfinished product says why" {
  found = audit.run(offers(["10%"]), [product("5", "4")], Limits { steps: 0, stacks: 1 })
  expect of_audit(found)
    == `{"verdict":"undecided","rounding":"half-up","dangerous_stacks":[],"order_dependent_pairs":[],`
      + `"products":[{"sku":"P","verdict":"undecided","unfinished":"out_of_steps"}],"warnings":[]}`
      + "\n"
}

fn number_in(name: Str) -> Int { name[1..].to_int() else panic("the model numbers its names") }

fn expect_real(world: model.World, example: Example) {
  item = world.items[number_in(example.sku)]
  order = example.offers.map(step => number_in(step.name))
  expect world.accepts(item, example.date.day, example.payment, order)
  expect example.list_paise == item.price and example.floor_paise == item.floor
  expect example.paid_paise == world.price_after(item.price, order)
  expect example.paid_paise == item.price - example.offers.sum(step => step.discount_paise)
}

test "the model accepts every example that's printed, and agrees with every verdict" (seed: u64) {
  world = model.random_world(seed)
  (stacking, products) = fixtures.load(world)
  limits = Limits { steps: 1_000_000, stacks: 100 }
  report = json.decode<AuditReport>(of_audit(audit.run(stacking, products, limits)))
  for stack in report.dangerous_stacks {
    expect_real(world, stack.example)
    expect stack.example.paid_paise < stack.example.floor_paise

    ids = stack.example.offers.map(step => number_in(step.name)).sorted()
    for index, item in world.items {
      dangerous = model.dangerous_stacks(world.lowest_prices(item), item.floor)
      expect stack.skus.has("p{index}") == dangerous.has(ids)
    }
  }

  for pair in report.order_dependent_pairs {
    for example in [pair.cheaper, pair.dearer] { expect_real(world, example) }
    expect pair.cheaper.paid_paise < pair.dearer.paid_paise
  }

  for index, item in world.items {
    entry = report.products[index]
    is_safe = world.stacks(item).all(stack => world.lowest_price(item.price, stack) >= item.floor)
    expect entry.verdict == if is_safe { :safe } else { :breaks_floor }
    expect report.dangerous_stacks.any(stack => stack.skus.has(entry.sku)) == not is_safe

    survey = groups.survey(stacking, products[index], limits.steps)
    for group in json.decode<SurveyReport>(of_survey(stacking.sale, survey, [])).groups {
      expect_real(world, group.example)
    }
  }
}

test "a hurried report on groups claims no more than the model allows" (seed: u64, steps: u8) {
  world = model.random_world(seed)
  item = world.items[0]
  lowest = world.lowest_prices(item)
  (stacking, products) = fixtures.load(world)
  survey = groups.survey(stacking, products[0], steps)
  report = json.decode<SurveyReport>(of_survey(stacking.sale, survey, []))
  expect report.verdict == survey.verdict() and report.has_every_group == survey.has_every_group
  expect report.groups.size == survey.groups.size
  for group in report.groups {
    most = item.price - lowest[group.example.offers.map(step => number_in(step.name)).sorted()]
    expect group.max_discount_paise >= most
    expect group.is_exact == (group.max_discount_paise == item.price - group.example.paid_paise)
  }
}

test "a group whose search is cut short reports its bound, and not its example's discount" {
  stacking = offers(["10%", "20%", "30%", "50%"])
  survey = groups.survey(stacking, product("80", "20.13"), 40)
  report = json.decode<SurveyReport>(of_survey(stacking.sale, survey, []))
  [group] = report.groups else panic("there's one group")
  expect report.verdict == :undecided and not group.is_exact
  expect (group.max_discount_paise, group.example.paid_paise) == (5988, 2016)
}
