import random
import ./fixtures { as_stack, offers, product }
import ./model

fn Survey.stacks(self) -> List<List<Int>> {
  @groups.map(group => as_stack(group.cheapest.offers)).sorted()
}

test "offers that share payment methods only in pairs make three groups" {
  stacking =
    offers(["1; payments upi, card", "1; payments card, cash", "1; payments cash, upi", "1"])
  expect survey(stacking, product("10", "0"), 1000).stacks() == [[0, 1, 3], [0, 2, 3], [1, 2, 3]]
}

test "sixty offers that all stack are one group, whose price is bounded but not exact" {
  bodies = List.filled_by(60, id => "1.{id + 10}%")
  stacking = offers(bodies.map(body => body[..]))
  found = survey(stacking, product("10000", "4000"), 100_000)
  [group] = found.groups else panic("there's one group")
  expect found.has_every_group and found.verdict() == :safe
  expect 0 < group.cheapest.price - group.lowest_possible < 100
}

test "the groups and their prices are the model's, and a hurried survey claims no more than it knows" (
  seed: u64,
  steps: u8,
) {
  world = model.random_world(seed)
  item = world.items[0]
  stacks = world.stacks(item)
  largest = model.largest_groups(stacks)
  is_safe = stacks.all(stack => world.lowest_price(item.price, stack) >= item.floor)

  (stacking, products) = fixtures.load(world)
  full = survey(stacking, products[0], 10_000_000)
  expect full.has_every_group and full.groups.all(group => group.is_exact())
  for found in [full, survey(stacking, products[0], steps)] {
    expect found.stacks().all(stack => largest.has(stack))
    if found.has_every_group { expect found.stacks() == largest }
    if found.verdict() is not :undecided { expect (found.verdict() is :safe) == is_safe }
    for group in found.groups {
      order = group.cheapest.offers
      expect group.lowest_possible <= world.lowest_price(item.price, order)
      expect group.cheapest.price == world.price_after(item.price, order)
    }
  }
}

test "the groups of a large sale and their prices are the model's" (seed: u64) {
  world = model.large_world(seed)
  lowest = world.lowest_prices(world.items[0])
  largest = model.largest_groups(lowest.keys())

  (stacking, products) = fixtures.load(world)
  found = survey(stacking, products[0], 1_000_000_000)
  expect found.has_every_group and found.stacks() == largest
  for group in found.groups {
    expect group.is_exact()
    expect group.lowest_possible == lowest[as_stack(group.cheapest.offers)]
  }
}

// An offer on side 1 excludes every offer on side 2, and one on side 0 takes no part in that.
data Drawn { rupees: Int, methods: List<Int>, side: Int }

// Draws two to five dozen offers that make at most eight groups. There are up to four main
// methods, and on either side, any other is only for offers that take one of those.
fn draw_offers(edit rng: random.Rng, method_count: Size) -> List<Drawn> {
  var methods = List.filled_by(method_count, method => method)
  rng.shuffle(edit methods)
  mains = methods.first_items(1 + rng.below(4))
  (gap_odds, sided_percent) = (2 + rng.below(6), [0, 5, 60][rng.below(3)])
  var drawn = List.filled_by(24 + rng.below(37), _ => {
    sure = mains[rng.below(mains.size)]
    Drawn {
      rupees: 1 + rng.below(20),
      methods: mains.filter(method => method == sure or rng.below(gap_odds) > 0),
      side: if rng.below(100) < sided_percent { 1 + rng.below(2) } else { 0 },
    }
  })

  for method in methods[mains.size..] {
    (first, second) = (mains[rng.below(mains.size)], mains[rng.below(mains.size)])
    for edit offer in drawn {
      is_allowed = (offer.side == 2 or offer.methods.has(first))
        and (offer.side == 1 or offer.methods.has(second))
      if is_allowed and rng.below(gap_odds) > 0 { offer.methods.push(method) }
    }
  }

  if rng.below(3) == 0 { drawn.sorted_by(offer => offer.methods.sorted()) } else { drawn }
}

fn rule_file(drawn: [Drawn], method_count: Size) -> Text {
  accepted = List.filled_by(method_count, method => "m{method}").join(", ")
  rivals = List.filled_by(drawn.size, id => id).filter(id => drawn[id].side == 2)
  var text = "sale 2027-10-10\naccepts {accepted}\nrounding down\n"
  for id, offer in drawn {
    text.add("offer o{id}\ndiscount {offer.rupees}\n")
    text.add("payments {offer.methods.map(method => "m{method}").join(", ")}\n")
    if offer.side == 1 and not rivals.is_empty() {
      text.add("excludes {rivals.map(rival => "o{rival}").join(", ")}\n")
    }
  }

  text
}

test "a few dozen offers with only a few groups are decided with the usual steps" (seed: u64) {
  var rng = random.new(seed)
  method_count = [3, 4, 6, 12, 40][rng.below(5)]
  drawn = draw_offers(edit rng, method_count)

  // A purchase can have all the offers for its method, apart from those on one side.
  ids = List.filled_by(drawn.size, id => id)
  var fullest = Set<List<Int>>()
  for method in 0..method_count {
    for left_out in [1, 2] {
      fullest.add(ids.filter(id => drawn[id].methods.has(method) and drawn[id].side != left_out))
    }
  }

  largest = model.largest_groups(fullest.keys())
  most_off = largest.map(stack => stack.sum(id => drawn[id].rupees)).max() else 0
  spare = rng.below(2)
  stacking = fixtures.stacking_of(rule_file(drawn, method_count))
  found = survey(stacking, product("2000", "{2001 - most_off - spare}"), 1_000_000)
  expect found.has_every_group and found.stacks() == largest
  expect found.verdict() == if spare == 1 { :safe } else { :breaks_floor }
}

test "sixty payment methods that add no group don't use up the steps" (seed: u64) {
  var rng = random.new(seed)
  others = List.filled_by(60, method => method + 2)
  var drawn = List.filled_by(60, _ => {
    Drawn { rupees: 1, methods: others.filter(_ => rng.below(8) > 0) + [0, 1], side: 0 }
  })

  // The last two offers exclude each other, and each takes just one of the first two methods.
  for side in [1, 2] {
    drawn[57 + side] = Drawn { rupees: 1, methods: others + [side - 1], side }
  }

  found = survey(fixtures.stacking_of(rule_file(drawn, 62)), product("100", "41"), 1_000_000)
  expect found.groups.size == 2 and found.verdict() == :safe
}
