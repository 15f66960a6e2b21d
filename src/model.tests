// A slow model of the spec, which tries every purchase and every order on a random sale.
// It calls nothing of the program's, and reaches it only through the files that it writes.
import random

const day_count = 5  // The sale leaves out the first and the last of them.
const group_count = 3
const methods: List<Text> = ["upi", "card", "cash"]
const paths: List<Text> = ["a", "a/x", "a/xy", "a/x/b", "b", "b/x"]
const roundings: List<Text> = ["down", "up", "half-up", "half-even"]

// Tiny prices make rounding and ties matter, and the last is the most that a file may hold.
const scales: List<Int> = [40, 1000, 500_000, 50_000_000, 100_000_000_000_000]

pub data Rule {
  rate: Int?,
  limit: Int?,  // The cap, or with no rate the flat amount.
  only: List<Text>,
  never_on: List<Text>,
  minimum: Int,
  first_day: Int,
  last_day: Int,
  payments: List<Text>,
  groups: List<Int>,
  excluded: List<Int>,
  excluded_groups: List<Int>,
  is_alone: Bool,
  priority: Int? = none,
  is_promised: Bool = false,
}

pub data Item { path: Text, price: Int, floor: Int, withheld: List<Int> = [] }
pub data World { rounding: Text, rules: List<Rule>, items: List<Item> }

fn pick<T: Copy>(edit rng: random.Rng, choices: [T]) -> T { choices[rng.below(choices.size)] }

// One time in `odds`, picks one to three of the choices, which may repeat.
fn sometimes<T: Copy>(edit rng: random.Rng, odds: Int, choices: [T]) -> List<T> {
  var picked = List<T>()
  if rng.below(odds) == 0 {
    for _ in 0..=rng.below(3) { picked.push(pick(edit rng, choices)) }
  }

  picked
}

fn ids(count: Int) -> List<Int> { List.filled_by(count, id => id) }

fn random_rule(edit rng: random.Rng, scale: Int, rule_count: Int) -> Rule {
  kind = rng.below(4)
  rate = if rng.below(2) == 0 {
    pick(edit rng, [0, 1000, 1000, 5000, 10_000])
  } else {
    rng.below(4000)
  }

  first_day = if rng.below(4) == 0 { 1 + rng.below(day_count) } else { 1 }
  skipped = rng.below(6)
  Rule {
    rate: if kind > 0 { rate } else { none },
    limit: if kind < 3 { rng.below(scale / 4) } else { none },
    only: sometimes(edit rng, 5, paths),
    never_on: sometimes(edit rng, 8, paths),
    minimum: if rng.below(5) == 0 { rng.below(scale) } else { 0 },
    first_day,
    last_day: if rng.below(4) == 0 { first_day + rng.below(2) } else { day_count },
    payments: if rng.below(9) == 0 {
      [pick(edit rng, methods)]
    } else {
      methods.filter(each => each != methods.get(skipped))
    },
    groups: sometimes(edit rng, 3, ids(group_count)),
    excluded: sometimes(edit rng, 6, ids(rule_count)),
    excluded_groups: sometimes(edit rng, 6, ids(group_count)),
    is_alone: rng.below(20) == 0,
  }
}

pub fn random_world(seed: u64) -> World {
  var rng = random.new(seed)
  rule_count = 1 + rng.below(7)
  world_of(edit rng, rule_count)
}

// Has up to 150 offers, so that a set of them takes several words. Ten to sixteen are for the
// catalog's categories, which keeps the stacks few enough to list.
pub fn large_world(seed: u64) -> World {
  var rng = random.new(seed)
  var shuffled = ids(16 + rng.below(135))
  rng.shuffle(edit shuffled)
  var world = world_of(edit rng, shuffled.size)
  for id in shuffled[10 + rng.below(7)..] { world.rules[id].only = ["elsewhere"] }

  // Without this, so many offers would nearly always make a product free.
  for edit rule in world.rules {
    rule.rate = rule.rate.map(rate => rate / 4)
    rule.limit = rule.limit.map(limit => limit / 8)
  }

  world
}

// One in four is large.
pub fn world_of_any_size(seed: u64) -> World {
  if seed % 4 == 0 { large_world(seed) } else { random_world(seed) }
}

fn world_of(edit rng: random.Rng, rule_count: Int) -> World {
  scale = pick(edit rng, scales)
  var world = World { rounding: pick(edit rng, roundings), rules: [], items: [] }
  for _ in 0..rule_count { world.rules.push(random_rule(edit rng, scale, rule_count)) }

  // A rule file can only exclude a group that has an offer in it.
  groups = world.rules.flat_map(rule => rule.groups)
  for edit rule in world.rules { rule.excluded_groups.retain(group => groups.has(group)) }

  for _ in 0..3 {
    // Some prices are at an offer's minimum, or a paisa short of it.
    edge = pick(edit rng, world.rules).minimum
    price = if edge > 0 { edge - rng.below(2) } else { rng.below(scale) }
    world.items.push(Item { path: pick(edit rng, paths), price, floor: rng.below(price + 2) })
  }

  world
}

// Promises a few offers, and gives some others a priority.
pub fn World.prioritize(edit self, seed: u64) {
  var rng = random.new(seed ^ 1)
  for edit rule in @rules {
    rule.is_promised = rng.below(7) == 0
    if not rule.is_promised and rng.below(2) == 0 {
      rule.priority = pick(edit rng, [1, 4, 5, 6, 9])
    }
  }
}

// Withholds about a third of the offers from each item, whether or not they're for it.
pub fn World.withhold_some(edit self, seed: u64) {
  var rng = random.new(~seed)
  for edit item in @items {
    item.withheld = ids(@rules.size).filter(id => rng.below(3) == 0 and not @rules[id].is_promised)
  }
}

// Returns a --withhold file that mixes offers, groups and `all`, and puts it in force.
pub fn World.opt_out(edit self, seed: u64) -> Text {
  var rng = random.new(seed ^ 2), text = "sku,offer\n"
  unpromised = ids(@rules.size).filter(id => not @rules[id].is_promised)
  groups = @rules.flat_map(rule => rule.groups)
  for index in 0..@items.size {
    item = @items[index]
    available = unpromised.filter(id => @can_apply(item, [id]))
    var lost = List<Int>()
    for id in unpromised.filter(_ => rng.below(8) == 0) {
      text.add("p{index},O{id}\n")
      lost.push(id)
    }

    for group in groups.filter(_ => rng.below(groups.size + 1) == 0) {
      text.add("p{index},G{group}\n")
      lost.append(available.filter(id => @rules[id].groups.has(group)))
    }

    if rng.below(5) == 0 {
      text.add("p{index},All\n")
      lost.append(available)
    }

    @items[index].withheld = ids(@rules.size).filter(id => lost.has(id) or item.withheld.has(id))
  }

  text
}

fn written(paise: Int) -> Text { "{paise / 100}.{(paise % 100).zero_pad(2)}" }

fn list_line(keyword: Str, names: [Text]) -> Text {
  if names.is_empty() { "" } else { "{keyword} {names.join(", ")}\n" }
}

// Some lines that have a default are left out, and `excludes` names things in another case.
pub fn World.rule_file(self) -> Text {
  var text = "sale 2027-10-02 to 2027-10-04\naccepts upi, card, cash\nrounding {@rounding}\n"
  for id, rule in @rules {
    text.add("offer o{id}\ndiscount ")
    if rule.rate is some(rate) { text.add("{written(rate)}%") }
    if rule.rate is not none and rule.limit is not none { text.add(" up to ") }
    if rule.limit is some(limit) { text.add(written(limit)) }
    text.add("\n")

    is_full = id % 2 == 0
    if is_full or rule.minimum > 0 { text.add("minimum {written(rule.minimum)}\n") }
    if is_full or rule.payments != methods { text.add("payments {rule.payments.join(",")}\n") }
    if is_full or rule.first_day > 1 or rule.last_day < day_count {
      text.add("dates 2027-10-0{rule.first_day} to 2027-10-0{rule.last_day}\n")
    }

    if rule.priority is some(priority) { text.add("priority {priority}\n") }
    if rule.is_promised { text.add("priority promised\n") }
    text.add(list_line("categories", rule.only))
    text.add(list_line("except", rule.never_on))
    text.add(list_line("group", rule.groups.map(group => "g{group}")))

    var excluded = rule.excluded.map(other => "O{other}")
    if rule.is_alone { excluded.push("all") }
    text.add(list_line("excludes", excluded + rule.excluded_groups.map(group => "G{group}")))
  }

  text
}

pub fn World.catalog_file(self) -> Text { "sku,category,price,floor\n{@catalog_rows()}" }

pub fn World.catalog_rows(self) -> Text {
  var text = ""
  for index, item in @items {
    text.add("p{index},{item.path},{written(item.price)},{written(item.floor)}\n")
  }

  text
}

fn is_inside(path: Str, outer: Str) -> Bool { "{path}/".starts_with("{outer}/") }

// Whether checkout would accept all of these offers on this purchase.
pub fn World.accepts(self, item: Item, day: Int, payment: Str, stack: [Int]) -> Bool {
  if not (2 <= day <= 4) { return false }
  for at, id in stack {
    rule = @rules[id]
    if item.withheld.has(id) { return false }
    if item.price < rule.minimum or not rule.payments.has(payment) { return false }
    if day < rule.first_day or day > rule.last_day { return false }
    if rule.only.size > 0 and not rule.only.any(path => is_inside(item.path, path)) { return false }
    if rule.never_on.any(path => is_inside(item.path, path)) { return false }
    for other_at, other in stack {
      if other_at == at { continue }
      if other == id or rule.is_alone or rule.excluded.has(other) { return false }
      for group in @rules[other].groups {
        if rule.groups.has(group) or rule.excluded_groups.has(group) { return false }
      }
    }
  }

  true
}

// Returns every set of offers that can apply to this item together, the empty one included.
pub fn World.stacks(self, item: Item) -> List<List<Int>> {
  var stacks: List<List<Int>> = [[]]
  for id in ids(@rules.size).filter(id => @can_apply(item, [id])) {
    stacks.append(stacks.map(stack => stack + [id]).filter(stack => @can_apply(item, stack)))
  }

  stacks
}

fn World.can_apply(self, item: Item, stack: [Int]) -> Bool {
  [2, 3, 4].any(day => methods.any(method => @accepts(item, day, method, stack)))
}

pub fn World.price_after(self, list_price: Int, order: [Int]) -> Int {
  var price = list_price
  for id in order {
    var off = price
    if @rules[id].rate is some(rate) {
      mode: Round = match @rounding {
        "down" => :down
        "up" => :up
        "half-up" => :half_up
        else => :half_even
      }

      off = price.mul_div(rate, 10_000, mode) else panic("it's a share of the price")
    }

    if @rules[id].limit is some(limit) and limit < off { off = limit }
    price -= off
  }

  price
}

// Tries every order.
pub fn World.lowest_price(self, price: Int, stack: [Int]) -> Int {
  var lowest = price
  for id in stack {
    lowest = min(lowest, @lowest_price(@price_after(price, [id]), stack.filter(each => each != id)))
  }

  lowest
}

// Returns each stack's lowest price, with no shortcut.
pub fn World.lowest_by_every_order(self, item: Item) -> Map<List<Int>, Int> {
  Map.of(@stacks(item), stack => (stack, @lowest_price(item.price, stack)))
}

// Returns each stack's lowest price, where there are too many orders to try. A lower price never
// ends up as the higher one, so it tries each offer last, after the cheapest order of the others.
pub fn World.lowest_prices(self, item: Item) -> Map<List<Int>, Int> {
  var lowest = Map<List<Int>, Int>()
  for stack in @stacks(item) {
    prices = stack.map(id => @price_after(lowest[stack.filter(each => each != id)], [id]))
    lowest[stack] = prices.min() else item.price
  }

  lowest
}

// Given each stack's lowest price, returns the stacks that break the floor and have no smaller part
// that does.
pub fn dangerous_stacks(lowest: Map<List<Int>, Int>, floor: Int) -> List<List<Int>> {
  var dangerous = List<List<Int>>()
  for stack in lowest.keys().sorted_by(stack => stack.size) {
    if lowest[stack] < floor and not dangerous.any(part => is_part_of(part, stack)) {
      dangerous.push(stack)
    }
  }

  dangerous.sorted()
}

// Returns the stacks that are part of no larger one.
pub fn largest_groups(stacks: [List<Int>]) -> List<List<Int>> {
  var largest = List<List<Int>>()
  for stack in stacks.sorted_by(stack => -stack.size) {
    if not largest.any(group => is_part_of(stack, group)) { largest.push(stack) }
  }

  largest.sorted()
}

fn is_part_of(part: [Int], whole: [Int]) -> Bool { part.all(id => whole.has(id)) }

// Returns the offers that a plan withholds for the floor, given the item's `lowest_prices`.
pub fn World.plan(self, item: Item, lowest: Map<List<Int>, Int>) -> List<Int> {
  var kept = ids(@rules.size).filter(id => @rules[id].is_promised), withheld = List<Int>()
  var waiting = ids(@rules.size).filter(id => lowest.has([id]) and not kept.has(id))
  while waiting.first() is some(first) {
    var next = first
    for id in waiting {
      (ours, theirs) = (@rules[id].priority else 5, @rules[next].priority else 5)
      if ours > theirs or (ours == theirs and lowest[[id]] > lowest[[next]]) { next = id }
    }

    waiting.retain(id => id != next)
    if can_break(item, lowest, kept + [next]) { withheld.push(next) } else { kept.push(next) }
  }

  withheld.sorted()
}

// Whether some of these offers can take the item below its floor.
pub fn can_break(item: Item, lowest: Map<List<Int>, Int>, offers: [Int]) -> Bool {
  lowest.any((stack, price) => price < item.floor and is_part_of(stack, offers))
}

test "the model's shortcuts agree with trying every set and every order" (seed: u64) {
  world = random_world(seed)
  item = world.items[0]
  var subsets: List<List<Int>> = [[]]
  for id in 0..world.rules.size { subsets.append(subsets.map(subset => subset + [id])) }

  stacks = subsets.filter(subset => world.can_apply(item, subset))
  expect world.lowest_prices(item)
    == Map.of(stacks, stack => (stack, world.lowest_price(item.price, stack)))
}
