// A slow model of the spec, which tries every purchase and every order on a small random sale.
// It calls nothing of the program's, and reaches it only through the files that it writes.
import random

const day_count = 5  // The sale leaves out the first and the last of them.
const methods: List<Text> = ["upi", "card", "cash"]
const paths: List<Text> = ["a", "a/x", "a/xy", "b"]
const roundings: List<Text> = ["down", "up", "half-up", "half-even"]

pub data Rule {
  rate: Int?,
  limit: Int?,  // The cap, or with no rate the flat amount.
  only: Text?,
  never_on: Text?,
  minimum: Int,
  first_day: Int,
  last_day: Int,
  payments: List<Text>,
  group: Int?,
  excluded: Int?,
  is_alone: Bool,
}

pub data Item { path: Text, price: Int, floor: Int }
pub data World { rounding: Text, rules: List<Rule>, items: List<Item> }

fn pick<T: Copy>(edit rng: random.Rng, choices: [T]) -> T { choices[rng.below(choices.size)] }

fn random_rule(edit rng: random.Rng, scale: Int, rule_count: Int) -> Rule {
  kind = rng.below(4)
  rate = if rng.below(2) == 0 {
    pick(edit rng, [0, 1000, 1000, 5000, 10_000])
  } else {
    rng.below(4000)
  }

  first_day = if rng.below(4) == 0 { 1 + rng.below(day_count) } else { 1 }
  skipped = rng.below(6)
  Rule {
    rate: if kind > 0 { rate } else { none },
    limit: if kind < 3 { rng.below(scale / 4) } else { none },
    only: if rng.below(5) == 0 { pick(edit rng, paths) } else { none },
    never_on: if rng.below(8) == 0 { pick(edit rng, paths) } else { none },
    minimum: if rng.below(5) == 0 { rng.below(scale) } else { 0 },
    first_day,
    last_day: if rng.below(4) == 0 { first_day + rng.below(2) } else { day_count },
    payments: if rng.below(9) == 0 {
      [pick(edit rng, methods)]
    } else {
      methods.filter(each => each != methods.get(skipped))
    },
    group: if rng.below(3) == 0 { rng.below(2) } else { none },
    excluded: if rng.below(5) == 0 { rng.below(rule_count) } else { none },
    is_alone: rng.below(20) == 0,
  }
}

// Tiny prices make rounding and ties matter.
pub fn random_world(seed: u64) -> World {
  var rng = random.new(seed)
  scale = pick(edit rng, [40, 1000, 500_000])
  rule_count = 1 + rng.below(7)
  var world = World { rounding: pick(edit rng, roundings), rules: [], items: [] }
  for _ in 0..rule_count { world.rules.push(random_rule(edit rng, scale, rule_count)) }
  for _ in 0..3 {
    price = rng.below(scale)
    world.items.push(Item { path: pick(edit rng, paths), price, floor: rng.below(price + 2) })
  }

  world
}

fn written(paise: Int) -> Text { "{paise / 100}.{(paise % 100).zero_pad(2)}" }

pub fn World.rule_file(self) -> Text {
  var text = "sale 2027-10-02 to 2027-10-04\naccepts upi, card, cash\nrounding {@rounding}\n"
  for id, rule in @rules {
    text.add("offer o{id}\ndiscount ")
    if rule.rate is some(rate) { text.add("{written(rate)}%") }
    if rule.rate is not none and rule.limit is not none { text.add(" up to ") }
    if rule.limit is some(limit) { text.add(written(limit)) }
    text.add("\nminimum {written(rule.minimum)}\npayments {rule.payments.join(",")}\n")
    text.add("dates 2027-10-0{rule.first_day} to 2027-10-0{rule.last_day}\n")
    if rule.only is some(path) { text.add("categories {path}\n") }
    if rule.never_on is some(path) { text.add("except {path}\n") }
    if rule.group is some(group) { text.add("group g{group}\n") }
    if rule.is_alone {
      text.add("excludes all\n")
    } else if rule.excluded is some(other) {
      text.add("excludes o{other}\n")
    }
  }

  text
}

pub fn World.catalog_file(self) -> Text {
  var text = "sku,category,price,floor\n"
  for index, item in @items {
    text.add("p{index},{item.path},{written(item.price)},{written(item.floor)}\n")
  }

  text
}

fn is_inside(path: Str, outer: Str) -> Bool { "{path}/".starts_with("{outer}/") }

// Whether checkout would accept all of these offers on this purchase.
pub fn World.accepts(self, item: Item, day: Int, payment: Str, stack: [Int]) -> Bool {
  if not (2 <= day <= 4) { return false }
  for at, id in stack {
    rule = @rules[id]
    if item.price < rule.minimum or not rule.payments.has(payment) { return false }
    if day < rule.first_day or day > rule.last_day { return false }
    if rule.only is some(path) and not is_inside(item.path, path) { return false }
    if rule.never_on is some(path) and is_inside(item.path, path) { return false }
    for other_at, other in stack {
      if other_at == at { continue }
      if other == id or rule.is_alone or rule.excluded == other { return false }
      if rule.group is not none and rule.group == @rules[other].group { return false }
    }
  }

  true
}

// Returns every set of offers that can apply to this item together, the empty one included.
pub fn World.stacks(self, item: Item) -> List<List<Int>> {
  var subsets: List<List<Int>> = [[]]
  for id in 0..@rules.size { subsets.append(subsets.map(subset => subset + [id])) }

  subsets.filter(
    stack => [2, 3, 4].any(day => methods.any(method => @accepts(item, day, method, stack)))
  )
}

pub fn World.price_after(self, list_price: Int, order: [Int]) -> Int {
  var price = list_price
  for id in order {
    var off = price
    if @rules[id].rate is some(rate) {
      mode: Round = match @rounding {
        "down" => :down
        "up" => :up
        "half-up" => :half_up
        else => :half_even
      }

      off = price.mul_div(rate, 10_000, mode) else panic("it's a share of the price")
    }

    if @rules[id].limit is some(limit) and limit < off { off = limit }
    price -= off
  }

  price
}

// Tries every order.
pub fn World.lowest_price(self, price: Int, stack: [Int]) -> Int {
  var lowest = price
  for id in stack {
    lowest = min(lowest, @lowest_price(@price_after(price, [id]), stack.filter(each => each != id)))
  }

  lowest
}
