import random
import ./fixtures
import ./model

const settings = "sale 2027-10-10 to 2027-10-20\naccepts UPI, card\nrounding up\n"

// The settings come last, since the order of the files doesn't matter.
fn parse_offers(text: Str) -> Sale {
  parse([Source { name: "team", text }, Source { name: "sale", text: settings }])
}

fn mistake_in(text: Str) -> Text {
  _ = parse_offers(text) catch e { return e.message }
  "no mistake"
}

test "an offer with every clause" {
  text = """
    offer Diwali 10
      team Phones
      discount 10% up to ₹1,500
      categories tech, toys
      except tech/apple
      minimum 4,999
      dates 2027-10-12
      payments Card
    """

  offer = parse_offers(text).offers[0]
  expect (offer.name, offer.minimum, offer.discount.describe())
    == ("Diwali 10", 499_900, "10% off up to ₹1,500.00")
  expect offer.team == "Phones" and offer.payments == ["card"]
  expect (offer.categories + offer.exceptions).map(each => each.describe())
    == ["tech", "toys", "tech/apple"]
  expect "{offer.days.first} {offer.days.last}" == "2027-10-12 2027-10-12"
}

test "an offer with no conditions lasts the whole sale, with any payment" {
  parsed = parse_offers("offer A\ndiscount 5")
  expect parsed.rounding == :up
  expect parsed.offers[0].days == parsed.days and parsed.offers[0].payments == ["upi", "card"]
}

fn priority_of(line: Str) -> sale.Priority {
  parse_offers("offer A\ndiscount 5\n{line}").offers[0].priority
}

test "a priority is from 1 to 9 or promised, and is 5 if it's left out" {
  for rank in 1..=9 { expect priority_of("priority {rank}") == :ranked(rank) }
  expect priority_of("priority {each("promised", "Promised")}") == :promised
  expect priority_of("") == :ranked(5)
}

test "any other priority is refused, and so is a second one" {
  a = "offer A\ndiscount 5\n"
  value = each("0", "10", "-1", "+5", "5.0", "1, 2", "high", "promise", "99999999999999999999")
  expect mistake_in(a + "priority {value}")
    == "team:3: the priority must be a whole number from 1 to 9, or promised"
  expect mistake_in(a + "priority 1\npriority 1") == "team:4: priority is already given at team:3"
}

fn are_exclusive(in_a: Str, in_b: Str) -> Bool {
  offers = parse_offers("offer A\ndiscount 5\n{in_a}\noffer B\ndiscount 5\n{in_b}").offers
  sale.are_exclusive(offers[0], offers[1])
}

test "the ways to exclude an offer" {
  expect are_exclusive("excludes b", "") and are_exclusive("", "excludes A")
  expect are_exclusive("group Bank", "group coupon, bank")
  expect are_exclusive("excludes bank", "group bank")
  expect are_exclusive("", "excludes all")
  expect not are_exclusive("", "") and not are_exclusive("group bank", "group coupon")
}

test "a mistake is reported with its file and line" {
  a = "offer A\ndiscount 5\n"
  expect mistake_in("offer A") == "team:1: this offer has no discount"
  expect mistake_in(a + "offer a") == "team:3: there's already an offer a at team:1"
  expect mistake_in(a + "discount 6") == "team:3: discount is already given at team:2"
  expect mistake_in(a + "excludes Z") == "team:3: there's no offer or group called z"
  expect mistake_in(a + "payments crad") == "team:3: the sale accepts upi, card, but not crad"
  expect mistake_in(a + "group a") == "team:3: a is an offer, so it can't be a group too"
  expect mistake_in(a + "group All") == "team:3: a group can't be called all"
  expect mistake_in("offer ALL") == "team:1: an offer can't be called all"
  expect mistake_in(a + "rounding up").ends_with("excludes or offer, but found rounding")
  expect mistake_in("discount 5")
    == "team:1: expected sale, accepts, rounding or offer, but found discount"
  expect mistake_in("rounding down") == "sale:3: rounding is already given at team:1"
}

test "the rounding has to be declared" {
  expect parse([Source { name: "sale", text: settings.replace("rounding up", "") }]) fails Mistake {
    message: `one rule file must have a line such as "rounding half-up" before its offers`,
  }
}

// Unicode's other line breaks. Editors differ on which of them they show as one.
const odd_breaks: List<Text> = ["\r", "\u{b}", "\u{c}", "\u{85}", "\u{2028}", "\u{2029}"]

test "however its lines end, a file gives the same sale or is refused" (seed: u64) {
  var rng = random.new(seed)
  plain = model.random_world(seed).rule_file()
  lines = plain.lines().map(line => if rng.below(2) == 0 { "{line} # Agreed." } else { "{line}" })
  expected = parse([Source { name: "r", text: plain }])
  for ending in odd_breaks + [""] {
    expect parse([Source { name: "r", text: lines.join("{ending}\n") }]) == expected
  }

  at = 1 + rng.below(lines.size - 1)
  for ending in odd_breaks {
    text = lines[..at].join("\n") + ending + lines[at..].join("\n")
    expect parse([Source { name: "r", text }]) fails Mistake { .. }
  }
}

test "no rule of any kind is cut short by a # that touches a word" (seed: u64) {
  var rng = random.new(seed)
  lines = model.random_world(seed).rule_file().lines().map(line => "{line}")
  for index, line in lines {
    at = 1 + rng.below(line.size)
    var changed = copy lines
    changed[index].insert(at, "#")
    _ = parse([Source { name: "r", text: changed.join("\n") }]) catch e {
      expect e.message.starts_with("r:{index + 1}: put a name that has a # in quotes")
      continue
    }

    panic("this line was accepted: {changed[index]}")
  }
}

// Writes each _ as a run of characters that looks like a space, and a different one each time.
fn disguise(edit rng: random.Rng, text: Str) -> Text {
  spaces = " \t\u{a0}\u{2009}\u{202f}\u{3000}".char_list()
  unseen = spaces + "\u{ad}\u{200b}\u{200c}\u{200d}\u{200e}\u{2060}\u{feff}".char_list()
  var written = ""
  for char in text.chars {
    if char == '_' {
      for _ in 0..rng.below(3) { written.push_char(unseen[rng.below(unseen.size)]) }
      written.push_char(spaces[rng.below(spaces.size)])
    } else {
      written.push_char(char)
    }
  }

  written
}

test "names that look alike are the same name, wherever they're written" (seed: u64) {
  rules = """
    sale 2027-10-10
    accepts gift_card, upi
    rounding up
    offer big_deal
      discount 5
      categories soft_toys/teddy_bears
      payments gift_card
      group bank_offers
    offer B
      discount 5
      except soft_toys
      group bank_offers
    offer C
      discount 5
      categories softtoys
      excludes big_deal
    """

  var rng = random.new(seed)
  [a, b, c] = parse([Source { name: "r", text: disguise(edit rng, rules) }]).offers
    else panic("there are three offers")
  row = disguise(edit rng, "P,_soft_toys_/teddy_bears_,9,9")
  bear = fixtures.products_of("sku,category,price,floor\n{row}")[0]

  expect a.covers(bear) and not b.covers(bear) and not c.covers(bear)
  expect a.payments == ["gift card"]
  expect sale.are_exclusive(a, b) and sale.are_exclusive(a, c) and not sale.are_exclusive(b, c)
}

// Writes a name in some case, with invisible characters, and perhaps in quotes.
fn respell(edit rng: random.Rng, name: Str) -> Text {
  var written = ""
  for char in name.chars {
    written.add(if rng.below(2) == 0 { "{char}" } else { "{char}".upper_ascii() })
    if rng.below(4) == 0 { written.add("\u{200b}") }
  }

  disguise(edit rng, if rng.below(2) == 0 { "_{written}_" } else { "\"_{written}\"" })
}

test "however it's written, a group's name is refused or keeps its offers apart" (seed: u64) {
  var rng = random.new(seed)
  refused = ["all", "none", "-"]
  for name in refused[..] + ["n/a", "no", "nil", "nones", "none-stacking", "--", "–", "0"] {
    var groups = ["bank", "coupon"][..rng.below(3)].map(other => "{other}")
    groups.insert(rng.below(groups.size + 1), respell(edit rng, name))
    (in_a, in_b) = ("group {groups.join(",")}", "group {respell(edit rng, name)}")
    if refused.has(name) {
      expect mistake_in("offer A\ndiscount 5\n{in_a}") == "team:3: a group can't be called {name}"
    } else {
      expect are_exclusive(in_a, in_b)
    }
  }
}

test "an offer may be called none" {
  [a, b] = parse_offers("offer None\ndiscount 5\noffer B\ndiscount 5\nexcludes none").offers
    else panic("there are two offers")
  expect sale.are_exclusive(a, b)
}
