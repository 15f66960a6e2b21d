import csv
import random
import ./fixtures
import ./planning
import ./source { Source }
import ./withholding

test "a cell is quoted only if it has to be" {
  plain = each("a b", "=1+1", "007", "#1", "it's", "\u{feff}a", "a\tb", "")
  expect cell(plain) == plain
  expect [`a,b`, `5"`, "a\nb", "a\rb"].map(name => cell(name))
    == [`"a,b"`, `"5"""`, "\"a\nb\"", "\"a\rb\""]
}

// Has `mark` somewhere inside, so that it's neither blank nor the same as another name.
fn odd_name(edit rng: random.Rng, pieces: [Text], mark: Str) -> Text {
  var parts: List<Text> = [mark]
  for _ in 0..rng.below(5) { parts.push(pieces[rng.below(pieces.size)]) }
  rng.shuffle(edit parts)
  `"` + parts.join("").replace(`"`, `""`) + `"`
}

test "a plan reads back exactly, whatever the names" (seed: u64) {
  in_rules: List<Text> = [
    ",",
    `"`,
    " ",
    "\t",
    "#",
    "=",
    "'",
    "\\",
    "É",
    "\u{0}",
    "\u{1b}",
    "\u{a0}",
    "\u{200b}",
    "\u{feff}",
  ]
  in_skus = in_rules + ["\n", "\r", "\r\n", "\n\n", "\u{2028}"]

  var rng = random.new(seed), rules: Text = fixtures.settings, rows = "sku,category,price,floor\n"
  for n in 0..4 {
    rules.add("offer {odd_name(edit rng, in_rules, "{n}")}\ndiscount 10\n")
    rules.add("team {odd_name(edit rng, in_rules, "T")}\n")
    rows.add("{odd_name(edit rng, in_skus, "{n}")},toys,100,{100 - 10 * n}\n")
  }

  stacking = fixtures.stacking_of(rules)
  products = fixtures.products_of(rows)
  plans = planning.plan_all(stacking, products, 1000)
  text = of_plans(plans, stacking.sale)
  stock = withholding.apply([Source { name: "w", text }], stacking, products)
  expect stock == withholding.Stock { products: plans.map(plan => plan.product) }

  // The nth product has room for n offers.
  var expected: List<List<Text>> = [["sku", "offer", "team", "reason"]]
  for n, product in products {
    for offer in stacking.sale.offers[n..] {
      expected.push([product.sku, offer.name, offer.team else "", "floor"])
    }
  }

  expect csv.rows(text, ',') == expected
}
