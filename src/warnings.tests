import random
import ./fixtures { offers, product }

test "rules with no effect are pointed out" {
  stacking = offers([
    "5; categories toys; dates 2027-10-01 to 2027-10-10",
    "5; categories toys, tosy; except toys/kites",
    "5; dates 2026-10-12",
    "5; minimum 101",
  ])

  expect find(stacking, [product("100", "0")]) == [
    "o1 names tosy, which has no products",
    "o1 names toys/kites, which has no products",
    "o2 wasn't checked, since its dates are outside the sale",
    "o3 applies to no product",
  ]
}

fn draw_paths(edit rng: random.Rng, count: Size) -> List<Text> {
  levels = ["a", "b", "c", "d", "a1", "a10", "b1", "ab"]
  List.filled_by(count, _ => {
    depth = [1, 2, 2, 2, 3, 3, 3, 3, 3, 4][rng.below(10)]
    List.filled_by(depth, _ => levels[rng.below(levels.size)]).join("/")
  })
}

fn is_inside(path: Str, outer: Str) -> Bool { "{path}/".starts_with("{outer}/") }

test "lists of any length cover what's inside their categories, and warn of the rest" (seed: u64) {
  var rng = random.new(seed)
  only = draw_paths(edit rng, 1 + rng.below(40))
  never_on = draw_paths(edit rng, 1 + rng.below(20))
  paths = draw_paths(edit rng, 1 + rng.below(60))
  stacking = offers(["5; categories {only.join(",")}; except {never_on.join(",")}"])
  sale = stacking.sale
  rows = List.filled_by(paths.size, at => "P{at},{paths[at]},9,0\n")
  products = fixtures.products_of("sku,category,price,floor\n{rows.join("")}")

  covered = paths.map(path => {
    only.any(outer => is_inside(path, outer)) and not never_on.any(outer => is_inside(path, outer))
  })

  expect products.map(each => sale.offers[0].covers(each)) == covered
  expect products.map(each => stacking.offers_for(each).has(0)) == covered

  unused = (only + never_on).filter(outer => not paths.any(path => is_inside(path, outer)))
  var expected = unused.map(path => "o0 names {path}, which has no products")
  if not covered.has(true) { expected.push("o0 applies to no product") }
  expect find(stacking, products) == expected
}
