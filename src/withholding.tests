import ./fixtures
import ./model

fn stock_with(text: Str, offers: [Str] = ["5", "5; group deals", "5; priority promised"]) -> Stock {
  products = fixtures.products_of("sku,category,price,floor\nP,toys,9,0\n\"Q,1\",toys,9,0")
  apply([Source { name: "w.csv", text }], fixtures.offers(offers), products)
}

fn withheld_by(text: Str) -> List<List<OfferId>> {
  stock_with(text).products.map(product => product.withheld.list())
}

fn mistake_in(text: Str) -> Text {
  _ = stock_with(text) catch e { return e.message }
  "no mistake"
}

test "a spreadsheet's export is read, and a repeated row counts once" {
  text = "\u{feff}Offer,note, SKU ,note\r\nO1\u{200b},a, P ,b\r\n\r\no0,,\"Q,1\",\r\no1,,P,\r\n"
  expect withheld_by(text) == [[1], [0]]
}

test "a header alone withholds nothing" {
  expect withheld_by("sku,offer") == [[], []] and stock_with("sku,offer").unknown_skus == []
}

test "each unknown sku is noted once, in the file's order, and its rows are dropped" {
  text = "sku,offer\nZ,o0\np,o0\nP,o1\nZ,o1"
  expect stock_with(text).unknown_skus.map(each => each.sku) == ["Z", "p"]
  expect withheld_by(text) == [[1], []]
}

test "an unknown or promised offer is refused, even for an unknown sku" {
  start = "sku,offer\nP,o0\n{each("P", "GONE")},"
  expect mistake_in(start + "o3") == "w.csv:3: there's no offer called o3"
  expect mistake_in(start + "deal") == "w.csv:3: there's no offer called deal"
  expect mistake_in(start + "O2") == "w.csv:3: O2 is promised, so it can't be withheld"
}

test "a file that isn't a list of skus and offers is refused" {
  expect mistake_in(each("", "\n", "P,o0")) == "w.csv: there's no sku column"
  expect mistake_in(each("sku,name", "sku,name\nP,o0")) == "w.csv: there's no offer column"
  expect mistake_in("sku,offer,Offer") == "w.csv:1: two columns have the same name"
  expect mistake_in("sku,offer\n ,o0") == "w.csv:2: the sku is blank"
  expect mistake_in("sku,offer\nP,") == "w.csv:2: the offer is blank"
  expect mistake_in("sku,offer\n{each("P", "Q,1,o0", "\"P,o0")}").starts_with("w.csv:2: ")
}

test "a mistake in the first row comes before a missing column, but not one in a later row" {
  expect mistake_in("sku,name\n ,o0") == "w.csv:2: the sku is blank"
  expect mistake_in("sku,name\n{each("P", "\"P,o0")}").starts_with("w.csv:2: ")
  expect mistake_in("offer\no3") == "w.csv: there's no sku column"
  expect mistake_in("sku,name\nP,o0\n ,o0") == "w.csv: there's no offer column"
}

// Returns what P loses by these rows, and checks that the other product loses nothing.
fn lost_by(rows: Str, offers: [Str]) -> List<OfferId> {
  stock = stock_with("sku,offer\n{rows}", offers)
  expect stock.products[1].withheld.is_empty() and stock.unknown_skus == []
  stock.products[0].withheld.list()
}

test "a group's row withholds its offers, and not those that only exclude it" {
  offers: List<Str> = ["5; group app, big deals", "5; excludes big deals", "5; group Big Deals"]
  expect lost_by("P,{each("big deals", "BIG\u{a0} Deals\u{200b}")}", offers) == [0, 2]
  expect lost_by("P,app", offers) == [0]
}

test "a group's row leaves out an offer that the product can't have, unless a row names it" {
  limit = each("categories books", "except toys", "minimum 9.01", "dates 2027-10-21")
  offers: List<Str> = ["5; group g; minimum 9; dates 2027-10-20", "5; group g; {limit}"]
  expect lost_by("P,g", offers) == [0]
  expect lost_by(each("P,g\nP,o1", "P,o1\nP,g"), offers) == [0, 1]
}

test "a group's row leaves a promised offer alone, even if it then withholds nothing" {
  offers: List<Str> = ["5; group g, banks; priority promised", "5; group g"]
  expect lost_by("P,g", offers) == [1] and lost_by("P,banks", offers) == []
}

test "all withholds each offer that the product could have and that isn't promised" {
  offers: List<Str> = ["5", "5; categories books", "5; priority promised", "5; group g"]
  expect lost_by("P,{each("all", "ALL", " A\u{200b}ll")}", offers) == [0, 3]
  expect lost_by("P,all", []) == []
}

test "each product loses just the offers that the model's does" (seed: u64) {
  var world = model.world_of_any_size(seed)
  world.prioritize(seed)
  (stacking, products) = fixtures.load(world)
  file = Source { name: "w.csv", text: world.opt_out(seed) }
  stock = apply([file], stacking, products)
  expect stock.products.map(product => product.withheld.list().map(id => Int(id)))
    == world.items.map(item => item.withheld)
}
