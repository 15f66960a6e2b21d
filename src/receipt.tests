import bitset { BitSet }
import time { Date }
import ./category { Category }
import ./sale { Days }

fn day(n: Int) -> Date { Date.of(2027, 10, n) else panic("October has that day") }
fn days(first: Int, last: Int) -> Days { Days { first: day(first), last: day(last) } }
fn named(path: Str) -> Category { category.parse(path) else panic("it's well formed") }

fn phone() -> Product {
  Product { sku: "P", category: named("tech/phones"), price: 99_999, floor: 0 }
}

fn plain(name: Str) -> Offer {
  Offer { name, label: name, discount: :flat(100), days: days(1, 31), payments: ["upi", "card"] }
}

fn sale_of(offers: List<Offer>) -> Sale {
  Sale { rounding: :half_up, days: days(10, 20), payments: ["upi", "card"], offers }
}

// Whether a purchase by card on the 15th can have this offer after a plain one, a.
fn is_accepted(offer: Offer) -> Bool {
  purchase = Purchase { product: phone(), date: day(15), payment: "card" }
  ring_up(sale_of([plain("a"), offer]), purchase, [0, 1]) is not none
}

test "each condition is met right up to its edge" {
  b = plain("b")
  expect is_accepted(Offer { ..b, minimum: 99_999 })
  expect is_accepted(Offer { ..b, days: days(15, 15), payments: ["card"] })
  expect is_accepted(Offer { ..b, categories: [named("toys"), named("tech")] })
  expect is_accepted(Offer { ..b, exceptions: [named("tech/phones/used")], excludes: ["c"] })
}

test "one unmet condition refuses the purchase" {
  b = plain("b")
  expect not is_accepted(Offer { ..b, minimum: 100_000 })
  expect not is_accepted(Offer { ..b, days: each(days(1, 14), days(16, 31)) })
  expect not is_accepted(Offer { ..b, payments: ["upi"] })
  expect not is_accepted(Offer { ..b, categories: [named("tech/tvs")] })
  expect not is_accepted(Offer { ..b, categories: [named("tech")], exceptions: [named("tech")] })
}

test "exclusive offers are refused in either order, and so is a repeat" {
  b = plain("b")
  sale =
    sale_of([plain("a"), each(Offer { ..b, excludes: ["a"] }, Offer { ..b, stands_alone: true })])
  purchase = Purchase { product: phone(), date: day(15), payment: "card" }
  expect ring_up(sale, purchase, [1]) is not none
  expect ring_up(sale, purchase, each([0, 1], [1, 0], [0, 0])) is none
}

test "a withheld offer is refused, and the others aren't" {
  sale = sale_of([plain("a"), plain("b")])
  product = Product { ..phone(), withheld: BitSet.of([0]) }
  purchase = Purchase { product, date: day(15), payment: "card" }
  expect ring_up(sale, purchase, [1]) is not none
  expect ring_up(sale, purchase, each([0], [1, 0])) is none
}

test "an example is the earliest purchase that suits every offer" {
  tenth = Offer { ..plain("a"), discount: :percent(1000, none), days: days(12, 31) }
  sale = sale_of([tenth, Offer { ..plain("b"), payments: ["card"] }])
  receipt = example(sale, phone(), [1, 0])
  expect (receipt.purchase.date, receipt.purchase.payment) == (day(12), "card")
  expect receipt.lines.map(line => line.amount_off) == [100, 9990]
  expect receipt.total == 89_909
}

test "there's no purchase outside the sale" {
  sale = sale_of([Offer { ..plain("a"), days: each(days(1, 9), days(21, 31)) }])
  expect sale.earliest_purchase(phone(), [0]) is none
  expect ring_up(sale, Purchase { product: phone(), date: day(9), payment: "upi" }, []) is none
}
