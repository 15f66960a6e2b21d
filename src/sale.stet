// A sale and its offers: which purchases qualify for each, and which exclude one another.
import time { Date }
import ./catalog { Product }
import ./category { Category }
import ./checkout
import ./discount { Discount, Rounding }
import ./money { Paise }

// Both ends are included.
pub data Days { first: Date, last: Date }

// A plan keeps the offers of the highest rank first, and never withholds a promised one.
pub type Priority = ranked(Rank) | promised
pub type Rank = Int where 1 <= it <= 9

pub data Offer {
  name: Text,
  label: Text,  // Its name, in the form in which names are compared.
  team: Text? = none,
  discount: Discount,
  categories: List<Category> = [],  // If it names none, it covers them all.
  exceptions: List<Category> = [],
  minimum: Paise = 0,
  days: Days,
  payments: List<Text>,
  groups: List<Text> = [],    // The labels of the groups that it's in.
  excludes: List<Text> = [],  // The labels of offers and groups, which include its own groups.
  stands_alone: Bool = false,
  priority: Priority = :ranked(5),
}

pub data Sale {
  rounding: Rounding,
  days: Days,
  payments: List<Text>,
  offers: List<Offer>,
  empty_files: List<Text> = [],  // The names of the rule files that had no rules.
}

// A position in a sale's offers.
pub type OfferId = Size

// One unit of one product.
pub data Purchase { product: Product, date: Date, payment: Text }

pub fn Days.has(self, date: Date) -> Bool { @first <= date <= @last }

pub fn Days.overlaps(self, other: Days) -> Bool { @first <= other.last and other.first <= @last }

// This reads the offer's whole lists, so to go through a catalog, use a Coverage.
pub fn Offer.covers(self, product: Product) -> Bool {
  claim result == checkout.is_for(self, product)

  product.price >= @minimum
    and (@categories.is_empty() or @categories.any(each => each.covers(product.category)))
    and not @exceptions.any(each => each.covers(product.category))
}

pub fn Purchase.qualifies_for(self, offer: Offer) -> Bool {
  claim result == checkout.qualifies(self, offer)

  offer.covers(@product) and offer.days.has(@date) and offer.payments.has(@payment)
}

pub fn Sale.allows(self, purchase: Purchase) -> Bool {
  claim result == checkout.is_in_sale(purchase, self)

  @days.has(purchase.date) and @payments.has(purchase.payment)
}

fn Offer.refuses(self, other: Offer) -> Bool {
  @stands_alone or @excludes.any(label => label == other.label or other.groups.has(label))
}

// Teams write their offers independently, so it's enough that one of the two says so.
pub fn are_exclusive(a: Offer, b: Offer) -> Bool {
  claim result == (checkout.excludes(a, b) or checkout.excludes(b, a))

  a.refuses(b) or b.refuses(a)
}

// Returns the earliest purchase that meets the dates and payment methods of all these offers.
pub fn Sale.earliest_purchase(self, product: Product, stack: [OfferId]) -> Purchase? {
  var date = @days.first
  for id in stack {
    if @offers[id].days.first > date { date = @offers[id].days.first }
  }

  if not @days.has(date) or not stack.all(id => @offers[id].days.has(date)) { return none }

  payment = try @payments.first_where(method => stack.all(id => @offers[id].payments.has(method)))
  Purchase { product, date, payment }
}
