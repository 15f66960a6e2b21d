// What a checkout accepts, as README.md's rule language puts it. The claims are worded in these
// terms. None of this runs, and it mustn't call the tests in sale.stet that it's there to check.
import ./bound
import ./catalog { Product }
import ./category { Category }
import ./discount { Discount }
import ./money { Paise }
import ./sale { Offer, OfferId, Purchase, Sale }

pub spec fn is_in_any(product: Product, categories: [Category]) -> Bool {
  any category in categories { category.levels.is_prefix_of(product.category.levels) }
}

// The lines `minimum`, `categories` and `except`.
pub spec fn is_for(offer: Offer, product: Product) -> Bool {
  offer.minimum <= product.price
    and (offer.categories.size == 0 or is_in_any(product, offer.categories))
    and not is_in_any(product, offer.exceptions)
}

// Those lines, with `dates` and `payments`.
pub spec fn qualifies(purchase: Purchase, offer: Offer) -> Bool {
  is_for(offer, purchase.product)
    and offer.days.first <= purchase.date <= offer.days.last
    and offer.payments.has(purchase.payment)
}

// The lines `sale` and `accepts`.
pub spec fn is_in_sale(purchase: Purchase, sale: Sale) -> Bool {
  sale.days.first <= purchase.date <= sale.days.last and sale.payments.has(purchase.payment)
}

// The line `dates` has one of the sale's days.
pub spec fn runs_during(offer: Offer, sale: Sale) -> Bool {
  offer.days.first <= sale.days.last and sale.days.first <= offer.days.last
}

// The product can have this offer, unless it's withheld.
pub spec fn suits(sale: Sale, id: Int, product: Product) -> Bool {
  sale.offers.get(id) is some(offer) and is_for(offer, product) and runs_during(offer, sale)
}

// The lines `group` and `excludes`, from one side.
pub spec fn excludes(offer: Offer, other: Offer) -> Bool {
  offer.stands_alone
    or offer.excludes.has(other.label)
    or any group in other.groups { offer.excludes.has(group) }
}

// Whether one purchase can have all of these offers.
pub spec fn accepts(sale: Sale, purchase: Purchase, order: [OfferId]) -> Bool {
  is_in_sale(purchase, sale)
    and order.all_distinct(id => id)
    and (every id in order {
      id < sale.offers.size
        and qualifies(purchase, sale.offers[id])
        and not purchase.product.withheld.has(id)
    })
    and every a in order {
      every b in order { a == b or not excludes(sale.offers[a], sale.offers[b]) }
    }
}

pub spec fn discount_of(sale: Sale, id: OfferId) -> Discount {
  if id < sale.offers.size { sale.offers[id].discount } else { :flat(0) }
}

pub spec fn discounts_of(sale: Sale, offers: [OfferId]) -> [Discount] {
  offers.map(id => discount_of(sale, id))
}

// Each offer works on the price that the one before it left.
pub spec fn price_paid(sale: Sale, price: Paise, order: [OfferId]) -> Paise {
  bound.price_after(price, discounts_of(sale, order), sale.rounding)
}

// No purchase of the product costs less than its floor, whatever the offers and their order.
pub spec fn is_safe(sale: Sale, product: Product) -> Bool {
  opaque

  every purchase: Purchase {
    every order: [OfferId] {
      if purchase.product == product and accepts(sale, purchase, order) {
        price_paid(sale, product.price, order) >= product.floor
      }
    }
  }
}

pub spec fn is_promised(sale: Sale, id: Int) -> Bool {
  sale.offers.get(id) is some(offer) and offer.priority is :promised
}

// No purchase of the product can have an offer that isn't promised.
pub spec fn has_only_promises(sale: Sale, product: Product) -> Bool {
  opaque

  every purchase: Purchase {
    every order: [OfferId] {
      if purchase.product == product and accepts(sale, purchase, order) {
        every id in order { is_promised(sale, id) }
      }
    }
  }
}

// Whether `order` has only these offers, and none twice. It may leave some out.
pub spec fn is_drawn_from(order: [OfferId], offers: [OfferId]) -> Bool {
  order.all_distinct(id => id) and is_part_of(order, offers)
}

pub spec fn is_part_of(part: [OfferId], whole: [OfferId]) -> Bool {
  every id in part { whole.has(id) }
}

// No purchase of the product can have an offer that isn't one of these.
pub spec fn has_every_offer_for(offers: [OfferId], sale: Sale, product: Product) -> Bool {
  every purchase: Purchase {
    every order: [OfferId] {
      if purchase.product == product and accepts(sale, purchase, order) {
        is_drawn_from(order, offers)
      }
    }
  }
}

pub proof fn first_then_rest(sale: Sale, price: Paise, order: [OfferId]) {
  require order.size > 0
  claim price_paid(sale, price, order)
    == price_paid(sale, discount_of(sale, order[0]).apply(price, sale.rounding), order[1..])
}
