// What a checkout accepts, as README.md's rule language puts it. The claims are worded in these
// terms. None of this runs, and it mustn't call the tests in sale.stet that it's there to check.
import ./catalog { Product }
import ./category { Category }
import ./sale { Offer, Purchase, Sale }

pub spec fn is_in_any(product: Product, categories: [Category]) -> Bool {
  any category in categories { category.levels.is_prefix_of(product.category.levels) }
}

// The lines `minimum`, `categories` and `except`.
pub spec fn is_for(offer: Offer, product: Product) -> Bool {
  offer.minimum <= product.price
    and (offer.categories.size == 0 or is_in_any(product, offer.categories))
    and not is_in_any(product, offer.exceptions)
}

// Those lines, with `dates` and `payments`.
pub spec fn qualifies(purchase: Purchase, offer: Offer) -> Bool {
  is_for(offer, purchase.product)
    and offer.days.first <= purchase.date <= offer.days.last
    and offer.payments.has(purchase.payment)
}

// The lines `sale` and `accepts`.
pub spec fn is_in_sale(purchase: Purchase, sale: Sale) -> Bool {
  sale.days.first <= purchase.date <= sale.days.last and sale.payments.has(purchase.payment)
}

// The lines `group` and `excludes`, from one side.
pub spec fn excludes(offer: Offer, other: Offer) -> Bool {
  offer.stands_alone or any label in other.labels { offer.excludes.has(label) }
}
