// Which offers are for a product. An offer may list hundreds of brands, so to go through a whole
// catalog, this looks up each product's own category and never reads those lists.
import bitset { BitSet }
import ./catalog { Product }
import ./category { Category }
import ./money { Paise }
import ./sale { Offer, OfferId }

pub type Coverage {
  unlisted: BitSet,  // The offers that have no `categories` line.
  categories: Index,
  exceptions: Index,
  minimums: List<Paise>,
}

pub fn Coverage.new(offers: [Offer]) -> Coverage {
  var unlisted = BitSet.new(), categories = Index {}, exceptions = Index {}
  for id, offer in offers {
    if offer.categories.is_empty() { unlisted.add(id) }
    categories.add(id, offer.categories)
    exceptions.add(id, offer.exceptions)
  }

  Coverage { unlisted, categories, exceptions, minimums: offers.map(offer => offer.minimum) }
}

// Goes by the lines `categories`, `except` and `minimum`.
pub fn Coverage.offers_for(self, product: Product) -> BitSet {
  var offers = @categories.offers_over(product.category)
  offers.add_all(@unlisted)
  offers.remove_all(@exceptions.offers_over(product.category))
  for id, minimum in @minimums {
    if product.price < minimum { offers.remove(id) }
  }

  offers
}

// The offers that list each category, by its levels.
type Index { offers: Map<List<Text>, BitSet> = Map() }

fn Index.add(edit self, id: OfferId, categories: [Category]) {
  for category in categories { @offers.get_or_insert(category.levels, BitSet.new()).add(id) }
}

// Returns the offers that list this category, or one that it's inside.
fn Index.offers_over(self, category: Category) -> BitSet {
  var found = BitSet.new()
  for last in 0..category.levels.size {
    if @offers.get(category.levels[..last + 1]) is some(offers) { found.add_all(offers) }
  }

  found
}
