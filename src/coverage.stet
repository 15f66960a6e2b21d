// Which offers suit a product, because they're for it and run during the sale. An offer may list
// hundreds of brands, so this looks up each product's own category and never reads those lists.
import bitset { BitSet }
import ./catalog { Product }
import ./category { Category }
import ./checkout { is_in_any, runs_during, suits }
import ./money { Paise }
import ./sale { OfferId, Sale }

pub type Coverage {
  pub readonly running: BitSet,  // The offers that run during the sale.
  unlisted: BitSet,              // The offers that have no `categories` line.
  categories: Index,
  exceptions: Index,
  minimums: List<Paise>,
  pub readonly sale: ProofOnly<Sale>,
}
  claim @minimums == @sale.offers.map(offer => offer.minimum)
  claim every id: Int {
    @running.has(id) == (@sale.offers.get(id) is some(offer) and runs_during(offer, @sale))
  }
  claim every id: Int {
    @unlisted.has(id) == (@sale.offers.get(id) is some(offer) and offer.categories.size == 0)
  }
  claim every id: Int {
    every path: List<Text> {
      @categories.lists(path, id)
          == (@sale.offers.get(id) is some(offer) and has_path(offer.categories, path))
        and @exceptions.lists(path, id)
          == (@sale.offers.get(id) is some(offer) and has_path(offer.exceptions, path))
    }
  }

pub fn Coverage.new(sale: Sale) -> Coverage {
  claim result.sale == sale

  var running = BitSet.new(), unlisted = BitSet.new(), categories = Index {}, exceptions = Index {}
  for id, offer in sale.offers {
    if offer.days.overlaps(sale.days) { running.add(id) }
    if offer.categories.is_empty() { unlisted.add(id) }
    categories.add(id, offer.categories)
    exceptions.add(id, offer.exceptions)
  }

  minimums = sale.offers.map(offer => offer.minimum)
  Coverage { running, unlisted, categories, exceptions, minimums, sale: proof_only(sale) }
}

// Goes by the lines `categories`, `except`, `minimum` and `dates`, and not by what's withheld.
pub fn Coverage.offers_suiting(self, product: Product) -> BitSet {
  claim every id: Int { result.has(id) == suits(@sale, id, product) }

  var offers = @categories.offers_over(product.category)
  offers.add_all(@unlisted)
  offers.remove_all(@exceptions.offers_over(product.category))
  prove every id: Int {
    offers.has(id)
      == (@sale.offers.get(id) is some(offer)
        and (offer.categories.size == 0 or is_in_any(product, offer.categories))
        and not is_in_any(product, offer.exceptions))
  } by {
    if @sale.offers.get(id) is some(offer) {
      // In both lists, a category covers the product if it's one of the paths that were looked up.
      prefixes_are_paths(product, offer.categories)
      prefixes_are_paths(product, offer.exceptions)
    }
  }

  spec by_category = offers
  for id, minimum in @minimums {
    invariant every each: Int {
      offers.has(each)
        == (by_category.has(each) and not (0 <= each < id and product.price < @minimums[each]))
    }

    if product.price < minimum { offers.remove(id) }
  }

  offers.retain_all(@running)
  offers
}

// The offers that list each category, by its levels.
type Index { offers: Map<List<Text>, BitSet> = Map() }

spec fn Index.lists(self, path: [Text], id: Int) -> Bool {
  @offers.get(path) is some(offers) and offers.has(id)
}

spec fn has_path(categories: [Category], path: [Text]) -> Bool {
  any category in categories { category.levels == path }
}

proof fn prefixes_are_paths(product: Product, categories: [Category]) {
  levels = product.category.levels

  claim is_in_any(product, categories)
    == any last in 0..levels.size { has_path(categories, levels[..last + 1]) }
}

fn Index.add(edit self, id: OfferId, categories: [Category]) {
  claim every each: Int {
    every path: List<Text> {
      @lists(path, each)
        == ((old self).lists(path, each) or (each == id and has_path(categories, path)))
    }
  }

  for category in categories { @offers.get_or_insert(category.levels, BitSet.new()).add(id) }
}

// Returns the offers that list this category, or one that it's inside.
fn Index.offers_over(self, category: Category) -> BitSet {
  claim every id: Int {
    result.has(id)
      == any last in 0..category.levels.size { @lists(category.levels[..last + 1], id) }
  }

  var found = BitSet.new()
  for last in 0..category.levels.size {
    invariant every id: Int {
      found.has(id) == any done in 0..last { @lists(category.levels[..done + 1], id) }
    }

    if @offers.get(category.levels[..last + 1]) is some(offers) { found.add_all(offers) }
  }

  found
}
