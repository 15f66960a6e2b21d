// Finds signs that rules were lost: files that have none, and rules that are valid but have no
// effect. An offer that's left out makes a sale look safer than it is.
import bitset { BitSet }
import ./catalog { Product }
import ./checkout { is_for, runs_during, suits }
import ./coverage { Coverage }
import ./sale { Offer, Sale }
import ./stacking { Stacking }
import ./withhold_file { UnknownSku }
import ./withholding

// Every file brought some rules, there's an offer, and each offer had a part in the check.
pub spec fn nothing_is_lost(sale: Sale, products: [Product]) -> Bool {
  sale.empty_files.size == 0
    and sale.offers.size > 0
    and every offer in sale.offers { is_in_play(offer, sale, products) }
}

// The offer runs during the sale and is for some product, and each category that it names has one.
spec fn is_in_play(offer: Offer, sale: Sale, products: [Product]) -> Bool {
  runs_during(offer, sale)
    and (any product in products { is_for(offer, product) })
    and every category in offer.categories + offer.exceptions {
      any product in products { category.levels.is_prefix_of(product.category.levels) }
    }
}

pub fn find(
  stacking: Stacking,
  products: [Product],
  unknown_skus: [UnknownSku] = [],
) -> List<Text> {
  claim result.is_empty() == (nothing_is_lost(stacking.sale, products) and unknown_skus.size == 0)

  of_rules(stacking, products)
    + unknown_skus.map(each => "{each.file} names {each.sku}, which isn't in the catalog")
}

fn of_rules(stacking: Stacking, products: [Product]) -> List<Text> {
  claim result.is_empty() == nothing_is_lost(stacking.sale, products)

  sale = stacking.sale
  var warnings = sale.empty_files.map(name => "{name} has no rules")
  if sale.offers.is_empty() { warnings.push("the sale has no offers") }

  empty_categories = categories_without(products, sale.offers)
  idle_offers = offers_without(products, stacking.coverage)
  spec began_empty = warnings.is_empty()
  for id, offer in sale.offers {
    invariant warnings.is_empty()
      == (began_empty and every done in sale.offers[..id] { is_in_play(done, sale, products) })

    spec was_empty = warnings.is_empty()
    named = offer.categories + offer.exceptions
    for at, category in named {
      invariant warnings.is_empty()
        == (was_empty and every done in named[..at] { is_stocked(done.levels, products) })

      if empty_categories.has(category.levels) {
        warnings.push("{offer.name} names {category.describe()}, which has no products")
      }
    }

    if not stacking.coverage.running.has(id) {
      warnings.push("{offer.name} wasn't checked, since its dates are outside the sale")
    } else if idle_offers.has(id) {
      warnings.push("{offer.name} applies to no product")
    }
  }

  warnings
}

spec fn is_stocked(path: [Text], products: [Product]) -> Bool {
  any product in products { path.is_prefix_of(product.category.levels) }
}

// Returns the levels of each category that an offer names, and that has none of these products.
fn categories_without(products: [Product], offers: [Offer]) -> Set<List<Text>> {
  claim every offer in offers {
    every category in offer.categories + offer.exceptions {
      result.has(category.levels) == not is_stocked(category.levels, products)
    }
  }

  named = offers.flat_map(offer => offer.categories + offer.exceptions)
  var empty = Set.of(named.map(category => category.levels))
  spec all_named = empty
  for at, product in products {
    invariant every path: List<Text> {
      if path.size > 0 {
        empty.has(path) == (all_named.has(path) and not is_stocked(path, products[..at]))
      }
    }

    if empty.is_empty() { break }

    levels = product.category.levels
    spec before = empty
    for last in 0..levels.size {
      invariant every path: List<Text> {
        empty.has(path)
          == (before.has(path) and not (0 < path.size <= last and path.is_prefix_of(levels)))
      }

      empty.swap_remove(levels[..last + 1])
    }
  }

  empty
}

// Returns the offers that run during the sale, but suit none of these products.
fn offers_without(products: [Product], coverage: Coverage) -> BitSet {
  claim every id: Int {
    result.has(id)
      == (coverage.running.has(id)
        and not any product in products { suits(coverage.sale, id, product) })
  }

  var idle = copy coverage.running
  for product in products {
    if idle.is_empty() { break }

    idle.remove_all(coverage.offers_suiting(product))
  }

  idle
}

// Withholding an offer doesn't count as losing it, even if it's withheld from all its products.
pub proof fn withholding_loses_nothing(sale: Sale, before: [Product], after: [Product]) {
  require withholding.only_withholds(sale, before, after)
  claim nothing_is_lost(sale, after) == nothing_is_lost(sale, before)
}
