// Puts the --withhold files in force, by taking offers away from the catalog's products.
import bitset { BitSet }
import ./catalog { Product }
import ./checkout { accepts, is_promised, suits }
import ./sale { OfferId, Purchase, Sale }
import ./sheet { Row }
import ./source { Source }
import ./stacking { Stacking }
import ./withhold_file { UnknownSku }

// The catalog as the checkout sells it.
pub data Stock { products: List<Product>, unknown_skus: List<UnknownSku> = [] }

// These are the same products, and have only lost offers that aren't promised.
pub spec fn only_withholds(sale: Sale, before: [Product], after: [Product]) -> Bool {
  after.size == before.size
    and every at in 0..before.size { is_narrowed(sale, before[at], after[at]) }
}

pub spec fn is_narrowed(sale: Sale, before: Product, after: Product) -> Bool {
  after == Product { ..before, withheld: after.withheld } and every id: Int {
    if before.withheld.has(id) {
      after.withheld.has(id)
    } else {
      not (after.withheld.has(id) and is_promised(sale, id))
    }
  }
}

pub fn apply(files: [Source], stacking: Stacking, take products: List<Product>) -> Stock {
  claim if succeeds { only_withholds(stacking.sale, old products, result.products) }

  // A product changes only if a row has its sku.
  claim if succeeds {
    every at, product in old products {
      result.products[at] == product
        or any Row.cell(_, column) returned cell { column == "sku" and cell == product.sku }
    }
  }

  claim if files.size == 0 { succeeds and result == Stock { products: old products } }

  if files.is_empty() { return Stock { products } }

  requests = withhold_file.parse(files, stacking.sale, products)
  for at, request in requests.by_product {
    if request.is_empty() { continue }

    products[at].withheld.add_all(request.named)
    withhold_group(edit products[at], stacking, request.members)
  }

  Stock { products, unknown_skus: requests.unknown_skus }
}

// A plan lists all that's withheld, so a group leaves out the offers that the product can't have.
fn withhold_group(edit product: Product, stacking: Stacking, members: BitSet) {
  spec sale = stacking.sale
  claim is_narrowed(sale, old product, product)

  // No purchase of the product gets an offer of the group, unless it's promised.
  claim every purchase: Purchase {
    every order: [OfferId] {
      if purchase.product == product and accepts(sale, purchase, order) {
        every id in order { not members.has(id) or is_promised(sale, id) }
      }
    }
  }

  // It loses no offer from outside the group, and none that it couldn't have had.
  claim every id: OfferId {
    if product.withheld.has(id) and not (old product).withheld.has(id) {
      members.has(id) and suits(sale, id, product)
    }
  }

  if members.is_empty() { return }

  offers = stacking.sale.offers
  lost = stacking.offers_for(product)
    .filter(id => members.has(id) and offers[id].priority is not :promised)
  for id in lost { product.withheld.add(id) }

  proof only_what_suits_is_accepted(sale, product)
}

proof fn only_what_suits_is_accepted(sale: Sale, product: Product) {
  claim every purchase: Purchase {
    every order: [OfferId] {
      if purchase.product == product and accepts(sale, purchase, order) {
        every id in order { suits(sale, id, product) and not product.withheld.has(id) }
      }
    }
  }
}
