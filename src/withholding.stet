// Reads the file of --withhold, which says which offers the checkout withholds from which products.
import ./catalog { Product }
import ./checkout { is_promised }
import ./names
import ./sale { OfferId, Sale }
import ./sheet { Row }
import ./source { Source }

// The catalog as the checkout sells it.
pub data Stock { products: List<Product>, unknown_skus: List<UnknownSku> = [] }

// This file has rows for a product that isn't in the catalog.
pub data UnknownSku { file: Text, sku: Text }

const columns: List<Text> = ["sku", "offer"]

// These are the same products, and have only lost offers that aren't promised.
pub spec fn only_withholds(sale: Sale, before: [Product], after: [Product]) -> Bool {
  after.size == before.size
    and every at in 0..before.size { is_narrowed(sale, before[at], after[at]) }
}

pub spec fn is_narrowed(sale: Sale, before: Product, after: Product) -> Bool {
  after == Product { ..before, withheld: after.withheld } and every id: Int {
    if before.withheld.has(id) {
      after.withheld.has(id)
    } else {
      not (after.withheld.has(id) and is_promised(sale, id))
    }
  }
}

pub fn apply(files: [Source], sale: Sale, take products: List<Product>) -> Stock {
  claim if succeeds { only_withholds(sale, old products, result.products) }
  claim if files.size == 0 { succeeds and result == Stock { products: old products } }

  if files.is_empty() { return Stock { products } }

  positions = Map.of_pairs(List.filled_by(products.size, at => (products[at].sku, Size(at))))
  offers = sale.offers
  ids = Map.of_pairs(List.filled_by(offers.size, id => (names.key(offers[id].name), OfferId(id))))
  var unknown = Set<UnknownSku>()
  for file in files {
    header = sheet.each_row(file, columns, row => {
      sku = row.cell("sku")
      id = read_offer(row, sale, ids)
      if positions.get(sku) is some(at) {
        products[at].withheld.add(id)
      } else {
        unknown.add(UnknownSku { file: file.name, sku })
      }
    })

    // A header alone withholds nothing, but an empty file or the wrong one mustn't pass for that.
    for column in columns { _ = header.position(column) }
  }

  Stock { products, unknown_skus: unknown.keys() }
}

fn read_offer(row: Row, sale: Sale, ids: Map<Text, OfferId>) -> OfferId {
  name = row.cell("offer")
  id = ids.get(names.key(name)) else fail row.mistake("there's no offer called {name}")
  if sale.offers[id].priority is :promised {
    fail row.mistake("{name} is promised, so it can't be withheld")
  }

  id
}
