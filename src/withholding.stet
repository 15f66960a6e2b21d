// Reads the file of --withhold, which says which offers the checkout withholds from which products.
import ./catalog { Product }
import ./checkout { is_promised }
import ./names
import ./rule_files { all_offers }
import ./sale { OfferId, Sale }
import ./sheet { Row }
import ./source { Source }

// The catalog as the checkout sells it.
pub data Stock { products: List<Product>, unknown_skus: List<UnknownSku> = [] }

// This file has rows for a product that isn't in the catalog.
pub data UnknownSku { file: Text, sku: Text }

// What a row's `offer` cell names. `all` is a group that every offer is in.
type Target = offer(OfferId) | group(List<OfferId>)

const columns: List<Text> = ["sku", "offer"]

// These are the same products, and have only lost offers that aren't promised.
pub spec fn only_withholds(sale: Sale, before: [Product], after: [Product]) -> Bool {
  after.size == before.size
    and every at in 0..before.size { is_narrowed(sale, before[at], after[at]) }
}

pub spec fn is_narrowed(sale: Sale, before: Product, after: Product) -> Bool {
  after == Product { ..before, withheld: after.withheld } and every id: Int {
    if before.withheld.has(id) {
      after.withheld.has(id)
    } else {
      not (after.withheld.has(id) and is_promised(sale, id))
    }
  }
}

pub fn apply(files: [Source], sale: Sale, take products: List<Product>) -> Stock {
  claim if succeeds { only_withholds(sale, old products, result.products) }
  claim if files.size == 0 { succeeds and result == Stock { products: old products } }

  if files.is_empty() { return Stock { products } }

  positions = Map.of_pairs(List.filled_by(products.size, at => (products[at].sku, Size(at))))
  targets = targets_by_label(sale)
  var unknown = Set<UnknownSku>()
  for file in files {
    header = sheet.each_row(file, columns, row => {
      sku = row.cell("sku")
      target = read_target(row, sale, targets)
      if positions.get(sku) is some(at) {
        withhold(edit products[at], sale, target)
      } else {
        unknown.add(UnknownSku { file: file.name, sku })
      }
    })

    // A header alone withholds nothing, but an empty file or the wrong one mustn't pass for that.
    for column in columns { _ = header.position(column) }
  }

  Stock { products, unknown_skus: unknown.keys() }
}

fn targets_by_label(sale: Sale) -> Map<Text, Target> {
  var members = Map<Text, List<OfferId>>()
  members[all_offers] = List.filled_by(sale.offers.size, id => OfferId(id))
  for id, offer in sale.offers {
    for label in offer.labels { members.get_or_insert(label, []).push(id) }
  }

  // The labels that aren't groups are the offers' own names.
  var targets = Map.of(members.keys(), label => (label, Target.group(members[label])))
  for id, offer in sale.offers { targets[names.key(offer.name)] = :offer(id) }

  targets
}

fn read_target(row: Row, sale: Sale, targets: Map<Text, Target>) -> read Target {
  name = row.cell("offer")
  target = targets.get(names.key(name)) else fail row.mistake("there's no offer called {name}")
  if target is :offer(id) and sale.offers[id].priority is :promised {
    fail row.mistake("{name} is promised, so it can't be withheld")
  }

  target
}

// A plan lists all that's withheld, so a group leaves out the offers that the product can't have.
fn withhold(edit product: Product, sale: Sale, target: Target) {
  match target {
    :offer(id) => product.withheld.add(id)
    :group(members) => for id in members {
      offer = sale.offers[id]
      if offer.priority is not :promised and sale.can_give(offer, product) {
        product.withheld.add(id)
      }
    }
  }
}
