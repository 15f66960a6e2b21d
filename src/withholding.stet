// Reads the file of --withhold, which says which offers the checkout withholds from which products.
import bitset { BitSet }
import ./catalog { Product }
import ./checkout { accepts, is_promised, suits }
import ./names
import ./rule_files { all_offers }
import ./sale { OfferId, Purchase, Sale }
import ./sheet { Row }
import ./source { Source }
import ./stacking { Stacking }

// The catalog as the checkout sells it.
pub data Stock { products: List<Product>, unknown_skus: List<UnknownSku> = [] }

// This file has rows for a product that isn't in the catalog.
pub data UnknownSku { file: Text, sku: Text }

// What a row's `offer` cell names. `all` is a group that every offer is in.
type Target = offer(OfferId) | group([OfferId])

const columns: List<Text> = ["sku", "offer"]

// These are the same products, and have only lost offers that aren't promised.
pub spec fn only_withholds(sale: Sale, before: [Product], after: [Product]) -> Bool {
  after.size == before.size
    and every at in 0..before.size { is_narrowed(sale, before[at], after[at]) }
}

pub spec fn is_narrowed(sale: Sale, before: Product, after: Product) -> Bool {
  after == Product { ..before, withheld: after.withheld } and every id: Int {
    if before.withheld.has(id) {
      after.withheld.has(id)
    } else {
      not (after.withheld.has(id) and is_promised(sale, id))
    }
  }
}

pub fn apply(files: [Source], stacking: Stacking, take products: List<Product>) -> Stock {
  claim if succeeds { only_withholds(stacking.sale, old products, result.products) }

  // A product changes only if a row has its sku.
  claim if succeeds {
    every at, product in old products {
      result.products[at] == product
        or any Row.cell(_, column) returned cell { column == "sku" and cell == product.sku }
    }
  }

  claim if files.size == 0 { succeeds and result == Stock { products: old products } }

  if files.is_empty() { return Stock { products } }

  sale = stacking.sale
  positions = Map.of_pairs(List.filled_by(products.size, at => (products[at].sku, Size(at))))
  offers = sale.offers
  ids = Map.of_pairs(List.filled_by(offers.size, id => (offers[id].label, OfferId(id))))
  groups = members_by_group(sale)
  suited = products.map(product => stacking.coverage.offers_suiting(product))
  var unknown = Set<UnknownSku>()
  for file in files {
    invariant only_withholds(sale, old products, products)

    header = sheet.each_row(file, columns, row => {
      invariant only_withholds(sale, old products, products)

      sku = row.cell("sku")
      target = read_target(row, sale, ids, groups)
      if positions.get(sku) is some(at) {
        match target {
          :offer(id) => products[at].withheld.add(id)
          :group(members) => withhold_group(edit products[at], sale, suited[at], members)
        }
      } else {
        unknown.add(UnknownSku { file: file.name, sku })
      }
    })

    // A header alone withholds nothing, but an empty file or the wrong one mustn't pass for that.
    for column in columns { _ = header.position(column) }
  }

  Stock { products, unknown_skus: unknown.keys() }
}

spec fn is_member(sale: Sale, id: Int, label: Text) -> Bool {
  sale.offers.get(id) is some(offer) and (label == all_offers or offer.groups.has(label))
}

spec fn lists(groups: Map<Text, List<OfferId>>, label: Text, id: OfferId) -> Bool {
  groups.get(label) is some(members) and members.has(id)
}

fn members_by_group(sale: Sale) -> Map<Text, List<OfferId>> {
  claim result.has(all_offers)
  claim every label: Text {
    every id: OfferId { lists(result, label, id) == is_member(sale, id, label) }
  }

  var members = Map<Text, List<OfferId>>()
  for id, offer in sale.offers {
    invariant every key: Text {
      every each: OfferId {
        lists(members, key, each) == (each < id and sale.offers[each].groups.has(key))
      }
    }

    for at, label in offer.groups {
      invariant every key: Text {
        every each: OfferId {
          lists(members, key, each)
            == ((each < id and sale.offers[each].groups.has(key))
              or (each == id and offer.groups[..at].has(key)))
        }
      }

      members.get_or_insert(label, []).push(id)
    }
  }

  members[all_offers] = List.filled_by(sale.offers.size, id => OfferId(id))
  members
}

fn read_target(
  row: Row,
  sale: Sale,
  ids: Map<Text, OfferId>,
  groups: Map<Text, List<OfferId>>,
) -> Target {
  name = row.cell("offer")
  label = names.key(name)
  id = ids.get(label)
    else return :group(groups.get(label) else fail row.mistake("there's no offer called {name}"))

  if sale.offers[id].priority is :promised {
    fail row.mistake("{name} is promised, so it can't be withheld")
  }

  :offer(id)
}

// A plan lists all that's withheld, so a group leaves out the offers that the product can't have.
fn withhold_group(edit product: Product, sale: Sale, suited: BitSet, members: [OfferId]) {
  proved require every id: Int { suited.has(id) == suits(sale, id, product) }
  claim is_narrowed(sale, old product, product)

  // No purchase of the product gets an offer of the group, unless it's promised.
  claim every purchase: Purchase {
    every order: [OfferId] {
      if purchase.product == product and accepts(sale, purchase, order) {
        every id in order { not members.has(id) or is_promised(sale, id) }
      }
    }
  }

  // It loses no offer from outside the group, and none that it couldn't have had.
  claim every id: OfferId {
    if product.withheld.has(id) and not (old product).withheld.has(id) {
      members.has(id) and suits(sale, id, product)
    }
  }

  for at, id in members {
    invariant every done in members[..at] {
      product.withheld.has(done) or is_promised(sale, done) or not suits(sale, done, product)
    }

    if suited.has(id) and sale.offers[id].priority is not :promised { product.withheld.add(id) }
  }

  proof only_what_suits_is_accepted(sale, product)
}

proof fn only_what_suits_is_accepted(sale: Sale, product: Product) {
  claim every purchase: Purchase {
    every order: [OfferId] {
      if purchase.product == product and accepts(sale, purchase, order) {
        every id in order { suits(sale, id, product) and not product.withheld.has(id) }
      }
    }
  }
}
