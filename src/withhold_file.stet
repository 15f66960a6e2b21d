// Reads the --withhold files, which say which offers the checkout withholds from which products.
import bitset { BitSet }
import ./catalog { Product }
import ./checkout { is_promised }
import ./names
import ./rule_files { all_offers }
import ./sale { OfferId, Sale }
import ./sheet { Row }
import ./source { Source }

const columns: List<Text> = ["sku", "offer"]

pub data Requests { by_product: List<Request>, unknown_skus: List<UnknownSku> }

// This file has rows for a product that isn't in the catalog.
pub data UnknownSku { file: Text, sku: Text }

// What the rows for one product ask to have withheld.
pub data Request {
  named: BitSet = BitSet.new(),    // The offers that they name.
  members: BitSet = BitSet.new(),  // The offers in the groups that they name.
}

pub fn Request.is_empty(self) -> Bool { @named.is_empty() and @members.is_empty() }

pub spec fn Request.names_no_promise(self, sale: Sale) -> Bool {
  every id: Int { not (@named.has(id) and is_promised(sale, id)) }
}

pub fn parse(files: [Source], sale: Sale, products: [Product]) -> Requests {
  claim if succeeds {
    result.by_product.size == products.size
      and every request in result.by_product { request.names_no_promise(sale) }
  }

  // Something is asked for a product only if a row has its sku.
  claim if succeeds {
    every at, product in products {
      result.by_product[at].is_empty()
        or any Row.cell(_, column) returned cell { column == "sku" and cell == product.sku }
    }
  }

  targets = Targets(sale)
  positions = Map.of_pairs(List.filled_by(products.size, at => (products[at].sku, Size(at))))
  var by_product = List.filled(products.size, Request {}), unknown = Set<UnknownSku>()
  for file in files {
    // No row has named a promised offer, or it would have been refused.
    invariant every request in by_product { request.names_no_promise(sale) }

    header = sheet.each_row(file, columns, row => {
      // The same holds after each row.
      invariant every request in by_product { request.names_no_promise(sale) }

      sku = row.cell("sku")
      target = read_target(row, sale, targets)
      if positions.get(sku) is some(at) {
        by_product[at].add(target)
      } else {
        unknown.add(UnknownSku { file: file.name, sku })
      }
    })

    // A header alone withholds nothing, but an empty file or the wrong one mustn't pass for that.
    // This comes last so that a mistake in the first row is reported ahead of it.
    header.require_columns(columns)
  }

  Requests { by_product, unknown_skus: unknown.keys() }
}

// What a row's `offer` cell names.
type Target = offer(OfferId) | group(members: read BitSet)

fn Request.add(edit self, target: Target) {
  match target {
    :offer(id) => @named.add(id)
    :group(members) => @members.add_all(members)
  }
}

// All that the cell can name, by label. The rule files let no offer and group share one.
type Targets {
  offers: Map<Text, OfferId>,
  groups: Map<Text, BitSet>,  // `all` is a group that every offer is in.
}

fn Targets.new(sale: Sale) -> Targets {
  ids = List.filled_by(sale.offers.size, id => OfferId(id))
  Targets { offers: Map.of(ids, id => (sale.offers[id].label, id)), groups: members_by_group(sale) }
}

fn read_target(row: Row, sale: Sale, targets: Targets) -> Target {
  claim if succeeds and result is :offer(id) { not is_promised(sale, id) }

  name = row.cell("offer")
  label = names.key(name)
  if targets.offers.get(label) is some(id) {
    if sale.offers[id].priority is :promised {
      fail row.mistake("{name} is promised, so it can't be withheld")
    }

    return :offer(id)
  }

  :group(targets.groups.get(label) else fail row.mistake("there's no offer called {name}"))
}

spec fn is_member(sale: Sale, id: Int, label: Text) -> Bool {
  sale.offers.get(id) is some(offer) and (label == all_offers or offer.groups.has(label))
}

spec fn lists(groups: Map<Text, BitSet>, label: Text, id: OfferId) -> Bool {
  groups.get(label) is some(members) and members.has(id)
}

fn members_by_group(sale: Sale) -> Map<Text, BitSet> {
  claim result.has(all_offers)
  claim every label: Text {
    every id: OfferId { lists(result, label, id) == is_member(sale, id, label) }
  }

  var members = Map<Text, BitSet>()
  for id, offer in sale.offers {
    invariant every key: Text {
      every each: OfferId {
        lists(members, key, each) == (each < id and sale.offers[each].groups.has(key))
      }
    }

    for at, label in offer.groups {
      invariant every key: Text {
        every each: OfferId {
          lists(members, key, each)
            == ((each < id and sale.offers[each].groups.has(key))
              or (each == id and offer.groups[..at].has(key)))
        }
      }

      members.get_or_insert(label, BitSet.new()).add(id)
    }
  }

  members[all_offers] = BitSet.new().complement(sale.offers.size)
  members
}
