// Reads a --withhold file, which says which offers the checkout withholds from which products.
import bitset { BitSet }
import ./checkout { is_promised }
import ./names
import ./rule_files { all_offers }
import ./sale { OfferId, Sale }
import ./sheet { Row }
import ./source { Source }

const columns: List<Text> = ["sku", "offer"]

// What a file's rows for one sku ask to have withheld.
pub data Request {
  named: BitSet = BitSet.new(),    // The offers that they name.
  members: BitSet = BitSet.new(),  // The offers in the groups that they name.
}

pub spec fn Request.names_no_promise(self, sale: Sale) -> Bool {
  every id: Int { not (@named.has(id) and is_promised(sale, id)) }
}

// All that an `offer` cell can name, by label. The rule files let no offer and group share one.
pub type Targets {
  pub readonly sale: read Sale,
  offers: Map<Text, OfferId>,
  groups: Map<Text, BitSet>,  // `all` is a group that every offer is in.
}

pub fn Targets.new(sale: Sale) -> Targets {
  claim result.sale == sale

  ids = List.filled_by(sale.offers.size, id => OfferId(id))
  offers = Map.of(ids, id => (sale.offers[id].label, id))
  Targets { sale, offers, groups: members_by_group(sale) }
}

// Returns each sku's request, in the order that the skus first appear.
pub fn parse(file: Source, targets: Targets) -> Map<Text, Request> {
  claim if succeeds {
    every _, request in result { request.names_no_promise(targets.sale) }
  }

  claim if succeeds {
    every sku, _ in result {
      any Row.cell(_, column) returned cell { column == "sku" and cell == sku }
    }
  }

  var requests = Map<Text, Request>()
  header = sheet.each_row(file, columns, row => {
    requests.get_or_insert(row.cell("sku"), Request {}).add_row(row, targets)
  })

  // A header alone withholds nothing, but an empty file or the wrong one mustn't pass for that.
  // Where there are rows, reading the first has already asked for both columns.
  if requests.is_empty() { header.require_columns(columns) }

  requests
}

fn Request.add_row(edit self, row: Row, targets: Targets) {
  claim if (old self).names_no_promise(targets.sale) { @names_no_promise(targets.sale) }

  name = row.cell("offer")
  label = names.key(name)
  if targets.offers.get(label) is some(id) {
    if targets.sale.offers[id].priority is :promised {
      fail row.mistake("{name} is promised, so it can't be withheld")
    }

    @named.add(id)
  } else if targets.groups.get(label) is some(members) {
    @members.add_all(members)
  } else {
    fail row.mistake("there's no offer called {name}")
  }
}

spec fn is_member(sale: Sale, id: Int, label: Text) -> Bool {
  sale.offers.get(id) is some(offer) and (label == all_offers or offer.groups.has(label))
}

spec fn lists(groups: Map<Text, BitSet>, label: Text, id: OfferId) -> Bool {
  groups.get(label) is some(members) and members.has(id)
}

fn members_by_group(sale: Sale) -> Map<Text, BitSet> {
  claim result.has(all_offers)
  claim every label: Text {
    every id: OfferId { lists(result, label, id) == is_member(sale, id, label) }
  }

  var members = Map<Text, BitSet>()
  for id, offer in sale.offers {
    invariant every key: Text {
      every each: OfferId {
        lists(members, key, each) == (each < id and sale.offers[each].groups.has(key))
      }
    }

    for at, label in offer.groups {
      invariant every key: Text {
        every each: OfferId {
          lists(members, key, each)
            == ((each < id and sale.offers[each].groups.has(key))
              or (each == id and offer.groups[..at].has(key)))
        }
      }

      members.get_or_insert(label, BitSet.new()).add(id)
    }
  }

  members[all_offers] = BitSet.new().complement(sale.offers.size)
  members
}
