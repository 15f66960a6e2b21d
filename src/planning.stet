// Chooses the offers to withhold from each product, so that it keeps to its floor.
import parallel
import ./budget { Steps }
import ./catalog { Product }
import ./floors
import ./sale { OfferId }
import ./stacking { Stacking }

pub type Reason = given | floor | steps

pub data Entry { offer: OfferId, reason: Reason }

// A product with its plan in force, and why each offer is withheld from it, in the order read.
pub data Plan { product: Product, entries: List<Entry> }

pub fn plan_all(stacking: Stacking, products: [Product], steps: Steps) -> List<Plan> {
  parallel.map(products, product => plan(stacking, product, steps))
}

fn plan(stacking: Stacking, product: Product, steps: Steps) -> Plan {
  var planned = Plan {
    product,
    entries: product.withheld.list().map(offer => Entry { offer, reason: :given }),
  }

  // Fewer offers can take more steps, so this isn't just a shortcut.
  offers = stacking.offers_for(product)
  if floors.decide(stacking, product, offers, steps) is :safe { return planned }

  var kept = offers.filter(id => stacking.sale.offers[id].priority is :promised)
  is_lost = floors.decide(stacking, product, kept, steps) is :breaks_floor
  for id in in_turn(stacking, product, offers) {
    with_it = (kept + [id]).sorted()
    match if is_lost { :breaks_floor } else { floors.decide(stacking, product, with_it, steps) } {
      :safe => kept = with_it
      :breaks_floor => planned.withhold(id, :floor)
      :undecided => planned.withhold(id, :steps)
    }
  }

  planned.entries.sort_by(entry => entry.offer)
  planned
}

fn Plan.withhold(edit self, offer: OfferId, reason: Reason) {
  @product.withheld.add(offer)
  @entries.push(Entry { offer, reason })
}

// Returns the offers that aren't promised, with the first to be decided first.
fn in_turn(stacking: Stacking, product: Product, offers: [OfferId]) -> List<OfferId> {
  sale = stacking.sale
  var turns = List<(Int, Int, OfferId)>()
  for id in offers {
    :ranked(rank) = sale.offers[id].priority else continue
    turns.push((-rank, stacking.discount(id).amount_off(product.price, sale.rounding), id))
  }

  turns.sorted().map(turn => turn.2)
}
