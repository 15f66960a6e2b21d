// Chooses the offers to withhold from each product, so that it keeps to its floor.
import bitset { BitSet }
import parallel
import ./budget { Steps }
import ./catalog { Product }
import ./floors { Verdict }
import ./sale { OfferId }
import ./stacking { Stacking }

pub type Reason = given | floor | steps

pub data Entry { offer: OfferId, reason: Reason }

// A product with its plan in force, and why each offer is withheld from it, in the order read.
pub data Plan { product: Product, entries: List<Entry> }

pub fn plan_all(stacking: Stacking, products: [Product], steps: Steps) -> List<Plan> {
  parallel.map(products, product => plan(stacking, product, steps))
}

fn plan(stacking: Stacking, product: Product, steps: Steps) -> Plan {
  // Fewer offers can take more steps, so this isn't just a shortcut.
  offers = stacking.offers_for(product)
  if floors.decide(stacking, product, offers, steps) is :safe { return Plan(product, []) }

  promised = offers.filter(id => stacking.sale.offers[id].priority is :promised)
  turns = in_turn(stacking, product, offers)
  if floors.decide(stacking, product, promised, steps) is :breaks_floor {
    return Plan(product, turns.map(offer => Entry { offer, reason: :floor }))
  }

  // It's quicker to search only the stacks that each offer adds. But `check` has to search them all
  // within one allowance of steps, so where it couldn't, each decision is made as it would search.
  quick = choose(
    promised,
    turns,
    (kept, id) => floors.decide_addition(stacking, product, kept, id, steps),
  )
  if floors.decide(stacking, product, quick.kept, steps) is :safe {
    return Plan(product, quick.withheld)
  }

  careful = choose(
    promised,
    turns,
    (kept, id) => floors.decide(stacking, product, (kept + [id]).sorted(), steps),
  )
  Plan(product, careful.withheld)
}

// Adds these entries to the ones that the product came with.
fn Plan.new(product: Product, added: [Entry]) -> Plan {
  given = product.withheld.list().map(offer => Entry { offer, reason: :given })
  entries = (given + added).sorted_by(entry => entry.offer)
  withheld = BitSet.of(entries.map(entry => entry.offer))
  Plan { product: Product { ..product, withheld }, entries }
}

// What's kept is in the order read, as `check` would have it.
data Choice { kept: List<OfferId>, withheld: List<Entry> }

// Keeps each offer in turn if `decide` finds it safe with those kept so far.
fn choose(
  promised: [OfferId],
  turns: [OfferId],
  decide: fn([OfferId], OfferId) -> Verdict,
) -> Choice {
  var kept = copy promised, withheld = List<Entry>()
  for offer in turns {
    match decide(kept, offer) {
      :safe => kept = (kept + [offer]).sorted()
      :breaks_floor => withheld.push(Entry { offer, reason: :floor })
      :undecided => withheld.push(Entry { offer, reason: :steps })
    }
  }

  Choice { kept, withheld }
}

// Returns the offers that aren't promised, with the first to be decided first.
fn in_turn(stacking: Stacking, product: Product, offers: [OfferId]) -> List<OfferId> {
  sale = stacking.sale
  var turns = List<(Int, Int, OfferId)>()
  for id in offers {
    :ranked(rank) = sale.offers[id].priority else continue
    turns.push((-rank, stacking.discount(id).amount_off(product.price, sale.rounding), id))
  }

  turns.sorted().map(turn => turn.2)
}
