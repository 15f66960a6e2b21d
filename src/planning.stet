// Chooses the offers to withhold from each product, so that it keeps to its floor.
part proofs/planning

import bitset { BitSet }
import parallel
import ./budget { Steps }
import ./catalog { Product }
import ./checkout { has_every_offer_for, has_only_promises, is_promised, is_safe }
import ./floors { is_clear }
import ./sale { OfferId, Purchase, Sale }
import ./stacking { Stacking }
import ./withholding { is_narrowed }

pub type Reason = given | floor | steps

pub data Entry { offer: OfferId, reason: Reason }

// A product with its plan in force, and why each offer is withheld from it, in the order read.
pub type Plan { pub readonly product: Product, pub readonly entries: List<Entry> }
  // What's printed is what's in force.
  claim every id: Int { @product.withheld.has(id) == names(@entries, id) }

spec fn names(entries: [Entry], id: Int) -> Bool {
  any entry in entries { entry.offer == id }
}

// The plan keeps what was given and withholds nothing that's promised. With it in force, the
// product can't be sold below its floor, unless its list price or promised offers alone do that.
spec fn Plan.is_sound(self, sale: Sale, given: Product) -> Bool {
  is_narrowed(sale, given, @product)
    and (is_safe(sale, @product) or has_only_promises(sale, @product))
}

pub fn plan_all(stacking: Stacking, products: [Product], steps: Steps) -> List<Plan> {
  claim result.size == products.size
  claim every at, product in products { result[at].is_sound(stacking.sale, product) }

  parallel.map(products, product => plan(stacking, product, steps))
}

fn plan(stacking: Stacking, product: Product, steps: Steps) -> Plan {
  claim result.is_sound(stacking.sale, product)

  offers = stacking.offers_for(product)
  choice = choose(stacking, product, offers, steps)
  planned = Plan(product, choice.withheld)
  proof the_rest_are_kept(stacking.sale, product, offers, choice, planned.product)
  proof if is_clear(stacking.sale, product, [], choice.kept) {
    floors.clear_is_safe(stacking.sale, product, choice.kept, planned.product)
  }

  planned
}

// Adds these entries to the ones that the product came with.
fn Plan.new(product: Product, added: [Entry]) -> Plan {
  claim result.product == Product { ..product, withheld: result.product.withheld }
  claim every id: Int {
    result.product.withheld.has(id) == (product.withheld.has(id) or names(added, id))
  }

  given = product.withheld.list().map(offer => Entry { offer, reason: :given })
  entries = (given + added).sorted_by(entry => entry.offer)
  withheld = BitSet.of(entries.map(entry => entry.offer))
  Plan { product: Product { ..product, withheld }, entries }
}

// What's kept is in the order read, as `check` would have it.
data Choice { kept: List<OfferId>, withheld: List<Entry> = [] }

fn choose(stacking: Stacking, product: Product, offers: [OfferId], steps: Steps) -> Choice {
  claim result.settles(stacking.sale, offers) and result.is_harmless(stacking.sale, product)

  // Fewer offers can take more steps, so this isn't just a shortcut.
  if floors.decide(stacking, product, offers, steps) is :safe { return Choice { kept: offers } }

  promised = offers.filter(id => stacking.sale.offers[id].priority is :promised)
  turns = in_turn(stacking, product, offers)
  if floors.decide(stacking, product, promised, steps) is :breaks_floor {
    return Choice { kept: promised, withheld: turns.map(offer => Entry { offer, reason: :floor }) }
  }

  // It's quicker to search only the stacks that each offer adds. But `check` has to search them all
  // within one allowance of steps, so where it couldn't, each decision is made as it would search.
  quick = take_turns(stacking, product, promised, turns, steps, :new_stacks)
  if floors.decide(stacking, product, quick.kept, steps) is :safe { return quick }

  take_turns(stacking, product, promised, turns, steps, :all_stacks)
}

type Scope = new_stacks | all_stacks

// Keeps each offer in turn if it's found to be safe with those kept so far.
fn take_turns(
  stacking: Stacking,
  product: Product,
  promised: [OfferId],
  turns: [OfferId],
  steps: Steps,
  scope: Scope,
) -> Choice {
  spec sale = stacking.sale
  proved require every id in promised { is_promised(sale, id) }
  proved require every id in turns { not is_promised(sale, id) }
  claim result.settles(sale, promised) and result.settles(sale, turns)
  claim if scope is :all_stacks { result.is_harmless(sale, product) }

  var choice = Choice { kept: promised }
  for offer in turns {
    // What's kept is still just the promised offers, or else it has been searched as a whole.
    invariant if scope is :all_stacks { choice.is_harmless(sale, product) }

    with_it = (choice.kept + [offer]).sorted()
    verdict = match scope {
      :new_stacks => floors.decide_addition(stacking, product, choice.kept, offer, steps)
      :all_stacks => floors.decide(stacking, product, with_it, steps)
    }

    match verdict {
      :safe => choice.kept = with_it
      :breaks_floor => choice.withheld.push(Entry { offer, reason: :floor })
      :undecided => choice.withheld.push(Entry { offer, reason: :steps })
    }
  }

  choice
}

// Returns the offers that aren't promised, with the first to be decided first.
fn in_turn(stacking: Stacking, product: Product, offers: [OfferId]) -> List<OfferId> {
  claim every id in result { not is_promised(stacking.sale, id) }
  claim every id in offers { is_promised(stacking.sale, id) or result.has(id) }

  sale = stacking.sale
  offers.filter(id => sale.offers[id].priority is not :promised).sorted_by(id => {
    :ranked(rank) = sale.offers[id].priority else panic("the promised offers are left out")
    (-rank, stacking.discount(id).amount_off(product.price, sale.rounding), id)
  })
}
