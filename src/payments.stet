// Narrows a sale's payment methods to those that matter for some offers. If every stack that can be
// paid by card can also be paid by UPI, a search needn't think about cards.
import bitset { BitSet }
import ./budget { Budget, OutOfSteps, Steps }
import ./checkout { is_part_of }
import ./compatibility { Offers, all_take, can_meet, is_stack }
import ./sale { OfferId, Sale }
import ./stacking { Stacking }

// Each stack of these offers can be paid by one of these methods.
pub spec fn are_enough(methods: BitSet, sale: Sale, offers: [OfferId]) -> Bool {
  every stack: Offers {
    if stack.ids.size > 0 and is_stack(sale, stack.ids) and is_part_of(stack.ids, offers) {
      any method in 0..sale.payments.size {
        methods.has(method) and all_take(sale, stack.ids, method)
      }
    }
  }
}

// Returns positions in the sale's methods. With too few steps, it keeps some that aren't needed.
pub fn needed_for(stacking: Stacking, offers: [OfferId], steps: Steps) -> BitSet {
  claim are_enough(result, stacking.sale, offers)

  var needed = BitSet.new().complement(stacking.sale.payments.size)
  var budget = Budget(steps)
  for method in 0..stacking.sale.payments.size {
    invariant are_enough(needed, stacking.sale, offers)

    needed.remove(method)
    takers = offers.filter(id => stacking.is_paid_by(id, method))

    // Keeping a method is always sound, and a later one may be settled with the steps that are
    // left.
    is_spare = can_pay(stacking, needed, takers, edit budget) catch OutOfSteps(_) { false }
    if not is_spare { needed.add(method) }
  }

  needed
}

fn can_pay(stacking: Stacking, methods: BitSet, offers: [OfferId], edit budget: Budget) -> Bool {
  claim if succeeds and result { are_enough(methods, stacking.sale, offers) }

  if offers.is_empty() or stacking.shared_payments(offers).has_any(methods) { return true }

  budget.spend(offers.size * offers.size)
  contested =
    offers.first_where(id => offers.any(other => are_rivals(stacking, id, other))) else return false

  // A stack has none of that offer's rivals, or else nothing that's a rival of them all.
  rivals = offers.filter(id => are_rivals(stacking, id, contested))
  with_none = offers.filter(id => not are_rivals(stacking, id, contested))
  with_some = offers.filter(id => rivals.any(rival => not are_rivals(stacking, id, rival)))
  can_pay(stacking, methods, with_none, edit budget)
    and can_pay(stacking, methods, with_some, edit budget)
}

fn are_rivals(stacking: Stacking, a: OfferId, b: OfferId) -> Bool {
  claim if b < stacking.sale.offers.size {
    result == (a != b and not can_meet(stacking.sale, a, b))
  }

  a != b and not stacking.can_pair(a, b)
}
