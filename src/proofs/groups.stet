// Why every stack is part of some group that the search finds.
part of groups

// Each stack of eligible offers that has all of `chosen` is part of a group that's been found.
spec fn is_covered(
  sale: Sale,
  eligible: [OfferId],
  found: [List<OfferId>],
  chosen: [OfferId],
) -> Bool {
  opaque

  every stack: Offers {
    if extends(sale, eligible, stack.ids, chosen) { is_in_a_group(stack.ids, found) }
  }
}

spec fn extends(sale: Sale, eligible: [OfferId], stack: [OfferId], chosen: [OfferId]) -> Bool {
  is_stack(sale, stack) and is_part_of(chosen, stack) and is_part_of(stack, eligible)
}

spec fn are_done(
  sale: Sale,
  eligible: [OfferId],
  found: [List<OfferId>],
  chosen: [OfferId],
  done: [OfferId],
) -> Bool {
  every id in done { is_covered(sale, eligible, found, chosen + [id]) }
}

// Each of these can join `chosen`, and no other eligible offer can.
spec fn are_the_joiners(
  sale: Sale,
  eligible: [OfferId],
  chosen: [OfferId],
  joiners: [OfferId],
) -> Bool {
  (every id in joiners { eligible.has(id) and is_stack(sale, chosen + [id]) })
    and every id in eligible {
      if is_stack(sale, chosen + [id]) { chosen.has(id) or joiners.has(id) }
    }
}

proof fn only_joiners_extend(
  sale: Sale,
  eligible: [OfferId],
  chosen: [OfferId],
  joiners: [OfferId],
  stack: [OfferId],
) {
  require are_the_joiners(sale, eligible, chosen, joiners), extends(sale, eligible, stack, chosen)
  claim every id in stack { chosen.has(id) or joiners.has(id) }
}

proof fn none_can_join(sale: Sale, eligible: [OfferId], found: [List<OfferId>], chosen: [OfferId]) {
  require are_the_joiners(sale, eligible, chosen, []),
    found.size > 0,
    found[found.size - 1] == chosen
  claim is_covered(sale, eligible, found, chosen)
}

proof fn joiners_narrow(
  sale: Sale,
  eligible: [OfferId],
  chosen: [OfferId],
  joiners: [OfferId],
  id: OfferId,
  next: [OfferId],
) {
  stack = chosen + [id]

  require are_the_joiners(sale, eligible, chosen, joiners)
  require every other in next { joiners.has(other) and is_stack(sale, stack + [other]) }
  require every other in joiners {
    if is_stack(sale, stack + [other]) { stack.has(other) or next.has(other) }
  }

  claim are_the_joiners(sale, eligible, stack, next)
}

proof fn done_stays_done(
  sale: Sale,
  eligible: [OfferId],
  found: [List<OfferId>],
  chosen: [OfferId],
  done: [OfferId],
  id: OfferId,
  next: [OfferId],
) {
  require are_done(sale, eligible, found, chosen, done), is_part_of(next, done)
  claim are_done(sale, eligible, found, chosen + [id], next)
}

proof fn one_more_is_done(
  sale: Sale,
  eligible: [OfferId],
  found: [List<OfferId>],
  more_found: [List<OfferId>],
  chosen: [OfferId],
  done: [OfferId],
  id: OfferId,
) {
  require are_done(sale, eligible, found, chosen, done), found.is_prefix_of(more_found)
  require is_covered(sale, eligible, more_found, chosen + [id])
  claim are_done(sale, eligible, more_found, chosen, done + [id])
}

// A stack that has none of the offers that are done has room for the pivot, which is one of them.
proof fn pivot_covers_the_rest(
  sale: Sale,
  eligible: [OfferId],
  found: [List<OfferId>],
  chosen: [OfferId],
  joiners: [OfferId],
  done: [OfferId],
  pivot: OfferId,
) {
  require are_the_joiners(sale, eligible, chosen, joiners), joiners.has(pivot)
  require are_done(sale, eligible, found, chosen, done)
  require every id in joiners { done.has(id) or leaves_room(sale, id, pivot) }
  claim is_covered(sale, eligible, found, chosen)

  prove every stack: Offers {
    if extends(sale, eligible, stack.ids, chosen) { is_in_a_group(stack.ids, found) }
  } by {
    if stack.ids.first_where(id => done.has(id)) is some(id) {
      // The stacks that have that offer are done.
      prove extends(sale, eligible, stack.ids, chosen + [id])
    } else {
      only_joiners_extend(sale, eligible, chosen, joiners, stack.ids)
      pivot_can_join(sale, chosen, stack.ids, pivot)
      prove is_covered(sale, eligible, found, chosen + [pivot])

      // Some group has the stack and the pivot, so it has the stack.
      prove is_in_a_group(Offers { ids: stack.ids + [pivot] }.ids, found)
    }
  }
}

// One of `passed` can join `chosen` with any of the candidates that take this method.
spec fn is_joined(
  sale: Sale,
  chosen: [OfferId],
  candidates: [OfferId],
  passed: [OfferId],
  method: Int,
) -> Bool {
  any id in passed {
    is_joiner(sale, chosen + candidates.filter(each => takes(sale, each, method)), id)
  }
}

// A stack that has none of `passed` can be paid by one of the methods, so one of them can join it.
proof fn passed_cover_all(
  sale: Sale,
  eligible: [OfferId],
  found: [List<OfferId>],
  chosen: [OfferId],
  candidates: [OfferId],
  passed: [OfferId],
  methods: BitSet,
) {
  require are_the_joiners(sale, eligible, chosen, candidates + passed), chosen.size > 0
  require are_done(sale, eligible, found, chosen, passed),
    payments.are_enough(methods, sale, eligible)
  require every method in 0..sale.payments.size {
    if methods.has(method) and all_take(sale, chosen, method) {
      is_joined(sale, chosen, candidates, passed, method)
    }
  }

  claim is_covered(sale, eligible, found, chosen)

  prove every stack: Offers {
    if extends(sale, eligible, stack.ids, chosen) { is_in_a_group(stack.ids, found) }
  } by {
    if stack.ids.first_where(id => passed.has(id)) is some(id) {
      // The stacks that have that offer are done.
      prove extends(sale, eligible, stack.ids, chosen + [id])
    } else {
      only_joiners_extend(sale, eligible, chosen, candidates + passed, stack.ids)
      method = range_list(0, sale.payments.size)
          .first_where(each => methods.has(each) and all_take(sale, stack.ids, each))
        else 0
      one_can_join(sale, chosen, candidates, passed, method, stack.ids)
      joiner = passed.first_where(id => is_stack(sale, stack.ids + [id])) else 0
      prove is_covered(sale, eligible, found, chosen + [joiner])
      prove is_in_a_group(Offers { ids: stack.ids + [joiner] }.ids, found)
    }
  }
}

proof fn one_can_join(
  sale: Sale,
  chosen: [OfferId],
  candidates: [OfferId],
  passed: [OfferId],
  method: Int,
  stack: [OfferId],
) {
  require is_joined(sale, chosen, candidates, passed, method), is_stack(sale, stack)
  require all_take(sale, stack, method), is_part_of(stack, chosen + candidates)
  claim any id in passed { is_stack(sale, stack + [id]) }

  in_reach = chosen + candidates.filter(each => takes(sale, each, method))
  prove is_part_of(stack, in_reach)
  joiner = passed.first_where(id => is_joiner(sale, in_reach, id)) else 0
  prove passed.has(joiner) and is_joiner(sale, in_reach, joiner)
  prove is_stack(sale, stack + [joiner])
}

// `id` meets the pivot, and takes every payment method that the pivot does.
spec fn leaves_room(sale: Sale, id: OfferId, pivot: OfferId) -> Bool {
  id != pivot and can_meet(sale, id, pivot) and every method in 0..sale.payments.size {
    if takes(sale, pivot, method) { takes(sale, id, method) }
  }
}

proof fn pivot_can_join(sale: Sale, chosen: [OfferId], stack: [OfferId], pivot: OfferId) {
  require is_stack(sale, stack), is_stack(sale, chosen + [pivot])
  require every id in stack { chosen.has(id) or leaves_room(sale, id, pivot) }
  claim is_stack(sale, stack + [pivot])
}

// Neither the order of the groups nor that of each one's offers matters.
proof fn sorting_keeps_cover(
  stacks: [List<OfferId>],
  groups: [Group],
  sorted: [Group],
  sale: Sale,
  product: Product,
) {
  require cover_every_purchase(stacks, sale, product), is_permutation(sorted, groups)
  require groups.size == stacks.size
  require every at, group in groups { is_permutation(group.cheapest.offers, stacks[at]) }
  claim cover_every_purchase(sorted.map(group => group.cheapest.offers), sale, product)

  reordered = sorted.map(group => group.cheapest.offers)
  prove every order: [OfferId] {
    if is_in_a_group(order, stacks) { is_in_a_group(order, reordered) }
  }
}
