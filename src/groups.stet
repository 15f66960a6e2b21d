// Finds the largest groups of offers that can apply to one product together, and bounds the price
// that each leaves. A group is one that no other offer can join, so every stack is part of one.
part proofs/groups

import bitset { BitSet }
import ./budget { Budget, OutOfSteps, Steps }
import ./catalog { Product }
import ./checkout { accepts, is_part_of, is_safe, price_paid }
import ./compatibility { Offers, all_take, can_meet, is_joiner, is_stack, takes }
import ./floors { Verdict }
import ./money { Paise }
import ./ordering { Order, keeps_to }
import ./payments
import ./sale { OfferId, Purchase, Sale }
import ./stacking { Stacking }

// The group's lowest price is somewhere from `lowest_possible` to `cheapest.price`.
pub data Group { cheapest: Order, lowest_possible: Paise }

pub type Survey {
  pub readonly product: Product,
  pub readonly groups: List<Group>,  // With the cheapest first.
  pub readonly has_every_group: Bool,
  pub readonly sale: ProofOnly<Sale>,
}
  claim every group in @groups { group.is_measured(@sale, @product.price) }
  claim if @has_every_group {
    cover_every_purchase(@groups.map(group => group.cheapest.offers), @sale, @product)
  }

// Whatever offers a purchase of the product has, one of these groups has them all.
spec fn cover_every_purchase(groups: [List<OfferId>], sale: Sale, product: Product) -> Bool {
  opaque

  every purchase: Purchase {
    every order: [OfferId] {
      if purchase.product == product and accepts(sale, purchase, order) {
        is_in_a_group(order, groups)
      }
    }
  }
}

spec fn is_in_a_group(offers: [OfferId], groups: [List<OfferId>]) -> Bool {
  any group in groups { is_part_of(offers, group) }
}

// No order of the group's offers, or of some of them, goes below `lowest_possible`, and
// `cheapest` really costs what it says.
spec fn Group.is_measured(self, sale: Sale, list_price: Paise) -> Bool {
  keeps_to(@lowest_possible, sale, list_price, @cheapest.offers)
    and @cheapest.price == price_paid(sale, list_price, @cheapest.offers)
}

pub fn Group.is_exact(self) -> Bool { @lowest_possible == @cheapest.price }

pub fn Survey.verdict(self) -> Verdict {
  // If a product is called safe, no purchase of it costs less than its floor.
  claim if result is :safe { is_safe(@sale, @product) }

  claim if result is :safe {
    @has_every_group and every group in @groups { group.lowest_possible >= @product.floor }
  }

  if @groups.any(group => group.cheapest.price < @product.floor) { return :breaks_floor }
  if @groups.any(group => group.lowest_possible < @product.floor) { return :undecided }

  if @has_every_group { :safe } else { :undecided }
}

// Narrowing the payment methods and listing the groups may each take `steps`, and the groups'
// orders then share as many again.
pub fn survey(stacking: Stacking, product: Product, steps: Steps) -> Survey {
  claim if result.has_every_group { list_groups returned (_, true) }
  claim result.sale == stacking.sale and result.product == product

  eligible = stacking.offers_for(product)
  methods = payments.needed_for(stacking, eligible, steps)
  (stacks, has_every_group) = list_groups(stacking, proof_only(product), eligible, methods, steps)
  groups = stacks.map(stack => measure(stacking, product.price, stack, steps / stacks.size))
  spec unsorted = groups
  sorted = groups.sorted_by(group => group.cheapest.price)
  proof if has_every_group {
    sorting_keeps_cover(stacks, unsorted, sorted, stacking.sale, product)
  }

  Survey { product, groups: sorted, has_every_group, sale: proof_only(stacking.sale) }
}

// Returns the groups that were found, and whether that's all of them.
fn list_groups(
  stacking: Stacking,
  product: ProofOnly<Product>,
  eligible: [OfferId],
  take methods: BitSet,
  steps: Steps,
) -> (List<List<OfferId>>, Bool) {
  proved require every id in eligible { is_stack(stacking.sale, [id]) }
  proved require checkout.has_every_offer_for(eligible, stacking.sale, product)
  proved require payments.are_enough(methods, stacking.sale, eligible)
  claim if result.1 { Budget.spend never failed OutOfSteps }
  claim if result.1 { cover_every_purchase(result.0, stacking.sale, product) }

  var search = Search { stacking, methods, budget: Budget(steps), eligible: proof_only(eligible) }
  search.visit([], eligible, []) catch OutOfSteps(_) { return (search.found, false) }

  (search.found, true)
}

fn measure(stacking: Stacking, price: Paise, stack: [OfferId], steps: Steps) -> Group {
  claim result.is_measured(stacking.sale, price) and is_permutation(result.cheapest.offers, stack)

  // If the search is cut short, only the bound that needs no search is given.
  claim result.lowest_possible == ordering.bound_on_orders(stacking, price, stack)
    or Budget.spend never failed OutOfSteps

  var cheapest = ordering.likely_cheapest(stacking, price, stack), allowance = Budget(steps)
  loop {
    proof ordering.reordering_keeps_bounds(stacking.sale, price, stack, cheapest.offers)
    cheaper = ordering.find_below(
      stacking,
      price,
      stack,
      cheapest.price,
      edit allowance,
    ) catch OutOfSteps(_) {
      return Group { cheapest, lowest_possible: ordering.bound_on_orders(stacking, price, stack) }
    }

    cheapest = cheaper else return Group { cheapest, lowest_possible: cheapest.price }
  }
}

type Search {
  stacking: read Stacking,
  methods: BitSet,  // Every stack can be paid by one of these.
  budget: Budget,
  found: List<List<OfferId>> = [],
  eligible: ProofOnly<List<OfferId>>,  // All of the product's offers.
}

// This is the Bron–Kerbosch search for maximal cliques. Both `candidates` and `passed` can join
// `chosen`, but the groups that have one of `passed` in them have already been found.
fn Search.visit(edit self, chosen: [OfferId], candidates: [OfferId], passed: [OfferId]) {
  spec sale = old @stacking.sale
  spec eligible = old @eligible
  proved require are_the_joiners(sale, eligible, chosen, candidates + passed)
  proved require are_done(sale, eligible, @found, chosen, passed)
  proved require payments.are_enough(@methods, sale, eligible)
  claim if succeeds { Budget.spend never failed OutOfSteps }
  claim identical(@stacking, old @stacking) and @eligible == eligible
  claim identical(@methods, old @methods)
  claim if succeeds {
    (old @found).is_prefix_of(@found) and is_covered(sale, eligible, @found, chosen)
  }

  if @has_nothing_new(chosen, candidates, passed) {
    proof passed_cover_all(sale, eligible, @found, chosen, candidates, passed, @methods)
    return
  }

  joiners = candidates + passed
  @budget.spend(chosen.size + joiners.size * candidates.size)
  pivot = joiners.min_by(joiner => candidates.count(id => @may_keep_out(id, joiner))) else {
    @found.push(chosen)
    proof none_can_join(sale, eligible, @found, chosen)
    return
  }

  // Every group from here on has the pivot in it, or else an offer that keeps the pivot out.
  var waiting = copy candidates, done = copy passed
  branches = candidates.filter(id => @may_keep_out(id, pivot))
  prove every id in candidates { branches.has(id) or leaves_room(sale, id, pivot) }
  for at, id in branches {
    // Every stack that adds one of `done` to `chosen` is already in a group.
    invariant are_done(sale, eligible, @found, chosen, done)
    invariant done == passed + branches[..at]
    invariant is_part_of(waiting + done, joiners) and is_part_of(joiners, waiting + done)

    waiting.retain(other => other != id)
    stack = chosen + [id]
    next_candidates = @stacking.additions(stack, waiting)
    next_passed = @stacking.additions(stack, done)
    spec found_before = @found
    prove every other in joiners { other == id or waiting.has(other) or done.has(other) }
    prove every other in joiners {
      if is_stack(sale, stack + [other]) and not stack.has(other) {
        next_candidates.has(other) or next_passed.has(other)
      }
    }

    proof joiners_narrow(sale, eligible, chosen, joiners, id, next_candidates + next_passed)
    proof done_stays_done(sale, eligible, @found, chosen, done, id, next_passed)
    @visit(stack, next_candidates, next_passed)
    proof one_more_is_done(sale, eligible, found_before, @found, chosen, done, id)
    done.push(id)
  }

  proof pivot_covers_the_rest(sale, eligible, @found, chosen, joiners, done, pivot)
}

// Returns true if, for each payment method, one of `passed` can join all that's in reach. The pivot
// can't see that if the offers' methods differ, and would try every subset of them.
fn Search.has_nothing_new(
  self,
  chosen: [OfferId],
  candidates: [OfferId],
  passed: [OfferId],
) -> Bool {
  claim if result {
    chosen.size > 0 and every method in 0..@stacking.sale.payments.size {
      if @methods.has(method) and all_take(@stacking.sale, chosen, method) {
        is_joined(@stacking.sale, chosen, candidates, passed, method)
      }
    }
  }

  if passed.is_empty() { return false }

  var methods = @stacking.shared_payments(chosen)
  methods.retain_all(@methods)
  methods.list().all(method => {
    in_reach = chosen + candidates.filter(id => @stacking.is_paid_by(id, method))
    @stacking.has_joiner(in_reach, passed)
  })
}

fn Search.may_keep_out(self, id: OfferId, pivot: OfferId) -> Bool {
  claim if pivot < @stacking.sale.offers.size {
    result == not leaves_room(@stacking.sale, id, pivot)
  }

  id == pivot or not @stacking.can_pair(id, pivot) or @stacking.narrows_payments(id, pivot)
}
