// Finds the stacks that take one product below its floor.
//
// A stack is dangerous if some order of it breaks the floor, and no smaller part of it does. Every
// purchase that breaks the floor then has a dangerous stack among its offers.
part proofs/floors

import ./budget { Budget, OutOfSteps, Steps }
import ./catalog { Product }
import ./checkout { is_drawn_from, is_part_of, is_safe, price_paid }
import ./compatibility { is_stack }
import ./ordering { Order, keeps_to }
import ./sale { OfferId, Purchase, Sale }
import ./stacking { Stacking }

pub type StackLimit = Int where it >= 1
pub data Limits { steps: Steps, stacks: StackLimit }

// Why a search was left unfinished.
pub type Stop = out_of_steps | too_many_stacks

pub type Verdict = safe | breaks_floor | undecided

pub type Outcome {
  pub readonly breaches: List<Order>,  // One for each dangerous stack that was found.
  pub readonly stop: Stop?,
}

pub fn Outcome.verdict(self) -> Verdict {
  if not @breaches.is_empty() { :breaks_floor } else if @stop is none { :safe } else { :undecided }
}

pub fn check(stacking: Stacking, product: Product, limits: Limits) -> Outcome {
  // If a product is called safe, no purchase of it costs less than its floor.
  claim if result.verdict() is :safe { is_safe(stacking.sale, product) }

  // An unfinished search is always flagged, and never certifies the product.
  claim if result.stop is none {
    Search.run returned _
      and Budget.spend never failed OutOfSteps
      and Search.record never failed TooManyStacks
  }

  claim if result.verdict() is :safe { Search.run returned _ and result.breaches.is_empty() }

  goal: Goal = :dangerous_stacks(limits.stacks)
  var search = Search { stacking, product, goal, budget: Budget(limits.steps) }
  eligible = stacking.offers_for(product)
  search.run(eligible) catch e {
    stop: Stop = match e {
      OutOfSteps(_) => :out_of_steps
      TooManyStacks(_) => :too_many_stacks
      FloorBreaks(_) => panic("a search for dangerous stacks goes on past a breach")
    }

    return Outcome { breaches: search.breaches.values(), stop }
  }

  proof if search.breaches.is_empty() { clear_is_safe(stacking.sale, product, eligible, product) }
  Outcome { breaches: search.breaches.values(), stop: none }
}

// Says whether these offers can break the floor. It searches as `check` would if the product had no
// others, but stops at the first breach.
pub fn decide(stacking: Stacking, product: Product, offers: [OfferId], steps: Steps) -> Verdict {
  claim if result is :safe { is_clear(stacking.sale, product, [], offers) }
  claim if result is :safe {
    Search.run returned _ and Budget.spend never failed OutOfSteps
  }

  verdict_of(stacking, product, steps, (edit search) => search.run(offers))
}

// Like `decide` for `kept` and `id`, but takes `kept` to be safe, and only tries the stacks with
// `id`.
pub fn decide_addition(
  stacking: Stacking,
  product: Product,
  kept: [OfferId],
  id: OfferId,
  steps: Steps,
) -> Verdict {
  verdict_of(stacking, product, steps, (edit search) => search.run_with(id, kept))
}

// Runs a search that ends at its first breach. `visit` says which stacks it tries.
fn verdict_of(
  stacking: Stacking,
  product: Product,
  steps: Steps,
  visit: fn(edit Search) fails OutOfSteps | FloorBreaks | TooManyStacks,
) -> Verdict {
  var search = Search { stacking, product, goal: :first_breach, budget: Budget(steps) }
  visit(edit search) catch e {
    return match e {
      OutOfSteps(_) => :undecided
      FloorBreaks(_) => :breaks_floor
      TooManyStacks(_) => panic("a search for the first breach lists no stacks")
    }
  }

  :safe
}

// A search for the first breach ends with FloorBreaks if there is one. A search for dangerous
// stacks lists them, and ends with TooManyStacks if there are more than its limit.
type Goal = first_breach | dangerous_stacks(limit: StackLimit)

data FloorBreaks {}
data TooManyStacks {}

type Search {
  stacking: read Stacking,
  product: read Product,
  goal: Goal,
  budget: Budget,
  breaches: Map<List<OfferId>, Order> = Map(),  // By their sorted offers.
}
  claim match @goal {
    :first_breach => @breaches.size == 0
    :dangerous_stacks(limit) => @breaches.size <= limit
  }
  claim every method {
    identical(@stacking, old @stacking)
      and @product == old @product
      and @goal == old @goal
      and @breaches.size >= old @breaches.size
  }

fn Search.run(edit self, eligible: [OfferId]) {
  claim if succeeds and @breaches.is_empty() { is_clear(@stacking.sale, @product, [], eligible) }

  if @product.price < @product.floor {
    return @on_breach(Order { offers: [], price: @product.price })
  }

  candidates = @largest_first(eligible)
  @extend([], candidates)
  proof if @breaches.is_empty() {
    order_is_ignored(@stacking.sale, @product, eligible, candidates)
  }
}

// Visits the stacks that have `id` and some of `others`.
fn Search.run_with(edit self, id: OfferId, others: [OfferId]) {
  if @find_breach([id]) is some(breach) { return @on_breach(breach) }

  @extend([id], @largest_first(@stacking.additions([id], others)))
}

// In this order, the bound falls quickly and short stacks are found early.
fn Search.largest_first(self, offers: [OfferId]) -> List<OfferId> {
  claim is_permutation(result, offers)

  offers.sorted_by(id => @stacking.price_after(@product.price, [id]))
}

// Visits the stacks that add some of `candidates` to `chosen`, which keeps to the floor by itself.
fn Search.extend(edit self, chosen: [OfferId], candidates: [OfferId]) {
  spec sale = old @stacking.sale
  spec product = old @product
  proved require keeps_to(product.floor, sale, product.price, chosen)
  claim if succeeds { Budget.spend never failed OutOfSteps }
  claim if succeeds { Search.record never failed TooManyStacks }
  claim if succeeds and @breaches.is_empty() { is_clear(sale, product, chosen, candidates) }

  for at, id in candidates {
    invariant if @breaches.is_empty() and is_clear(sale, product, chosen, candidates[at..]) {
      is_clear(sale, product, chosen, candidates)
    }

    in_reach = chosen + candidates[at..]
    @budget.spend(in_reach.size)
    if @stacking.bound_on_stacks(@product.price, in_reach) >= @product.floor { return }

    stack = chosen + [id]
    if @find_breach(stack) is some(breach) {
      @on_breach(breach)
    } else {
      additions = @stacking.additions(stack, candidates[at + 1..])
      @extend(stack, additions)
      proof if @breaches.is_empty() {
        with_or_without(sale, product, chosen, candidates, at, additions)
      }
    }
  }
}

fn Search.find_breach(edit self, stack: [OfferId]) -> Order? {
  ordering.find_below(@stacking, @product.price, stack, @product.floor, edit @budget)
}

fn Search.on_breach(edit self, breach: Order) {
  claim if succeeds { not @breaches.is_empty() }

  match @goal {
    :first_breach => fail FloorBreaks {}
    :dangerous_stacks(limit) => @record_essentials(breach, limit)
  }
}

// Records a breach without the offers that it doesn't need.
fn Search.record_essentials(edit self, breach: Order, limit: StackLimit) {
  proved require @goal == :dangerous_stacks(limit)
  claim if succeeds { not @breaches.is_empty() }

  var smallest = breach
  for spare in reverse breach.offers {
    without = @find_breach(smallest.offers.filter(id => id != spare)) catch e {
      // The floor is known to break, and that mustn't be lost for want of steps.
      if @breaches.is_empty() { @record(smallest, limit) }
      fail e
    }

    if without is some(smaller) { smallest = smaller }
  }

  @record(smallest, limit)
}

fn Search.record(edit self, breach: Order, limit: StackLimit) {
  proved require @goal == :dangerous_stacks(limit)
  claim if succeeds { not @breaches.is_empty() }

  // A full list can't drop a stack quietly.
  claim if succeeds { @breaches.has(breach.offers.sorted()) }

  stack = breach.offers.sorted()
  if @breaches.has(stack) { return }
  if @breaches.size == limit { fail TooManyStacks {} }

  @breaches[stack] = breach
}
