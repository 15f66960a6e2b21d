// Finds the largest groups of offers that can apply to one product together, and bounds the price
// that each leaves. A group is one that no other offer can join, so every stack is part of one.
import ./budget { Budget, OutOfSteps, Steps }
import ./catalog { Product }
import ./checkout { price_paid }
import ./floors { Verdict }
import ./money { Paise }
import ./ordering { Order, keeps_to }
import ./sale { OfferId, Sale }
import ./stacking { Stacking }

// The group's lowest price is somewhere from `lowest_possible` to `cheapest.price`.
pub data Group { cheapest: Order, lowest_possible: Paise }

pub type Survey {
  pub readonly product: Product,
  pub readonly groups: List<Group>,  // With the cheapest first.
  pub readonly has_every_group: Bool,
  pub readonly sale: ProofOnly<Sale>,
}
  claim every group in @groups { group.is_measured(@sale, @product.price) }

// No order of the group's offers, or of some of them, goes below `lowest_possible`, and
// `cheapest` really costs what it says.
spec fn Group.is_measured(self, sale: Sale, list_price: Paise) -> Bool {
  keeps_to(@lowest_possible, sale, list_price, @cheapest.offers)
    and @cheapest.price == price_paid(sale, list_price, @cheapest.offers)
}

pub fn Group.is_exact(self) -> Bool { @lowest_possible == @cheapest.price }

pub fn Survey.verdict(self) -> Verdict {
  claim if result is :safe {
    @has_every_group and every group in @groups { group.lowest_possible >= @product.floor }
  }

  if @groups.any(group => group.cheapest.price < @product.floor) { return :breaks_floor }
  if @groups.any(group => group.lowest_possible < @product.floor) { return :undecided }

  if @has_every_group { :safe } else { :undecided }
}

// Listing the groups may take `steps`, and their orders then share as many again.
pub fn survey(stacking: Stacking, product: Product, steps: Steps) -> Survey {
  claim if result.has_every_group { list_groups returned (_, true) }
  claim result.sale == stacking.sale and result.product == product

  (stacks, has_every_group) = list_groups(stacking, product, steps)
  groups = stacks.map(stack => measure(stacking, product.price, stack, steps / stacks.size))
  Survey {
    product,
    groups: groups.sorted_by(group => group.cheapest.price),
    has_every_group,
    sale: proof_only(stacking.sale),
  }
}

// Returns the groups that were found, and whether that's all of them.
fn list_groups(stacking: Stacking, product: Product, steps: Steps) -> (List<List<OfferId>>, Bool) {
  claim if result.1 { Budget.spend never failed OutOfSteps }

  var search = Search { stacking, budget: Budget(steps) }
  search.visit([], stacking.offers_for(product), []) catch OutOfSteps(_) {
    return (search.found, false)
  }

  (search.found, true)
}

fn measure(stacking: Stacking, price: Paise, stack: [OfferId], steps: Steps) -> Group {
  claim result.is_measured(stacking.sale, price) and is_permutation(result.cheapest.offers, stack)

  // If the search is cut short, only the bound that needs no search is given.
  claim result.lowest_possible == ordering.lowest_possible(stacking, price, stack)
    or Budget.spend never failed OutOfSteps

  var cheapest = ordering.likely_cheapest(stacking, price, stack), allowance = Budget(steps)
  loop {
    invariant cheapest.is_of(stacking.sale, price, stack)

    proof ordering.reordering_keeps_bounds(stacking.sale, price, stack, cheapest.offers)
    cheaper = ordering.find_below(
      stacking,
      price,
      stack,
      cheapest.price,
      edit allowance,
    ) catch OutOfSteps(_) {
      return Group { cheapest, lowest_possible: ordering.lowest_possible(stacking, price, stack) }
    }

    cheapest = cheaper else return Group { cheapest, lowest_possible: cheapest.price }
  }
}

type Search { stacking: read Stacking, budget: Budget, found: List<List<OfferId>> = [] }

// This is the Bron–Kerbosch search for maximal cliques. Both `candidates` and `passed` can join
// `chosen`, but the groups that have one of `passed` in them have already been found.
fn Search.visit(edit self, chosen: [OfferId], candidates: [OfferId], passed: [OfferId]) {
  claim if succeeds { Budget.spend never failed OutOfSteps }

  joiners = candidates + passed
  @budget.spend(chosen.size + joiners.size * candidates.size)
  pivot = joiners.min_by(joiner => candidates.count(id => @may_keep_out(id, joiner))) else {
    @found.push(chosen)
    return
  }

  // Every group from here on has the pivot in it, or else an offer that keeps the pivot out.
  var waiting = copy candidates, done = copy passed
  for id in candidates.filter(id => @may_keep_out(id, pivot)) {
    waiting.retain(other => other != id)
    stack = chosen + [id]
    @visit(stack, @stacking.additions(stack, waiting), @stacking.additions(stack, done))
    done.push(id)
  }
}

fn Search.may_keep_out(self, id: OfferId, pivot: OfferId) -> Bool {
  id == pivot or not @stacking.can_pair(id, pivot) or @stacking.narrows_payments(id, pivot)
}
