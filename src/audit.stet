// All that `check` finds out about a sale.
import parallel
import ./catalog { Product }
import ./checkout { is_safe }
import ./floors { Limits, Outcome, Verdict }
import ./money { Paise }
import ./ordering { Order }
import ./pairs { Pair }
import ./receipt { Receipt }
import ./sale { OfferId, Sale }
import ./stacking { Stacking }
import ./warnings
import ./withhold_file { UnknownSku }

pub type Audit {
  pub readonly sale: Sale,
  pub readonly products: List<Product>,
  pub readonly outcomes: List<Outcome>,  // One for each product.
  pub readonly dangers: List<Danger>,
  pub readonly pairs: List<Pair>,
  pub readonly warnings: List<Text>,
}
  // If a product is called safe, no purchase of it costs less than its floor.
  claim @outcomes.size == @products.size
  claim every index, outcome in @outcomes {
    if outcome.verdict() is :safe { is_safe(@sale, @products[index]) }
  }

// A dangerous stack, and the products whose floors it breaks.
pub data Danger { products: List<Size>, deepest: Breach }

pub data Breach { product: Size, order: Order, shortfall: Paise }

pub fn run(
  stacking: Stacking,
  take products: List<Product>,
  limits: Limits,
  unknown_skus: [UnknownSku] = [],
) -> Audit {
  // No product is left out of the verdict on the sale.
  claim result.products == old products and result.sale == stacking.sale
  claim result.warnings.is_empty()
    == (warnings.nothing_is_lost(stacking.sale, result.products) and unknown_skus.size == 0)
  claim every index, product in result.products {
    result.outcomes[index] == floors.check(stacking, product, limits)
  }

  outcomes = parallel.map(products, product => floors.check(stacking, product, limits))
  Audit {
    sale: stacking.sale,
    dangers: group_by_stack(products, outcomes),
    pairs: pairs.find(stacking, products),
    warnings: warnings.find(stacking, products, unknown_skus),
    products,
    outcomes,
  }
}

// Returns the stacks that affect the most products first.
fn group_by_stack(products: [Product], outcomes: [Outcome]) -> List<Danger> {
  var dangers = Map<List<OfferId>, Danger>()
  for product, outcome in outcomes {
    for order in outcome.breaches {
      breach = Breach { product, order, shortfall: products[product].floor - order.price }
      edit danger =
        dangers.get_or_insert(order.offers.sorted(), Danger { products: [], deepest: breach })
      danger.products.push(product)
      if breach.shortfall > danger.deepest.shortfall { danger.deepest = breach }
    }
  }

  dangers.values().sorted_by(danger => (-danger.products.size, -danger.deepest.shortfall))
}

pub fn Audit.example(self, breach: Breach) -> Receipt {
  claim result.is_example_of(@sale, @products[breach.product], breach.order.offers)
  claim result.total < result.purchase.product.floor

  example = receipt.example(@sale, @products[breach.product], breach.order.offers)
  if example.total >= example.purchase.product.floor { panic("a dangerous stack breaks the floor") }

  example
}

pub fn Audit.count(self, verdict: Verdict) -> Size {
  @outcomes.count(each => each.verdict() == verdict)
}

pub fn Audit.has_warnings(self) -> Bool { not @warnings.is_empty() }

// The verdict on the whole sale.
pub fn Audit.verdict(self) -> Verdict {
  claim if result is :safe {
    every product in @products { is_safe(@sale, product) }
  }

  claim (result is :safe) == @outcomes.all(each => each.stop is none and each.breaches.is_empty())
  claim (result is :breaks_floor) == @outcomes.any(each => not each.breaches.is_empty())

  if @outcomes.any(each => each.verdict() is :breaks_floor) { return :breaks_floor }
  if @outcomes.any(each => each.verdict() is :undecided) { return :undecided }

  :safe
}

pub fn Audit.products_where(self, is_wanted: fn(Outcome) -> Bool) -> List<Size> {
  List.filled_by(@outcomes.size, index => Size(index)).filter(index => is_wanted(@outcomes[index]))
}

pub fn Audit.skus(self, products: [Size]) -> List<Text> {
  products.map(index => @products[index].sku)
}
