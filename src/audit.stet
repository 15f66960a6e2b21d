// All that `check` finds out about a sale.
import ./catalog { Product }
import ./pairs { Pair }
import ./sale { Sale }
import ./stacking { Stacking }

pub type Audit {
  pub readonly sale: Sale,
  pub readonly products: List<Product>,
  pub readonly pairs: List<Pair>,
}

pub fn run(stacking: Stacking, take products: List<Product>) -> Audit {
  Audit { sale: stacking.sale, pairs: pairs.find(stacking, products), products }
}
