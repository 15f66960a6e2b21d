// Finds signs that rules were lost: files that have none, and rules that are valid but have no
// effect. An offer that's left out makes a sale look safer than it is.
import ./catalog { Product }
import ./sale { Sale }

pub fn find(sale: Sale, products: [Product]) -> List<Text> {
  var warnings = sale.empty_files.map(name => "{name} has no rules")
  if sale.offers.is_empty() { warnings.push("the sale has no offers") }

  for offer in sale.offers {
    for category in offer.categories + offer.exceptions {
      if not products.any(product => category.covers(product.category)) {
        warnings.push("{offer.name} names {category.describe()}, which has no products")
      }
    }

    if not offer.days.overlaps(sale.days) {
      warnings.push("{offer.name} wasn't checked, since its dates are outside the sale")
    } else if not products.any(product => offer.covers(product)) {
      warnings.push("{offer.name} applies to no product")
    }
  }

  warnings
}
