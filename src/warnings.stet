// Finds rules that are valid but have no effect. They may be typing mistakes, and an offer that's
// left out by one makes a sale look safer than it is.
import ./catalog { Product }
import ./sale { Sale }

pub fn find(sale: Sale, products: [Product]) -> List<Text> {
  var warnings = List<Text>()
  for offer in sale.offers {
    for category in offer.categories + offer.exceptions {
      if not products.any(product => category.covers(product.category)) {
        warnings.push("{offer.name} names {category.describe()}, which has no products")
      }
    }

    if not offer.days.overlaps(sale.days) {
      warnings.push("{offer.name} wasn't checked, since its dates are outside the sale")
    } else if not products.any(product => offer.covers(product)) {
      warnings.push("{offer.name} applies to no product")
    }
  }

  warnings
}
