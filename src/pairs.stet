// Finds the pairs of offers whose order changes a price.
import ./catalog { Product }
import ./money { Paise }
import ./receipt { Receipt }
import ./sale { OfferId, Sale }
import ./stacking { Stacking }

pub data Pair {
  product_count: Int,
  widest: Gap,  // The largest gap on any product.
}

// On this product, applying `first` before `second` is cheaper by `size`.
pub data Gap { product: Size, first: OfferId, second: OfferId, size: Paise }

// Returns the pairs with the largest gap first.
pub fn find(stacking: Stacking, products: [Product]) -> List<Pair> {
  var pairs = Map<(OfferId, OfferId), Pair>()
  for index, product in products {
    ids = stacking.offers_for(product)
    for at, a in ids {
      for b in ids[at + 1..] {
        if not stacking.can_pair(a, b) { continue }

        difference =
          stacking.price_after(product.price, [b, a]) - stacking.price_after(product.price, [a, b])
        if difference == 0 { continue }

        (first, second) = if difference > 0 { (a, b) } else { (b, a) }
        gap = Gap { product: index, first, second, size: difference.abs() }
        edit pair = pairs.get_or_insert((a, b), Pair { product_count: 0, widest: gap })
        pair.product_count += 1
        if gap.size > pair.widest.size { pair.widest = gap }
      }
    }
  }

  pairs.values().sorted_by(pair => -pair.widest.size)
}

// Returns one purchase in both orders, with the cheaper first.
pub fn Gap.examples(self, sale: Sale, products: [Product]) -> (Receipt, Receipt) {
  claim result.0.is_example_of(sale, products[@product], [@first, @second])
  claim result.1.is_example_of(sale, products[@product], [@second, @first])
  claim result.0.total < result.1.total

  cheaper = receipt.example(sale, products[@product], [@first, @second])
  dearer = receipt.example(sale, products[@product], [@second, @first])
  if cheaper.total >= dearer.total { panic("the order of a reported pair changes the price") }

  (cheaper, dearer)
}
