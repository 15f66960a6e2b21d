// Bounds a stack's price without trying its orders.
import ./discount { Discount, Rounding }
import ./money { Paise, full_rate }

pub spec fn price_after(price: Paise, order: [Discount], rounding: Rounding) -> Paise {
  decreases order.size

  if order.size == 0 {
    price
  } else {
    price_after(order[0].apply(price, rounding), order[1..], rounding)
  }
}

// A discount acts like a percentage below the price at which it reaches its cap, and like a flat
// amount above. Sorting by this key puts the highest such price first and flat amounts last, which
// is usually the cheapest order.
pub fn precedence(discount: Discount) -> Int {
  match discount {
    :percent(rate, some(cap)) if rate > 0 => -(cap * full_rate / rate)
    :percent(_, _) => Int.min_value()
    :flat(_) => 1
  }
}

// Returns a price that no order of these discounts goes below.
pub fn lowest_price(price: Paise, discounts: [Discount], rounding: Rounding) -> Paise {
  tested claim result <= price_after(price, discounts, rounding)

  relaxed_price(price, discounts.sorted_by(each => precedence(each)), rounding)
}

// Each discount is made more generous in one of two ways. It loses its cap and gains a paisa for
// rounding, or it becomes the flat amount that it would take off the full price. Exact percentages
// commute, and flat amounts do the most when they come last, so there's then one worst order.
// Either way is sound for any discount. The order given only decides how tight the bound is.
fn relaxed_price(price: Paise, discounts: [Discount], rounding: Rounding) -> Paise {
  var scaled: Paise = price, flat_total = 0
  for discount in discounts {
    if discount is :percent(rate, cap) and scaled * rate <= (cap else price) * full_rate {
      scaled = scaled * (full_rate - rate) / full_rate
      flat_total += 1
    } else {
      flat_total += discount.amount_off(price, rounding)
    }

    if flat_total >= scaled { return 0 }
  }

  scaled - flat_total
}

// Returns one discount that can stand in for a choice between two, on any price up to `price`.
pub fn either(a: Discount, b: Discount, price: Paise, rounding: Rounding) -> Discount {
  claim every lower: Paise {
    if lower <= price {
      result.amount_off(lower, rounding)
        >= max(a.amount_off(lower, rounding), b.amount_off(lower, rounding))
    }
  }

  most = max(a.amount_off(price, rounding), b.amount_off(price, rounding))
  match (a, b) {
    (:percent(rate, _), :percent(other, _)) => :percent(max(rate, other), most)
    else => :flat(most)
  }
}
