// Bounds a stack's price without trying its orders.
part proofs/bound

import ./discount { Discount, Rounding }
import ./money { Paise, Rate, full_rate }

pub spec fn price_after(price: Paise, order: [Discount], rounding: Rounding) -> Paise {
  claim result <= price
  decreases order.size

  if order.size == 0 {
    price
  } else {
    price_after(order[0].apply(price, rounding), order[1..], rounding)
  }
}

// Whether no order of these discounts takes `price` below `least`.
pub spec fn is_bound(least: Int, price: Paise, discounts: [Discount], rounding: Rounding) -> Bool {
  opaque

  every order: [Discount] {
    if is_permutation(order, discounts) { least <= price_after(price, order, rounding) }
  }
}

// Whether `generous` takes off at least as much as `discount`, from any price up to `top`.
pub spec fn stands_in_for(
  generous: Discount,
  discount: Discount,
  top: Paise,
  rounding: Rounding,
) -> Bool {
  every price: Paise {
    if price <= top {
      generous.amount_off(price, rounding) >= discount.amount_off(price, rounding)
    }
  }
}

// A discount acts like a percentage below the price at which it reaches its cap, and like a flat
// amount above. Sorting by this key puts the highest such price first and flat amounts last, which
// is usually the cheapest order.
pub fn precedence(discount: Discount) -> Int {
  match discount {
    :percent(rate, some(cap)) if rate > 0 => -(cap * full_rate / rate)
    :percent(_, _) => Int.min_value()
    :flat(_) => 1
  }
}

// Returns a price that no order of these discounts goes below.
pub fn lowest_price(price: Paise, discounts: [Discount], rounding: Rounding) -> Paise {
  claim is_bound(result, price, discounts, rounding)

  relaxed_price(price, discounts.sorted_by(each => precedence(each)), rounding)
}

// Each discount is made more generous in one of two ways. It loses its cap and gains a paisa for
// rounding, or it becomes the flat amount that it would take off the full price. Exact percentages
// commute, and flat amounts do the most when they come last, so there's then one worst order.
// The order given only decides how tight the bound is.
fn relaxed_price(price: Paise, discounts: [Discount], rounding: Rounding) -> Paise {
  claim every order: [Discount] {
    if is_permutation(order, discounts) { result <= price_after(price, order, rounding) }
  }

  var scaled: Paise = price, flat_total = 0
  spec var all_kept: [Int] = []
  spec var all_flats: [Int] = []
  for at, discount in discounts {
    invariant are_relaxed(discounts[..at], all_kept, all_flats, price, rounding)
    invariant flat_total == all_flats.sum() and 0 <= flat_total <= scaled

    // `scaled` is at most what the rates would leave with no rounding.
    invariant scaled * scale(at) <= price * product(all_kept)

    (kept, flat) = relax(discount, price, scaled, rounding)
    proof rounds_down(scaled, kept, scale(at), price, product(all_kept))
    scaled = scaled * kept / full_rate
    flat_total += flat
    if flat_total >= scaled { return 0 }

    spec all_kept = all_kept + [kept]
    spec all_flats = all_flats + [flat]
  }

  prove every order: [Discount] {
    if is_permutation(order, discounts) {
      scaled - flat_total <= price_after(price, order, rounding)
    }
  } by {
    if is_permutation(order, discounts) {
      any_order(order, discounts, all_kept, all_flats, price, price, rounding)
    }
  }

  scaled - flat_total
}

// Returns a rate of the price to keep and a flat amount, which together are at least as generous
// as the discount. Either choice is sound, and the tighter one depends on whether the cap binds at
// `scaled`.
fn relax(discount: Discount, price: Paise, scaled: Paise, rounding: Rounding) -> (Rate, Paise) {
  claim is_relaxed(discount, result.0, result.1, price, rounding)

  if discount is :percent(rate, cap) and scaled * rate <= (cap else price) * full_rate {
    (full_rate - rate, 1)
  } else {
    (full_rate, discount.amount_off(price, rounding))
  }
}

// Returns one discount that can stand in for a choice between two, on any price up to `price`.
pub fn either(a: Discount, b: Discount, price: Paise, rounding: Rounding) -> Discount {
  claim stands_in_for(result, a, price, rounding) and stands_in_for(result, b, price, rounding)

  most = max(a.amount_off(price, rounding), b.amount_off(price, rounding))
  match (a, b) {
    (:percent(rate, _), :percent(other, _)) => :percent(max(rate, other), most)
    else => :flat(most)
  }
}
