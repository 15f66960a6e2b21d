// Why `relaxed_price` is a bound for every order.
part of bound

// The discount leaves at least `kept` ten-thousandths of any price up to `top`, less `flat`.
spec fn is_relaxed(
  discount: Discount,
  kept: Int,
  flat: Int,
  top: Paise,
  rounding: Rounding,
) -> Bool {
  0 <= kept <= 10_000 and flat >= 0 and every price: Paise {
    if price <= top {
      (discount.apply(price, rounding) + flat) * 10_000 >= price * kept
    }
  }
}

spec fn are_relaxed(
  discounts: [Discount],
  kept: [Int],
  flats: [Int],
  top: Paise,
  rounding: Rounding,
) -> Bool {
  kept.size == discounts.size
    and flats.size == discounts.size
    and every i in 0..discounts.size { is_relaxed(discounts[i], kept[i], flats[i], top, rounding) }
}

spec fn product(factors: [Int]) -> Int {
  if factors.size == 0 {
    1
  } else {
    product(factors[..factors.size - 1]) * factors[factors.size - 1]
  }
}

// The denominator of a product of `count` rates.
spec fn scale(count: Int) -> Int {
  claim result >= 1

  if count <= 0 { 1 } else { scale(count - 1) * 10_000 }
}

proof fn product_without(factors: [Int], at: Int) {
  require 0 <= at < factors.size
  claim product(factors) == factors[at] * product(factors.without(at))

  last = factors.size - 1
  if at < last { product_without(factors[..last], at) }
}

proof fn product_is_a_fraction(factors: [Int]) {
  require every factor in factors { 0 <= factor <= 10_000 }
  claim 0 <= product(factors) <= scale(factors.size)

  if factors.size > 0 { product_is_a_fraction(factors[..factors.size - 1]) }
}

proof fn one_step(price: Int, next: Int, kept: Int, flat: Int, rest: Int, whole: Int, end: Int) {
  require 0 <= rest <= whole, flat >= 0
  require (next + flat) * 10_000 >= price * kept, end * whole >= next * rest
  claim (end + flat) * (whole * 10_000) >= price * (kept * rest)
}

// Whatever the order, the price is at least what all the rates leave, less all the flat amounts.
proof fn any_order(
  order: [Discount],
  discounts: [Discount],
  kept: [Int],
  flats: [Int],
  price: Paise,
  top: Paise,
  rounding: Rounding,
) {
  require is_permutation(order, discounts), price <= top
  require are_relaxed(discounts, kept, flats, top, rounding)
  claim (price_after(price, order, rounding) + flats.sum()) * scale(kept.size)
    >= price * product(kept)
  decreases order.size

  permutation_size(order, discounts)
  if order.size > 0 {
    permutation_has_same_items(order, discounts)
    at = discounts.find(order[0]) else 0
    prove discounts[at] == order[0]
    next = order[0].apply(price, rounding)
    prove is_permutation(order[1..], discounts.without(at))
    any_order(
      order[1..],
      discounts.without(at),
      kept.without(at),
      flats.without(at),
      next,
      top,
      rounding,
    )
    product_without(kept, at)
    product_is_a_fraction(kept.without(at))
    end = price_after(next, order[1..], rounding) + flats.without(at).sum()
    one_step(price, next, kept[at], flats[at], product(kept.without(at)), scale(kept.size - 1), end)
  }
}

proof fn rounds_down(scaled: Int, kept: Int, whole: Int, price: Int, so_far: Int) {
  require scaled >= 0, kept >= 0, whole >= 1, scaled * whole <= price * so_far
  claim (scaled * kept / 10_000) * (whole * 10_000) <= price * (so_far * kept)
}

pub proof fn holds_after_one(
  least: Int,
  price: Paise,
  discounts: [Discount],
  at: Int,
  rounding: Rounding,
) {
  require 0 <= at < discounts.size <= 1 << 48, is_bound(least, price, discounts, rounding)
  claim is_bound(least, discounts[at].apply(price, rounding), discounts.without(at), rounding)

  next = discounts[at].apply(price, rounding)
  prove every rest: [Discount] {
    if is_permutation(rest, discounts.without(at)) { least <= price_after(next, rest, rounding) }
  } by {
    prove is_permutation([discounts[at]] + rest, discounts)
  }
}
