test "the bound is within a few paise when one order is plainly the cheapest" {
  stack: List<Discount> = [
    :flat(5000),
    :percent(1000, none),
    :percent(5000, 10_000),
    :percent(2000, none),
  ]
  expect lowest_price(100_000, stack, :down) == 100_000 * 9 * 8 / 100 - 10_000 - 5000 - 2
}

test "the bound with no discounts, and with too many" {
  expect lowest_price(500, [], :up) == 500
  expect lowest_price(money.max_paise, List.filled(100_000, :flat(money.max_paise)), :up) == 0
}

test "the bound is no higher than the price in the order given" (
  price: Paise,
  stack: List<Discount>,
  rounding: Rounding,
) {
  var left = price
  for discount in stack { left = discount.apply(left, rounding) }
  expect lowest_price(price, stack, rounding) <= left
}

test "a choice of percentages takes the larger rate and the larger amount" {
  expect either(:percent(2000, 100), :percent(500, none), 10_000, :down) == :percent(2000, 500)
  expect either(:flat(700), :percent(500, none), 10_000, :down) == :flat(700)
}
