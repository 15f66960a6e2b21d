test "each rounding, below a half, at a half and above it" {
  prices: List<Paise> = [20, 24, 25, 35, 26]
  expect prices.map(price => share(price, 1000, :down)) == [2, 2, 2, 3, 2]
  expect prices.map(price => share(price, 1000, :up)) == [2, 3, 3, 4, 3]
  expect prices.map(price => share(price, 1000, :half_up)) == [2, 2, 3, 4, 3]
  expect prices.map(price => share(price, 1000, :half_even)) == [2, 2, 2, 4, 3]
}

test "a discount stops at its cap, and at the whole price" {
  expect Discount.percent(1000, 500).apply(4000, :down) == 3600
  expect Discount.percent(1000, 500).apply(9000, :down) == 8500
  expect Discount.flat(500).apply(300, :down) == 0
  expect Discount.percent(full_rate, none).apply(money.max_paise, each(Rounding.all)) == 0
}

test "a discount describes itself" {
  expect Discount.percent(1250, 150_000).describe() == "12.5% off up to ₹1,500.00"
  expect Discount.flat(5000).describe() == "₹50.00 off"
}
