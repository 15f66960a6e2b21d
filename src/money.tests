test "amounts are read as people write them" {
  expect parse_rupees("499") == 49_900
  expect parse_rupees("₹1,499.5") == 149_950
  expect parse_rupees("Rs. 0.07") == 7
  expect parse_rupees(each("1,50,000", "150,000", "Rs 150000.00")) == 15_000_000
}

test "a doubtful amount is refused" {
  expect parse_rupees(
    each("", "₹", "-5", "+5", "1e3", "1.5e1", "1.005", "1,50", ",500", "5.", "1 0")
  ) is none
  expect parse_rupees(each("1000000000000.01", "99999999999999999999999")) is none
}

test "a point isn't taken where it may mark thousands, nor a comma where it may be a point" {
  expect parse_rupees(each("1.500", "0,900", "1,000,00,000")) is none
}

test "amounts are written in lakhs and crores" {
  expect rupees(5) == "₹0.05"
  expect rupees(99_900) == "₹999.00"
  expect rupees(100_000) == "₹1,000.00"
  expect rupees(1_234_567_890) == "₹1,23,45,678.90"
}

test "a percentage has at most two places, and is at most 100" {
  expect parse_rate("12.5%") == 1250
  expect parse_rate("100%") == full_rate
  expect parse_rate(each("100.01%", "0.125%", "12", "%", "-1%")) is none
  expect percent(1000) == "10%"
}

test "what's written reads back" (amount: Paise, rate: Rate) {
  expect parse_rupees(rupees(amount)) == amount
  expect parse_rate(percent(rate)) == rate
}
