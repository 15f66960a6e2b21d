test "amounts are read as people write them" {
  expect parse_rupees("499") == 49_900
  expect parse_rupees("₹1,499.5") == 149_950
  expect parse_rupees("Rs. 0.07") == 7
  expect parse_rupees(each("1,50,000", "150,000", "Rs 150000.00")) == 15_000_000
}

test "a doubtful amount is refused" {
  expect parse_rupees(
    each("", "₹", "-5", "+5", "1e3", "1.5e1", "1.005", "1,50", ",500", "5.", "1 0")
  ) is none
  expect parse_rupees(each("1000000000000.01", "99999999999999999999999")) is none
}

test "a point isn't taken where it may mark thousands, nor a comma where it may be a point" {
  expect parse_rupees(each("1.500", "0,900", "1,000,00,000")) is none
}

// Puts a comma before each digit whose bit is set in `mask`, counting from the second.
fn with_commas_at(digits: Str, mask: Int) -> Text {
  var text = ""
  for at, digit in digits.bytes {
    if at > 0 and (mask >> (at - 1)) % 2 == 1 { text.push(',') }
    text.push_char(Char(digit))
  }

  text
}

test "of all the ways to punctuate a number, only the usual ones are read" {
  digits = each("1234567890", "0123456789")[..each(1..=10)]
  number = digits.to_int() else panic("they're digits")
  indian = rupees(number * 100).replace("₹", "").replace(".00", "")
  for mask in 0..(1 << (digits.size - 1)) {
    whole = with_commas_at(digits, mask)
    is_usual = whole == digits or whole == indian or whole == number.with_commas()
    for places in 0..=4 {
      text = if places == 0 { whole } else { "{whole}.{"0".repeat(places)}" }
      expect parse_rupees(text) == if is_usual and places <= 2 { number * 100 } else { none }
    }
  }
}

test "amounts are written in lakhs and crores" {
  expect rupees(5) == "₹0.05"
  expect rupees(99_900) == "₹999.00"
  expect rupees(100_000) == "₹1,000.00"
  expect rupees(1_234_567_890) == "₹1,23,45,678.90"
}

test "a percentage has at most two places, and is at most 100" {
  expect parse_rate("12.5%") == 1250
  expect parse_rate("100%") == full_rate
  expect parse_rate(each("100.01%", "0.125%", "12", "%", "-1%")) is none
  expect percent(1000) == "10%"
}

test "what's written reads back" (amount: Paise, rate: Rate) {
  expect parse_rupees(rupees(amount)) == amount
  expect parse_rate(percent(rate)) == rate
}
