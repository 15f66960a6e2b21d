// Amounts and percentages, and how people write them.

// This is ₹1 lakh crore. Any amount times any rate then fits in an Int.
pub const max_paise = 100_000_000_000_000
pub type Paise = Int where 0 <= it <= max_paise

// A rate counts hundredths of a percent, so 12.5% is 1250.
pub const full_rate = 10_000
pub type Rate = Int where 0 <= it <= full_rate

type Hundredths = Decimal(2)

fn is_digits(text: Str) -> Bool {
  not text.is_empty() and text.bytes.all(byte => byte.is_digit())
}

// Accepts 150000, 1,50,000 and 150,000. It refuses 1,50, whose comma may be meant as a point.
fn is_whole_number(text: Str) -> Bool {
  groups = text.split(',').list()
  if not groups.all(group => is_digits(group)) { return false }
  if groups.size < 2 { return true }

  (first, last) = (groups[0], groups[groups.size - 1])
  if first.starts_with("0") or last.size != 3 { return false }

  // The other groups have two digits in the Indian style, and three in the Western.
  middle = groups[1..groups.size - 1]
  [2, 3].any(width => first.size <= width and middle.all(group => group.size == width))
}

fn parse_hundredths(text: Str) -> Int? {
  (whole, fraction) = text.cut('.')
  if not is_whole_number(whole) { return none }
  if fraction is some(digits) and (digits.size > 2 or not is_digits(digits)) { return none }

  number = try Hundredths.read(text.replace(",", ""))
  number.units
}

// Reads an amount such as "499", "₹1,499.50" or "Rs. 20". Nothing is ever rounded.
pub fn parse_rupees(text: Str) -> Paise? {
  number =
    text.strip_prefix("₹") else text.strip_prefix("Rs.") else text.strip_prefix("Rs") else text

  Paise.of(try parse_hundredths(number.trim()))
}

pub fn not_an_amount(text: Str) -> Text {
  "\"{text}\" isn't an amount in rupees with at most two decimals, such as 499 or ₹1,499.50, up to {rupees(max_paise)}"
}

// Reads a percentage such as "12.5%".
pub fn parse_rate(text: Str) -> Rate? {
  number = try text.strip_suffix("%")
  Rate.of(try parse_hundredths(number.trim()))
}

// Writes an amount with commas at lakhs and crores, as in ₹12,34,567.80.
pub fn rupees(amount: Paise) -> Text {
  digits = "{amount / 100}"
  var text = "₹"
  for at, digit in digits.bytes {
    remaining = digits.size - at
    if at > 0 and remaining >= 3 and remaining % 2 == 1 { text.push(',') }
    text.push_char(Char(digit))
  }

  "{text}.{(amount % 100).zero_pad(2)}"
}

pub fn percent(rate: Rate) -> Text { "{Hundredths.units(rate).text().without_trailing_zeros()}%" }
