// What one discount does to a price.
import ./money { Paise, Rate, full_rate }

// How a percentage's discount is made whole paise. It's the discount that's rounded, not the price.
pub table Rounding | word: Str {
  down             | "down"
  up               | "up"
  half_up          | "half-up"
  half_even        | "half-even"
}

pub type Discount = flat(amount: Paise) | percent(rate: Rate, cap: Paise?)

// Whether `paise` is the right rounding of `exact`, which counts ten-thousandths of a paisa.
pub spec fn is_rounded(exact: Int, rounding: Rounding, paise: Int) -> Bool {
  excess = paise * 10_000 - exact
  match rounding {
    :down => -10_000 < excess <= 0
    :up => 0 <= excess < 10_000
    :half_up => -5000 < excess <= 5000
    :half_even => -5000 < excess < 5000 or (excess.abs() == 5000 and paise % 2 == 0)
  }
}

pub fn share(price: Paise, rate: Rate, rounding: Rounding) -> Paise {
  claim is_rounded(price * rate, rounding, result)
  claim result <= price

  exact = price * rate
  whole = exact / full_rate
  fraction = exact % full_rate
  half = full_rate / 2
  goes_up = match rounding {
    :down => false
    :up => fraction > 0
    :half_up => fraction >= half
    :half_even => fraction > half or (fraction == half and whole % 2 == 1)
  }

  whole + Int(goes_up)
}

pub fn Discount.amount_off(self, price: Paise, rounding: Rounding) -> Paise {
  claim result == match self {
    :flat(amount) => min(amount, price)
    :percent(rate, none) => share(price, rate, rounding)
    :percent(rate, some(cap)) => min(share(price, rate, rounding), cap)
  }

  // The shop never pays anyone to take its goods.
  claim result <= price

  match self {
    :flat(amount) => min(amount, price)
    :percent(rate, cap) => min(share(price, rate, rounding), cap else price)
  }
}

pub fn Discount.apply(self, price: Paise, rounding: Rounding) -> Paise {
  claim result == price - @amount_off(price, rounding)

  price - @amount_off(price, rounding)
}

pub fn Discount.describe(self) -> Text {
  match self {
    :flat(amount) => "{money.rupees(amount)} off"
    :percent(rate, none) => "{money.percent(rate)} off"
    :percent(rate, some(cap)) => "{money.percent(rate)} off up to {money.rupees(cap)}"
  }
}

// A lower price gets no larger a discount, and never ends up as the higher one. So one more offer
// can't raise a stack's price, which every search relies on.
pub proof fn lower_stays_lower(discount: Discount, low: Paise, high: Paise, rounding: Rounding) {
  require low <= high

  claim discount.amount_off(low, rounding) <= discount.amount_off(high, rounding)
  claim discount.apply(low, rounding) <= discount.apply(high, rounding)
}
