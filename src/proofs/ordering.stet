// Why the shortcuts in `Search.finish` miss no order.
part of ordering

spec fn has_flats_last(sale: Sale, offers: [OfferId]) -> Bool {
  every j in 0..offers.size {
    every i in 0..j {
      if discount_of(sale, offers[i]) is :flat(_) { discount_of(sale, offers[j]) is :flat(_) }
    }
  }
}

// No order of the whole stack takes `price` below `least`.
spec fn bounds_orders(least: Int, sale: Sale, price: Paise, stack: [OfferId]) -> Bool {
  is_bound(least, price, discounts_of(sale, stack), sale.rounding)
}

// The same, of the orders that begin with the offer at position `first`.
spec fn bounds_orders_from(
  first: Int,
  least: Int,
  sale: Sale,
  price: Paise,
  stack: [OfferId],
) -> Bool {
  require 0 <= first < stack.size

  next = discount_of(sale, stack[first]).apply(price, sale.rounding)
  bounds_orders(least, sale, next, stack.without(first))
}

proof fn discounts_without(sale: Sale, stack: [OfferId], at: Int) {
  require 0 <= at < stack.size
  claim discounts_of(sale, stack.without(at)) == discounts_of(sale, stack).without(at)
}

proof fn lower_ends_lower(low: Paise, high: Paise, order: [Discount], rounding: Rounding) {
  require low <= high
  claim price_after(low, order, rounding) <= price_after(high, order, rounding)
  decreases order.size

  if order.size > 0 {
    lower_ends_lower(
      order[0].apply(low, rounding),
      order[0].apply(high, rounding),
      order[1..],
      rounding,
    )
  }
}

// The first shortcut: offers that missed the target from one price miss it from any higher one.
proof fn holds_from_higher(least: Int, sale: Sale, low: Paise, high: Paise, stack: [OfferId]) {
  require low <= high, bounds_orders(least, sale, low, stack)
  claim bounds_orders(least, sale, high, stack)

  prove every order: [Discount] {
    price_after(low, order, sale.rounding) <= price_after(high, order, sale.rounding)
  } by {
    lower_ends_lower(low, high, order, sale.rounding)
  }
}

// The second shortcut: an offer needn't go first if one with an equal discount already has.
proof fn equal_discounts_swap(at: Int, least: Int, sale: Sale, price: Paise, stack: [OfferId]) {
  require 0 <= at < stack.size
  require every first in 0..at { bounds_orders_from(first, least, sale, price, stack) }
  require any id in stack[..at] { discount_of(sale, id) == discount_of(sale, stack[at]) }
  claim bounds_orders_from(at, least, sale, price, stack)

  twin = stack[..at].find_where(id => discount_of(sale, id) == discount_of(sale, stack[at])) else 0
  discounts = discounts_of(sale, stack)
  prove discounts[twin] == discounts[at] and bounds_orders_from(twin, least, sale, price, stack)
  discounts_without(sale, stack, twin)
  discounts_without(sale, stack, at)
  prove every order: [Discount] {
    if is_permutation(order, discounts.without(at)) {
      is_permutation(order, discounts.without(twin))
    }
  }
}

// The third shortcut: only percentages need to be tried first.
proof fn flats_need_not_lead(least: Int, sale: Sale, price: Paise, stack: [OfferId]) {
  require least <= price_paid(sale, price, stack)
  require every first, id in stack {
    discount_of(sale, id) is :flat(_) or bounds_orders_from(first, least, sale, price, stack)
  }

  claim bounds_orders(least, sale, price, stack)

  discounts = discounts_of(sale, stack)
  rounding = sale.rounding
  prove every order: [Discount] {
    if is_permutation(order, discounts) { least <= price_after(price, order, rounding) }
  } by {
    if order.find_where(each => each is not :flat(_)) is some(at) {
      first = discounts.find(order[at]) else 0
      discounts_without(sale, stack, first)
      prove is_permutation(order.without(at), discounts.without(first))
      ahead_of_flats(price, order, at, rounding)
    } else {
      // With only flat amounts, every order costs what the stack's own does.
      prove price_after(price, order, rounding) == price_paid(sale, price, stack) by {
        flats_add_up(price, order, rounding)
        flats_add_up(price, discounts, rounding)  // The total is the same.
      }
    }
  }
}

// Moving a discount ahead of the flat amounts that lead an order never raises the price.
proof fn ahead_of_flats(price: Paise, order: [Discount], at: Int, rounding: Rounding) {
  require 0 <= at < order.size, every i in 0..at { order[i] is :flat(_) }
  claim price_after(order[at].apply(price, rounding), order.without(at), rounding)
    <= price_after(price, order, rounding)
  decreases at

  if at > 0 {
    after_flat = order[0].apply(price, rounding)
    ahead_of_flats(after_flat, order[1..], at - 1, rounding)
    lower_ends_lower(
      order[0].apply(order[at].apply(price, rounding), rounding),
      order[at].apply(after_flat, rounding),
      order[1..].without(at - 1),
      rounding,
    )
  }
}

spec fn flat_amount(discount: Discount) -> Int {
  if discount is :flat(amount) { amount } else { 0 }
}

proof fn flats_add_up(price: Paise, order: [Discount], rounding: Rounding) {
  require every each in order { each is :flat(_) }
  claim price_after(price, order, rounding) == max(price - order.sum(each => flat_amount(each)), 0)
  decreases order.size

  if order.size > 0 {
    flats_add_up(order[0].apply(price, rounding), order[1..], rounding)
  }
}

// Leaving offers out never lowers the price, so a bound on a stack covers each part of it.
proof fn covers_every_part(
  least: Int,
  sale: Sale,
  price: Paise,
  stack: [OfferId],
  part: [OfferId],
) {
  require stack.size <= 1 << 48, bounds_orders(least, sale, price, stack)
  require checkout.is_part_of(part, stack)
  claim keeps_to(least, sale, price, part)

  prove every order: [OfferId] {
    if is_drawn_from(order, part) { least <= price_paid(sale, price, order) }
  } by {
    covers_one_part(least, sale, price, stack, order)
  }
}

proof fn covers_one_part(least: Int, sale: Sale, price: Paise, stack: [OfferId], order: [OfferId]) {
  require stack.size <= 1 << 48,
    bounds_orders(least, sale, price, stack),
    is_drawn_from(order, stack)
  claim least <= price_paid(sale, price, order)
  decreases order.size

  discounts = discounts_of(sale, stack)
  if order.size == 0 { return }

  at = stack.find(order[0]) else 0
  bound.holds_after_one(least, price, discounts, at, sale.rounding)
  next = discounts[at].apply(price, sale.rounding)
  covers_one_part(least, sale, next, stack.without(at), order[1..])
}

pub proof fn reordering_keeps_bounds(
  sale: Sale,
  price: Paise,
  stack: [OfferId],
  reordered: [OfferId],
) {
  require is_permutation(reordered, stack)
  claim every least: Paise {
    if keeps_to(least, sale, price, stack) { keeps_to(least, sale, price, reordered) }
  }
}
