// Why a bound on the lanes is a bound on every stack.
part of stacking

spec fn Lane.is_sound(self, sale: Sale, top: Paise) -> Bool {
  every member in @members {
    bound.stands_in_for(@best, discount_of(sale, member), top, sale.rounding)
      and (every other in @members { other == member or not can_meet(sale, member, other) })
      and every rival: Int {
        if @rivals.has(rival) { not can_meet(sale, member, rival) }
      }
  }
}

spec fn has_lane(lanes: [Lane], id: OfferId) -> Bool {
  any lane in lanes { lane.members.has(id) }
}

// A stack has at most one offer from each lane. As each offer lowers `price`, its lane's best is
// used up on `shadow`, which stays at or below it.
proof fn one_from_each_lane(
  sale: Sale,
  order: [OfferId],
  lanes: [Lane],
  least: Int,
  shadow: Paise,
  price: Paise,
  top: Paise,
) {
  require order.all_distinct(id => id), meet_in_pairs(sale, order), shadow <= price <= top
  require lanes.size <= 1 << 48, every lane in lanes { lane.is_sound(sale, top) }
  require every id in order { has_lane(lanes, id) }
  require bound.is_bound(least, shadow, lanes.map(lane => lane.best), sale.rounding)
  claim least <= price_paid(sale, price, order)
  decreases order.size

  bests = lanes.map(lane => lane.best)
  if order.size == 0 { return }

  at = lanes.find_where(lane => lane.members.has(order[0])) else 0
  first = discount_of(sale, order[0])
  next_shadow = bests[at].apply(shadow, sale.rounding)
  next = first.apply(price, sale.rounding)
  discount.lower_stays_lower(first, shadow, price, sale.rounding)
  bound.holds_after_one(least, shadow, bests, at, sale.rounding)

  // The other offers can meet the first, so none of them is in its lane.
  prove every id in order[1..] { not lanes[at].members.has(id) }
  one_from_each_lane(sale, order[1..], lanes.without(at), least, next_shadow, next, top)
}
