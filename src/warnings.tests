import ./fixtures { offers, product }

test "rules with no effect are pointed out" {
  stacking = offers([
    "5; categories toys; dates 2027-10-01 to 2027-10-10",
    "5; categories toys, tosy; except toys/kites",
    "5; dates 2026-10-12",
    "5; minimum 101",
  ])

  expect find(stacking.sale, [product("100", "0")]) == [
    "o1 names tosy, which has no products",
    "o1 names toys/kites, which has no products",
    "o2 wasn't checked, since its dates are outside the sale",
    "o3 applies to no product",
  ]
}
