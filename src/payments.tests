import ./fixtures { offers }

fn needed(bodies: [Str], steps: Steps = 1000) -> List<Size> {
  needed_for(offers(bodies), List.filled_by(bodies.size, id => OfferId(id)), steps).list()
}

test "a method is needed only if some stack can't be paid by the others" {
  expect needed(["1; payments upi, card", "1; payments upi, cash"]) == [0]
  expect needed(["1; payments upi, card", "1; payments card, cash", "1; payments cash, upi"])
    == [0, 1, 2]
}

test "it takes steps to see that rivals don't need the method that they share" {
  bodies = ["1; payments upi, card; group bank", "1; payments upi, cash; group bank"]
  expect needed(bodies) == [1, 2]
  expect needed(bodies, steps: 0) == [0]
}
