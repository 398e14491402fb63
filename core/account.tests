import ../tests/samples { car_appeal, segment }

fn Account.uphold(edit self, appeal: Appeal) -> Refund? {
  @grant(appeal, Review { verdict: :upheld, already_refunded: @already_refunded(appeal) })
}

test "a second appeal only gets the segments that the first didn't" {
  var account = Account.new()
  expect account.uphold(car_appeal("1", [segment("a", 10), segment("b", 20)]))?.cents == 600
  expect account.uphold(car_appeal("2", [segment("b", 20), segment("c", 5)]))
    == Refund { appeal: "2", trip: "trip", segments: Set.of([SegmentId("c")]), cents: 100 }
  expect account.uphold(car_appeal("3", [segment("c", 5), segment("a", 10)])) is none
}

test "the trip's charge limits all of its refunds together" {
  var account = Account.new()
  expect account.uphold(car_appeal("1", [segment("a", 10)], trip_charge: 250))?.cents == 200
  expect account.uphold(car_appeal("2", [segment("b", 10)], trip_charge: 250))?.cents == 50
  expect account.uphold(car_appeal("3", [segment("c", 10)], trip_charge: 250)) is none
}

test "a charge that has been corrected to less than was refunded leaves nothing to refund" {
  var account = Account.new()
  expect account.uphold(car_appeal("1", [segment("a", 10)], trip_charge: 900))?.cents == 200
  expect account.uphold(car_appeal("2", [segment("b", 10)], trip_charge: 150)) is none
}

test "an appeal that comes to nothing leaves its segments open" {
  var account = Account.new()
  expect account.uphold(car_appeal("1", [segment("a", 10, truck: 30, car: 30)])) is none
  expect account.uphold(car_appeal("2", [segment("a", 10)]))?.cents == 200
}
