import ./samples { car_appeal, segment }

test "each segment has its own rates" {
  segments = [segment("bridge", 2, truck: 150, car: 50), segment("plain", 40)]
  expect refund_cents(segments, "car", 10_000) == 200 + 800
}

test "each segment is rounded before they're added" {
  halves = [segment("a", 0.025), segment("b", 0.025), segment("c", 0.025)]
  expect refund_cents(halves, "car", 100) == 3

  less_than_halves = [segment("a", 0.024), segment("b", 0.024), segment("c", 0.024)]
  expect refund_cents(less_than_halves, "car", 100) == 0
}

test "a segment where the claimed class costs more lowers the refund, but not below zero" {
  dearer = segment("dearer", 10, truck: 10, car: 15)
  expect refund_cents([dearer, segment("plain", 10)], "car", 10_000) == 150
  expect refund_cents([dearer, segment("plain", 1)], "car", 10_000) == 0
}

test "a refund stops at the limit, even if the sum is more than an Int" {
  expect refund_cents([segment("a", 10)], "car", 199) == 199

  farthest = Kilometres.units(Int.max_value())
  huge = [segment("a", farthest, truck: 1000, car: 0), segment("b", farthest, truck: 1000, car: 0)]
  expect refund_cents(huge, "car", Int.max_value()) == Int.max_value()
}

test "an appeal that can't be priced is refused, with the reason" {
  plain = segment("a", 10)
  expect car_appeal("1", [plain]).refusal() is none
  expect car_appeal("1", []).refusal() == :no_segments
  expect car_appeal("1", [plain, segment("b", 1), plain]).refusal() == :repeated_segment("a")
  expect car_appeal("1", [Segment { ..plain, charged_as: "bus" }]).refusal() == :no_rate("a", "bus")
  expect Appeal { ..car_appeal("1", [plain]), claimed: "van" }.refusal() == :no_rate("a", "van")

  huge = segment("a", Kilometres.units(Int.max_value()), truck: 2000)
  expect car_appeal("1", [huge]).refusal() == :too_large("a")
}

test "a refusal says what to mend" {
  expect "{Refusal.no_rate("a", "van")}" == "segment a has no rate for class van"
  expect "{Refusal.repeated_segment("a")}" == "the appeal names segment a twice"
}
