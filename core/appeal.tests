import ../tests/samples { car_appeal, segment }

test "an appeal that can't be priced is refused, with the reason" {
  plain = segment("a", 10)
  expect car_appeal("1", [plain]).refusal() is none
  expect car_appeal("1", []).refusal() == :no_segments
  expect car_appeal("1", [plain, segment("b", 1), plain]).refusal() == :repeated_segment("a")
  expect car_appeal("1", [Segment { ..plain, charged_as: "bus" }]).refusal() == :no_rate("a", "bus")
  expect Appeal { ..car_appeal("1", [plain]), claimed: "van" }.refusal() == :no_rate("a", "van")

  huge = segment("a", Kilometres.units(Int.max_value()), truck: 2000)
  expect car_appeal("1", [huge]).refusal() == :too_large("a")
}

test "a refusal says what to mend" {
  expect "{Refusal.no_rate("a", "van")}" == "segment a has no rate for class van"
  expect "{Refusal.repeated_segment("a")}" == "the appeal names segment a twice"
}
