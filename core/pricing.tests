test overcharge {
  30, 10, 12       => 240
  10, 10, 12       => 0
  30, 10, 0        => 0
  10, 30, 12       => -240
  34.8, 15.1, 7.25 => 143
}

test "halves go up, on either side of zero" {
  expect overcharge(1, 0, 2.499) == 2
  expect overcharge(1, 0, 2.5) == 3
  expect overcharge(1, 0, 3.5) == 4
  expect overcharge(0, 1, 2.5) == -2
  expect overcharge(0, 1, 2.501) == -3
}

test "the difference is rounded, and not each class's fare" {
  // The fares are 1.5 and 0.4 cents, which would round to 2 and 0.
  expect overcharge(15, 4, 0.1) == 1
}

test "only an amount that no Int can hold has no answer" {
  farthest = Kilometres.units(Int.max_value())
  expect overcharge(1000, 0, farthest) == Int.max_value()
  expect overcharge(1000.01, 0, farthest) is none
  expect overcharge(0, 1000.01, farthest) is none
}
