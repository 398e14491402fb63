import ./pricing { Kilometres }
import ../tests/samples { car_appeal, segment }

fn upheld_cents(segments: [Segment], limit: Cents) -> Cents {
  Review { verdict: :upheld }.refund_cents(car_appeal("1", segments), limit)
}

test "each segment has its own rates" {
  segments = [segment("bridge", 2, truck: 150, car: 50), segment("plain", 40)]
  expect upheld_cents(segments, 10_000) == 200 + 800
}

test "each segment is rounded before they're added" {
  halves = [segment("a", 0.025), segment("b", 0.025), segment("c", 0.025)]
  expect upheld_cents(halves, 100) == 3

  less_than_halves = [segment("a", 0.024), segment("b", 0.024), segment("c", 0.024)]
  expect upheld_cents(less_than_halves, 100) == 0
}

test "a segment where the claimed class costs more lowers the refund, but not below zero" {
  dearer = segment("dearer", 10, truck: 10, car: 15)
  expect upheld_cents([dearer, segment("plain", 10)], 10_000) == 150
  expect upheld_cents([dearer, segment("plain", 1)], 10_000) == 0
}

test "a refund stops at the limit, even if the sum is more than an Int" {
  expect upheld_cents([segment("a", 10)], 199) == 199

  farthest = Kilometres.units(Int.max_value())
  huge = [segment("a", farthest, truck: 1000, car: 0), segment("b", farthest, truck: 1000, car: 0)]
  expect upheld_cents(huge, Int.max_value()) == Int.max_value()
}

test "each verdict that holds no findings can still be read from its name" {
  verdict = each(Verdict.upheld, :rejected, :inconclusive)
  expect Verdict.from_name(verdict.name) == verdict and Verdict.from_name("findings") is none
}
