// Forges saves, to see which of them `resume` accepts.

import runs
import ../appeals {
  Cents, Class, Desk, ReasonClosed, Refund, SegmentId, TripId, Unreadable, Verdict,
}
import ../tests/helpers { check_images, with_bit_changed }
import ../tests/samples { bridge_appeal, car_appeal, finds, segment }

fn resumes(saved: [u8]) -> Bool {
  runs.keeping(() => {
    _ = Desk.resume(saved, 0s, check_images) catch Unreadable(_) { return false }
    true
  })
}

fn forge(contents: Saved) -> List<u8> { checksum.wrap(bytes.encode(contents)) }

// As the first release saved them, with no checksum.
fn bare_save(take cases: List<Case>) -> List<u8> { bytes.encode(SavedV1 { cases }) }

fn cases_of(desk: Desk) -> List<Case> {
  (decode(desk.save()) else panic("it was just saved")).cases
}

// What the first release would have saved of this desk.
fn without_reviews(desk: Desk) -> List<u8> {
  bare_save(cases_of(desk).map(case => Case { ..case, review: none }))
}

// A save in which "1" was refunded for the bridge, and "2" is `case`.
fn after_bridge(case: Case) -> List<u8> {
  first = reviewed(paid_case("1", "bridge", 2_000, trip_charge: 3_000), :upheld, [])
  forge(Saved { cases: [first, case] })
}

fn after_clearing(cleared: [Case], take cases: List<Case> = []) -> List<u8> {
  forge(Saved { cases, cleared: cleared.map(stub_of) })
}

fn paid_case(id: AppealId, segment_id: SegmentId, cents: Cents, trip_charge: Cents = 500) -> Case {
  refund = Refund { appeal: id, trip: "trip", segments: Set.of([segment_id]), cents }
  filed = car_appeal(id, [segment(segment_id, 100)], trip_charge: trip_charge)
  Case { appeal: filed, review_ends: Moment.epoch(), status: :paid(refund) }
}

// Its appeal names a bridge that is worth 200 cents, and a plain that is worth 400.
fn owed_case(
  id: AppealId,
  refunded: [SegmentId],
  cents: Cents,
  trip_charge: Cents = 1_000,
) -> Case {
  refund = Refund { appeal: id, trip: "trip", segments: Set.of(refunded), cents }
  filed = car_appeal(id, [segment("bridge", 10), segment("plain", 20)], trip_charge: trip_charge)
  Case { appeal: filed, review_ends: Moment.epoch(), status: :owed(refund) }
}

// The plain is worth 400 cents as a car, and 200 as a van.
fn plain_with_van_rate(cents: Cents) -> Case {
  var case = owed_case("2", ["plain"], cents, trip_charge: 3_000)
  case.appeal.segments[1].rates["van"] = 20
  case
}

fn closed_case(reason: ReasonClosed, trip_charge: Cents = 3_000) -> Case {
  Case { ..owed_case("2", [], 0, trip_charge), status: :closed(reason) }
}

fn reviewed(
  case: Case,
  verdict: Verdict,
  refunded: [(SegmentId, AppealId)] = [("bridge", "1")],
) -> Case {
  Case { ..case, review: Review { verdict, already_refunded: Map.of_pairs(copy refunded) } }
}

fn stub_of(case: Case) -> Stub {
  grant = case.status.refund().map(refund => stubs.Grant {
    trip: refund.trip,
    trip_charge: case.appeal.trip_charge,
    segments: refund.segments,
    cents: refund.cents,
  })

  Stub { id: case.appeal.id, grant }
}

type RoadNumber = Int where 0 <= it <= 3

test "saved cases that break a rule are refused" {
  first = paid_case("1", "a", 300)
  expect resumes(bare_save([first, paid_case("2", "b", 200)]))
  expect not resumes(bare_save([first, paid_case("2", "b", 201)]))
  expect not resumes(bare_save([first, paid_case("2", "a", 200)]))
  expect not resumes(bare_save([first, paid_case("1", "b", 200)]))
  expect not resumes(bare_save([Case { ..first, appeal: car_appeal("1", []) }]))
  expect not resumes(bare_save([Case { ..first, appeal: car_appeal("2", [segment("a", 100)]) }]))
}

test "refunds that were granted out of the order of filing can be resumed" {
  expect resumes(bare_save([paid_case("1", "a", 600, trip_charge: 1000), paid_case("2", "b", 400)]))
}

test "a saved refund has to be for its own appeal's segments" {
  expect resumes(bare_save([owed_case("1", ["bridge", "plain"], 600)]))
  expect not resumes(bare_save([owed_case("1", ["bridge", "plain", "ferry"], 600)]))
  expect not resumes(bare_save([owed_case("1", [], 0)]))

  // It may only leave out a segment that another refund has.
  expect not resumes(bare_save([owed_case("1", ["bridge"], 200)]))
  expect resumes(bare_save([
    owed_case("1", ["bridge"], 200),
    paid_case("2", "plain", 2_000, trip_charge: 3_000),
  ]))
}

test "a saved refund has to be what its segments are worth, unless the trip's charge cut it" {
  both = [SegmentId("bridge"), "plain"]
  expect not resumes(bare_save([owed_case("1", both, each(0, 599, 601, 1_000))]))
  expect resumes(bare_save([owed_case("1", both, 500, trip_charge: 500)]))
  expect not resumes(bare_save([owed_case("1", both, each(499, 501, 600), trip_charge: 500)]))

  // Another appeal's higher charge doesn't raise this one's limit.
  higher = paid_case("2", "ferry", 2_000, trip_charge: 3_000)
  expect not resumes(bare_save([owed_case("1", both, 600, trip_charge: 500), higher]))
}

test "even with no checksum, no changed bit gets a segment paid twice, or paid another amount" {
  runs.keeping(() => {
    var desk = Desk.new(0s)
    _ = desk.file(bridge_appeal("1"), _ => :upheld)
    expect desk.decide_next() == "1"

    saved = without_reviews(desk)
    for bit in 0..saved.size * 8 {
      desk = Desk.resume(with_bit_changed(saved, bit), 0s, _ => :upheld) catch Unreadable(_) {
        continue
      }

      _ = desk.file(bridge_appeal("again"), _ => :upheld)
      while desk.decide_next() is not none {}

      var paid = List<Int>()
      _ = desk.post_refunds(refund => {
        paid.push(refund.cents)
        :posted
      })

      expect paid == [253]
    }
  })
}

test "an older save gives each refunded appeal the review that it would have today" (
  filings: List<(Set<RoadNumber>, Bool, Bool)>,
) {
  runs.keeping(() => {
    var desk = Desk.new(0s)
    for at, (roads, is_upheld, is_return) in filings {
      if roads.is_empty() { continue }
      segments = roads.map(road => segment(SegmentId("{road}"), 10))
      filed = car_appeal(AppealId("{at}"), segments, trip: TripId("{is_return}"), trip_charge: 500)
      _ = desk.file(filed, _ => if is_upheld { :upheld } else { :rejected })
      _ = desk.decide_next()
    }

    resumed = Desk.resume(without_reviews(desk), 0s, check_images)
    for case in cases_of(desk) {
      expect desk.case(case.appeal.id) == case
      expect resumed.case(case.appeal.id)
        == if case.status is :closed(_) { Case { ..case, review: none } } else { case }
    }
  })
}

test "a saved refund needs a review, which has to say who really refunded the rest" {
  plain = owed_case("2", ["plain"], 400, trip_charge: 3_000)
  expect resumes(after_bridge(reviewed(plain, :upheld)))
  expect not resumes(after_bridge(plain))
  expect not resumes(after_bridge(reviewed(plain, each(Verdict.rejected, :inconclusive))))
  expect not resumes(after_bridge(reviewed(plain, :upheld, [])))
  expect not resumes(after_bridge(reviewed(plain, :upheld, [("bridge", each(AppealId("2"), "3"))])))
  expect not resumes(after_bridge(reviewed(plain, :upheld, [("bridge", "1"), ("plain", "2")])))

  wrong = owed_case("2", ["plain"], each(399, 401), trip_charge: 3_000)
  expect not resumes(after_bridge(reviewed(wrong, :upheld)))
}

test "a saved appeal is closed only for the reason that its review gives" {
  expect resumes(after_bridge(reviewed(closed_case(:rejected), :rejected)))
  expect not resumes(
    after_bridge(reviewed(closed_case(:rejected), each(Verdict.upheld, :inconclusive)))
  )
  expect not resumes(after_bridge(reviewed(closed_case(:rejected), :rejected, [("plain", "1")])))
  expect not resumes(
    after_bridge(reviewed(Case { ..closed_case(:rejected), status: :waiting }, :rejected))
  )

  // The plain is worth something, so only the trip's charge can have left nothing.
  expect resumes(
    after_bridge(reviewed(closed_case(:nothing_to_refund, trip_charge: 2_000), :upheld))
  )
  expect not resumes(
    after_bridge(reviewed(closed_case(:nothing_to_refund, trip_charge: 2_001), :upheld))
  )
}

test "a saved refund has to be what its findings are worth" {
  van = finds([("plain", "van")])
  expect resumes(after_bridge(reviewed(plain_with_van_rate(200), van)))
  expect not resumes(after_bridge(reviewed(plain_with_van_rate(each(199, 201, 400)), van)))
  expect not resumes(after_bridge(reviewed(plain_with_van_rate(200), finds([("plain", "car")]))))
}

test "a saved refund has to be for exactly the segments that were found misread" {
  segments = [segment("plain", 20), segment("ramp", 0)]
  ramp_is = each(Class("car"), "truck", "unchecked")
  found = finds(
    if ramp_is == "unchecked" { [("plain", "car")] } else { [("plain", "car"), ("ramp", ramp_is)] }
  )
  covers_ramp = each(false, true)

  var case = owed_case("2", if covers_ramp { ["plain", "ramp"] } else { ["plain"] }, 400)
  case.appeal.segments = segments
  expect resumes(after_bridge(reviewed(case, found, []))) == (covers_ramp == (ramp_is == "car"))
}

test "saved findings have to be valid, and to lead to the reason that an appeal was closed" {
  invalid = finds([("plain", "van"), each((SegmentId("ferry"), Class("car")), ("bridge", "van"))])
  expect not resumes(after_bridge(reviewed(plain_with_van_rate(200), invalid)))

  expect resumes(after_bridge(reviewed(closed_case(:invalid_findings), :inconclusive)))
  expect not resumes(after_bridge(reviewed(closed_case(:invalid_findings), :rejected)))
  expect resumes(after_bridge(reviewed(closed_case(:inconclusive), finds([("plain", "truck")]))))
  expect not resumes(after_bridge(reviewed(closed_case(:rejected), finds([("plain", "truck")]))))
  expect not resumes(
    after_bridge(reviewed(closed_case(:nothing_to_refund), finds([("plain", "car")])))
  )
}

test "saved stubs can't repeat an id, share a segment or exceed the trip's charge" {
  first = paid_case("1", "a", 300)
  expect resumes(after_clearing([first, paid_case("2", "b", 200)]))
  expect not resumes(after_clearing([first, paid_case("2", "b", 201)]))
  expect not resumes(after_clearing([first, paid_case("2", "a", 200)]))
  expect not resumes(after_clearing([first, paid_case("1", "b", 200)]))
  expect not resumes(after_clearing([closed_case(:rejected), closed_case(:rejected)]))
  expect not resumes(after_clearing([closed_case(:rejected)], [closed_case(:rejected)]))
}

test "a saved case is held to the refunds that were cleared" {
  bridge = paid_case("1", "bridge", 2_000, trip_charge: 2_300)
  cut = reviewed(owed_case("2", ["plain"], 300, trip_charge: 2_300), :upheld)
  expect resumes(after_clearing([bridge], [cut]))
  expect not resumes(after_clearing([], [cut]))

  uncut = reviewed(owed_case("2", ["plain"], 400, trip_charge: 2_300), :upheld)
  twice = reviewed(owed_case("2", ["bridge", "plain"], 600, trip_charge: 3_000), :upheld, [])
  expect resumes(after_clearing([], [twice]))
  expect not resumes(after_clearing([bridge], [each(uncut, twice)]))
}

test "a save can't say that a driver is still to be told of an appeal that has no statement" {
  cases = [
    Case { ..paid_case("1", "a", 500), review: Review { verdict: :upheld } },
    closed_case(:rejected),
    Case { ..paid_case("3", "b", 0), status: :waiting },
  ]

  id = each(AppealId("1"), "2", "3", "4", "5")
  saved = Saved { cases, cleared: [Stub { id: "4", grant: none }], untold: [id] }
  expect resumes(forge(saved)) == (id == "1")
}
