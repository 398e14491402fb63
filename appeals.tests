import runs
import sim
import ./tests/helpers { FakeBank, Images, check_images, file_trip, owed, post, restart, uphold }
import ./tests/samples { bridge_appeal, car_appeal, finds, own_trip, segment }

test "a decision runs when its window ends, and never again" {
  Images.check.answer_next(:ok(:upheld))
  runs.keeping(() => {
    var desk = Desk.new(72h)
    filed_at = Clock.now()
    expect file_trip(edit desk, "1") == filed_at + 72h

    _ = tasks.sleep(72h - 1ms)
    expect desk.decide_next() is none and desk.status("1") == :waiting
    expect Images.check never called

    _ = tasks.sleep(1ms)
    expect desk.decide_next() == "1"
    expect desk.status("1") is some(:owed(Refund { cents: 200, .. }))
    expect desk.decide_next() is none and Images.check.calls.size == 1
  })
}

test "each appeal keeps its own decision, and ties go in the order of filing" {
  runs.keeping(() => {
    var desk = Desk.new(0s)
    verdicts = [Verdict.upheld, :rejected, :inconclusive]
    for verdict in verdicts {
      _ = desk.file(car_appeal(AppealId(verdict.name), [segment("a", 10)]), _ => verdict)
    }

    for verdict in verdicts { expect desk.decide_next() == AppealId(verdict.name) }
    expect desk.status("upheld") is some(:owed(_))
    expect desk.status("rejected") == :closed(:rejected)
    expect desk.status("inconclusive") == :closed(:inconclusive)
  })
}

test "a refused appeal's decision never runs" {
  runs.keeping(() => {
    var desk = Desk.new(0s)
    _ = desk.file(car_appeal("1", [segment("a", 10)]), _ => :rejected)
    expect file_trip(edit desk, "1") fails :already_filed
    expect desk.file(car_appeal("2", []), check_images) fails :no_segments
    expect desk.decide_next() == "1" and desk.decide_next() is none
    expect Images.check never called
  })
}

test "the desk waits out each window in turn" {
  runs.keeping(() => {
    var desk = Desk.new(2h)
    first = desk.file(car_appeal("1", [segment("a", 10)]), _ => :rejected)
    _ = tasks.sleep(1h)
    second = desk.file(car_appeal("2", [segment("a", 10)]), _ => :rejected)

    expect desk.wait_until_due() and Clock.now() == first and desk.decide_next() == "1"
    expect desk.wait_until_due() and Clock.now() == second and desk.decide_next() == "2"
    expect not desk.wait_until_due() and desk.next_due() is none
  })
}

test "an appeal filed while the clock was far ahead holds up no other"
    with Clock = clock.FakeClock.new() {
  runs.keeping(() => {
    var desk = Desk.new(1h)
    Clock.jump_after(0s, 24h * 36_500)
    _ = file_trip(edit desk, "1")
    Clock.jump_after(0s, -24h * 36_500)
    _ = desk.file(car_appeal("2", [segment("a", 10)]), _ => :rejected)

    expect desk.wait_until_due() and desk.decide_next() == "2"
    expect desk.decide_next() is none and desk.status("1") == :waiting
  })
}

test "a shared segment goes to the appeal whose window ended first" {
  runs.keeping(() => {
    var desk = Desk.new(2h)
    _ = desk.file(car_appeal("slow", [segment("a", 10)]), _ => :upheld)
    desk = Desk.resume(desk.save(), 1h, _ => :upheld)
    _ = desk.file(car_appeal("quick", [segment("a", 10)]), _ => :upheld)

    _ = tasks.sleep(2h)
    expect desk.decide_next() == "quick" and desk.decide_next() == "slow"
    expect desk.status("quick") is some(:owed(_))
    expect desk.status("slow") == :closed(:nothing_to_refund)
  })
}

test "a canceled task leaves the appeals waiting" {
  runs.keeping(() => {
    var desk = Desk.new(0s)
    _ = file_trip(edit desk, "1")
    _ = tasks.limit_waits(1s, () => {
      _ = tasks.sleep(2s)
      expect not desk.wait_until_due() and desk.decide_next() is none
    })

    expect desk.status("1") == :waiting and Images.check never called
  })
}

fn check_slowly(time: Duration = 20s) -> Verdict {
  if tasks.sleep(time) is :woke { :upheld } else { :inconclusive }
}

test "a cancel reaches a decision that is running, unless that's uncanceled" {
  runs.keeping(() => {
    var desk = Desk.new(0s)
    _ = desk.file(car_appeal("plain", [segment("a", 10)]), _ => check_slowly())
    _ = desk.file(car_appeal("shielded", [segment("a", 10)]), _ => {
      tasks.uncanceled(1m, () => check_slowly())
    })

    for _ in 0..2 { _ = tasks.limit_waits(1s, () => desk.decide_next()) }
    expect desk.status("plain") == :closed(:inconclusive)
    expect desk.status("shielded") is some(:owed(_))
  })
}

fn check_and_panic() -> Verdict { panic("the image is damaged") }

test "a decision that is isolated can panic without holding up the others" {
  sim.allow_panics(1)
  runs.keeping(() => {
    var desk = Desk.new(0s)
    _ = desk.file(car_appeal("1", [segment("a", 10)]), _ => {
      tasks.isolated(() => check_and_panic()) catch _ { :inconclusive }
    })

    expect desk.decide_next() == "1" and desk.status("1") == :closed(:inconclusive)
    uphold(edit desk, ["2"])
  })
}

test "a decision that panics closes its own appeal for good, and holds up no other" {
  sim.allow_panics(1)
  runs.keeping(() => {
    var desk = Desk.new(0s)
    _ = desk.file(own_trip(bridge_appeal("A")), _ => check_and_panic())
    _ = desk.file(own_trip(bridge_appeal("B")), _ => :upheld)
    expect desk.decide_next() == "A" and desk.decide_next() == "B" and desk.decide_next() is none
    expect desk.status("A") == :closed(:inconclusive) and owed(desk, "B") == 253

    restart(edit desk, check_images)
    expect desk.decide_next() is none and Images.check never called
    expect desk.status("A") == :closed(:inconclusive) and owed(desk, "B") == 253
  })
}

test "a resumed desk's decision serves the other appeals after a panic, which uses up no segment" {
  sim.allow_panics(1)
  for _ in 0..3 { Images.check.answer_next(:ok(:upheld)) }
  runs.keeping(() => {
    var desk = Desk.new(0s)
    ids = [AppealId("A"), "B", "C"]
    for id in ids { _ = desk.file(own_trip(bridge_appeal(id)), _ => :rejected) }
    restart(edit desk, filed => {
      verdict = check_images(filed)
      if filed.id == "B" { check_and_panic() } else { verdict }
    })

    for id in ids { expect desk.decide_next() == id }
    expect desk.decide_next() is none and Images.check.calls.size == 3
    expect owed(desk, "A") == 253 and owed(desk, "C") == 253
    expect desk.status("B") == :closed(:inconclusive)

    _ = desk.file(Appeal { ..bridge_appeal("D"), trip: "B" }, _ => :upheld)
    expect desk.decide_next() == "D" and owed(desk, "D") == 253
  })
}

test "a decision may take hours, even after a cancel if it shields itself" {
  runs.keeping(() => {
    var desk = Desk.new(0s)
    _ = desk.file(own_trip(bridge_appeal("plain")), _ => check_slowly(2h))
    _ = desk.file(
      own_trip(bridge_appeal("shielded")),
      _ => tasks.uncanceled(3h, () => check_slowly(2h)),
    )
    expect desk.decide_next() == "plain" and owed(desk, "plain") == 253
    expect tasks.limit_waits(1s, () => desk.decide_next()) == "shielded"
    expect owed(desk, "shielded") == 253

    _ = desk.file(own_trip(bridge_appeal("cleanup")), _ => as_cleanup(() => check_slowly(5s)))
    expect tasks.limit_waits(1s, () => desk.decide_next()) == "cleanup"
    expect owed(desk, "cleanup") == 253
  })
}

test "a wait that runs out of time doesn't say that a window has ended" {
  runs.keeping(() => {
    var desk = Desk.new(1h)
    due = file_trip(edit desk, "1")
    _ = tasks.limit_waits(1s, () => { expect not desk.wait_until_due() })
    expect desk.next_due() == due and desk.decide_next() is none
  })
}

with Payments = FakeBank {}

test "a refund is posted once, and an appeal that is closed or waiting posts nothing" {
  runs.keeping(() => {
    var desk = Desk.new(0s)
    uphold(edit desk, ["1"])
    _ = desk.file(car_appeal("2", [segment("a", 10)]), _ => :rejected)
    expect desk.decide_next() == "2"
    _ = file_trip(edit desk, "3")

    expect post(edit desk) == 0 and post(edit desk) == 0
    expect Payments.post.calls.size == 1 and Payments.paid.get("1")?.cents == 200
    expect desk.status("1") is some(:paid(Refund { cents: 200, .. }))
  })
}

test "a refund that isn't confirmed stays owed, and holds up no other" {
  Payments.post.answer_next(each(:failed, :timed_out, :canceled, :malformed, :cut_short(:posted)))
  runs.keeping(() => {
    var desk = Desk.new(0s)
    uphold(edit desk, ["1", "2"])
    expect post(edit desk) == 1
    expect desk.status("1") is some(:owed(_)) and desk.status("2") is some(:paid(_))

    expect post(edit desk) == 0 and Payments.post.calls.size == 3
    expect Payments.post.calls[2].args.refund == Payments.post.calls[0].args.refund
  })
}

test "a send that runs out of its own time holds up no other" {
  runs.keeping(() => {
    var desk = Desk.new(0s)
    uphold(edit desk, ["slow", "quick"])
    still_owed = desk.post_refunds(refund => tasks.limit_waits(5s, () => {
      // Looking up this driver's account uses up the time, so the post is canceled.
      if refund.appeal == "slow" { _ = tasks.sleep(1m) }
      Payments.post("pay.example", refund)
    }))

    expect still_owed == 1 and desk.status("quick") is some(:paid(_))
  })
}

test "a canceled task stops posting" {
  runs.keeping(() => {
    var desk = Desk.new(0s)
    uphold(edit desk, ["1", "2"])
    expect tasks.limit_waits(0s, () => post(edit desk)) == 2 and Payments.post never called
  })
}

// Posts under a deadline, and returns the refunds that were sent and how many are still owed.
fn Desk.post_in_time(
  edit self,
  fails_at_once: AppealId? = none,
  hangs: AppealId? = none,
) -> (List<AppealId>, Size) {
  var sent = List<AppealId>()
  still_owed = tasks.limit_waits(10s, () => @post_refunds(refund => {
    sent.push(refund.appeal)
    if refund.appeal == fails_at_once { return :failed }
    if refund.appeal == hangs and tasks.sleep(forever) is :timed_out { return :timed_out }
    Payments.post("pay.example", refund)
  }))

  (sent, still_owed)
}

test "a refund that always hangs doesn't keep the others unpaid" {
  runs.keeping(() => {
    var desk = Desk.new(0s)
    uphold(edit desk, ["A", "B", "C"])
    expect desk.post_in_time(hangs: "A") == (["A"], 3)
    expect desk.post_in_time(hangs: "A") == (["B", "C", "A"], 1)
    expect desk.status("B") is some(:paid(_)) and desk.status("C") is some(:paid(_))
    expect owed(desk, "A") == 200
  })
}

test "a refund that wasn't reached keeps its place, until a restart goes by the order of filing" {
  runs.keeping(() => {
    var desk = Desk.new(0s)
    uphold(edit desk, ["A", "B", "C"])
    expect desk.post_in_time(fails_at_once: "A", hangs: "B") == (["A", "B"], 3)
    uphold(edit desk, ["D"])

    if each(false, true) {
      restart(edit desk, check_images)
      expect desk.post_in_time() == (["A", "B", "C", "D"], 0)
    } else {
      expect desk.post_in_time() == (["C", "A", "B", "D"], 0)
    }
  })
}

test "whatever happens to the payments, each refund is paid in the end" {
  runs.keeping(() => {
    var desk = Desk.new(0s)
    ids = [AppealId("1"), "2", "3"]
    uphold(edit desk, ids)

    simulate(() => {
      for _ in 0..2 { _ = post(edit desk) }
    })

    for id in ids {
      if desk.status(id) is some(:paid(_)) { expect Payments.paid.has(id) }
    }

    expect post(edit desk) == 0
      and Payments.paid.map((_, refund) => refund.cents) == [200, 200, 200]
  })
}

test "a resumed desk carries on where the saved one was" {
  Images.check.answer_next(:ok(:upheld))
  saved = runs.keeping(() => {
    var desk = Desk.new(1h)
    for id in [AppealId("paid"), "owed"] {
      _ = desk.file(car_appeal(id, [segment(SegmentId(Text(id)), 10)]), _ => :upheld)
    }

    expect desk.wait_until_due() and desk.decide_next() == "paid" and post(edit desk) == 0
    expect desk.decide_next() == "owed"

    segments = [segment("paid", 10), segment("owed", 10), segment("new", 1)]
    _ = desk.file(car_appeal("waiting", segments), check_images)
    desk.save()
  })

  runs.keeping(() => {
    var desk = Desk.resume(saved, 0s, check_images)
    expect file_trip(edit desk, "paid") fails :already_filed
    expect desk.decide_next() is none and desk.next_due() == Clock.now() + 1h
    expect desk.wait_until_due() and desk.decide_next() == "waiting" and post(edit desk) == 0
  })

  expect Payments.post.calls.map(call => call.args.refund.cents) == [200, 200, 20]
}

test "after a restart, the saved appeals share one decision, and a new appeal has its own" {
  runs.keeping(() => {
    var desk = Desk.new(0s)
    for id in [AppealId("1"), "2"] { _ = file_trip(edit desk, id) }
    restart(edit desk, _ => :rejected)
    _ = desk.file(car_appeal("3", [segment("a", 10)]), _ => :upheld)

    while desk.decide_next() is not none {}
    expect desk.status("1") == :closed(:rejected) and desk.status("2") == :closed(:rejected)
    expect desk.status("3") is some(:owed(_)) and Images.check never called
  })
}

test "resuming doesn't copy what the decision captures for each waiting appeal" {
  // The desk takes a few megabytes. A copy of the verdicts for each appeal would take about 300.
  upheld = tasks.isolated(limits: tasks.Limits { memory: 32 << 20 }, () => runs.keeping(() => {
    ids = List.filled_by(2_000, at => AppealId("{at}"))
    var desk = Desk.new(0s)
    for id in ids {
      _ = desk.file(car_appeal(id, [segment("a", 10)]), _ => :rejected)
    }

    verdicts = Map.of(ids, id => (id, Verdict.upheld))
    restart(edit desk, filed => verdicts.get(filed.id) else :inconclusive)
    desk.decide_next() == "0" and desk.status("0") is some(:owed(_))
  }))

  expect upheld
}

test "saved bytes that are cut short are refused" {
  runs.keeping(() => {
    var desk = Desk.new(0s)
    uphold(edit desk, ["1"])
    saved = desk.save()
    for size in 0..saved.size {
      expect Desk.resume(saved[..size], 0s, check_images) fails Unreadable {}
    }
  })
}

fn paid_case(id: AppealId, segment_id: SegmentId, cents: Cents, trip_charge: Cents = 500) -> Case {
  refund = Refund { appeal: id, trip: "trip", segments: Set.of([segment_id]), cents }
  filed = car_appeal(id, [segment(segment_id, 100)], trip_charge: trip_charge)
  Case { appeal: filed, review_ends: Moment.epoch(), status: :paid(refund) }
}

fn can_resume(saved: [u8]) -> Bool {
  runs.keeping(() => {
    _ = Desk.resume(saved, 0s, check_images) catch Unreadable(_) { return false }
    true
  })
}

// As the first release saved them, with no reviews and no checksum.
fn resumes(take cases: List<Case>) -> Bool { can_resume(bytes.encode(SavedV1 { cases })) }

fn Desk.save_as_first_release(self) -> List<u8> {
  bytes.encode(SavedV1 { cases: @book.cases.map((_, case) => Case { ..case, review: none }) })
}

test "saved cases that break a rule are refused" {
  first = paid_case("1", "a", 300)
  expect resumes([first, paid_case("2", "b", 200)])
  expect not resumes([first, paid_case("2", "b", 201)])
  expect not resumes([first, paid_case("2", "a", 200)])
  expect not resumes([first, paid_case("1", "b", 200)])
  expect not resumes([Case { ..first, appeal: car_appeal("1", []) }])
  expect not resumes([Case { ..first, appeal: car_appeal("2", [segment("a", 100)]) }])
}

test "refunds that were granted out of the order of filing can be resumed" {
  expect resumes([paid_case("1", "a", 600, trip_charge: 1000), paid_case("2", "b", 400)])
}

fn with_bit_changed(saved: [u8], bit: Int) -> List<u8> {
  var damaged = copy saved
  damaged[bit / 8] ^= u8(1 << (bit % 8))
  damaged
}

test "even with no checksum, no changed bit gets a segment paid twice, or paid another amount" {
  runs.keeping(() => {
    var desk = Desk.new(0s)
    _ = desk.file(bridge_appeal("1"), _ => :upheld)
    expect desk.decide_next() == "1"

    saved = desk.save_as_first_release()
    for bit in 0..saved.size * 8 {
      desk = Desk.resume(with_bit_changed(saved, bit), 0s, _ => :upheld) catch Unreadable(_) {
        continue
      }

      _ = desk.file(bridge_appeal("again"), _ => :upheld)
      while desk.decide_next() is not none {}

      var paid = List<Int>()
      _ = desk.post_refunds(refund => {
        paid.push(refund.cents)
        :posted
      })

      expect paid == [253]
    }
  })
}

// The bridge is worth 200 cents, and the plain 400.
fn two_roads(
  id: AppealId,
  refunded: [SegmentId],
  cents: Cents,
  trip_charge: Cents = 1_000,
) -> Case {
  refund = Refund { appeal: id, trip: "trip", segments: Set.of(refunded), cents }
  filed = car_appeal(id, [segment("bridge", 10), segment("plain", 20)], trip_charge: trip_charge)
  Case { appeal: filed, review_ends: Moment.epoch(), status: :owed(refund) }
}

test "a saved refund has to be for its own appeal's segments" {
  expect resumes([two_roads("1", ["bridge", "plain"], 600)])
  expect not resumes([two_roads("1", ["bridge", "plain", "ferry"], 600)])
  expect not resumes([two_roads("1", [], 0)])

  // It may only leave out a segment that another refund has.
  expect not resumes([two_roads("1", ["bridge"], 200)])
  expect resumes([
    two_roads("1", ["bridge"], 200),
    paid_case("2", "plain", 2_000, trip_charge: 3_000),
  ])
}

test "a saved refund has to be what its segments are worth, unless the trip's charge cut it" {
  both = [SegmentId("bridge"), "plain"]
  expect not resumes([two_roads("1", both, each(0, 599, 601, 1_000))])
  expect resumes([two_roads("1", both, 500, trip_charge: 500)])
  expect not resumes([two_roads("1", both, each(499, 501, 600), trip_charge: 500)])

  // Another appeal's higher charge doesn't raise this one's limit.
  higher = paid_case("2", "ferry", 2_000, trip_charge: 3_000)
  expect not resumes([two_roads("1", both, 600, trip_charge: 500), higher])
}

test "an empty desk, and a window that never ends, survive a restart" {
  runs.keeping(() => {
    forever = Duration.from_ms(Int.max_value())
    var desk = Desk.resume(Desk.new(0s).save(), forever, check_images)
    due = file_trip(edit desk, "1")

    desk = Desk.resume(desk.save(), 0s, check_images)
    expect desk.next_due() == due and desk.decide_next() is none
  })
}

// A desk with an appeal in each state.
fn busy_desk() -> Desk {
  var desk = Desk.new(0s)
  uphold(edit desk, ["paid"])
  expect post(edit desk) == 0
  uphold(edit desk, ["owed"])
  _ = desk.file(car_appeal("closed", [segment("a", 10)]), _ => :rejected)
  expect desk.decide_next() == "closed"
  _ = desk.file(bridge_appeal("waiting"), check_images)
  desk
}

test "a save in which any one bit has changed is refused" {
  runs.keeping(() => {
    saved = busy_desk().save()
    for bit in 0..saved.size * 8 {
      expect Desk.resume(with_bit_changed(saved, bit), 0s, check_images) fails Unreadable {}
    }
  })
}

// What `busy_desk` saved, before and after saves had a checksum. Then those two saved again, once
// there were statements, once there was clearing, and now.
const without_checksum: [u8] = embed "golden/without_checksum.bytes"
const with_checksum: [u8] = embed "golden/with_checksum.bytes"
const upgraded: [u8] = embed "golden/upgraded.bytes"
const with_clearing: [u8] = embed "golden/with_clearing.bytes"
const with_telling: [u8] = embed "golden/with_telling.bytes"

test "what each release saved can still be resumed" {
  runs.keeping(() => {
    saved = each(without_checksum, with_checksum, upgraded, with_clearing, with_telling)
    var desk = Desk.resume(saved, 0s, _ => :upheld)
    expect desk.save() == with_telling
    expect desk.status("paid") is some(:paid(_)) and desk.status("closed") == :closed(:rejected)
    expect desk.wait_until_due() and desk.decide_next() == "waiting" and post(edit desk) == 0
    expect Payments.post.calls.map(call => call.args.refund.cents) == [200, 253]

    // Those that were already decided count as told, even the one that was still owed.
    var told = List<AppealId>()
    desk.tell_drivers(given => told.push(given.appeal))
    expect told == ["waiting"]
  })
}

type RoadNumber = Int where 0 <= it <= 3

test "an older save gives each refunded appeal the review that it would have today" (
  filings: List<(Set<RoadNumber>, Bool, Bool)>,
) {
  runs.keeping(() => {
    var desk = Desk.new(0s)
    for at, (roads, is_upheld, is_return) in filings {
      if roads.is_empty() { continue }
      segments = roads.map(road => segment(SegmentId("{road}"), 10))
      filed = car_appeal(AppealId("{at}"), segments, trip: TripId("{is_return}"), trip_charge: 500)
      _ = desk.file(filed, _ => if is_upheld { :upheld } else { :rejected })
      _ = desk.decide_next()
    }

    resumed = Desk.resume(desk.save_as_first_release(), 0s, check_images)
    for id, case in desk.book.cases {
      expect resumed.case(id)
        == if case.status is :closed(_) { Case { ..case, review: none } } else { case }
    }
  })
}

// "1" was refunded for the bridge, and "2" is `case`.
fn resumes_after_bridge(case: Case) -> Bool {
  first = Case {
    ..paid_case("1", "bridge", 2_000, trip_charge: 3_000),
    review: Review { verdict: :upheld },
  }

  can_resume(checksum.wrap(bytes.encode(Saved { cases: [first, case] })))
}

fn reviewed(
  case: Case,
  verdict: Verdict,
  refunded: [(SegmentId, AppealId)] = [("bridge", "1")],
) -> Case {
  Case { ..case, review: Review { verdict, already_refunded: Map.of_pairs(copy refunded) } }
}

test "a saved refund needs a review, which has to say who really refunded the rest" {
  plain = two_roads("2", ["plain"], 400, trip_charge: 3_000)
  expect resumes_after_bridge(reviewed(plain, :upheld))
  expect not resumes_after_bridge(plain)
  expect not resumes_after_bridge(reviewed(plain, each(Verdict.rejected, :inconclusive)))
  expect not resumes_after_bridge(reviewed(plain, :upheld, []))
  expect not resumes_after_bridge(reviewed(plain, :upheld, [("bridge", each(AppealId("2"), "3"))]))
  expect not resumes_after_bridge(reviewed(plain, :upheld, [("bridge", "1"), ("plain", "2")]))

  wrong = two_roads("2", ["plain"], each(399, 401), trip_charge: 3_000)
  expect not resumes_after_bridge(reviewed(wrong, :upheld))
}

fn closed(reason: ReasonClosed, trip_charge: Cents = 3_000) -> Case {
  Case { ..two_roads("2", [], 0, trip_charge), status: :closed(reason) }
}

test "a saved appeal is closed only for the reason that its review gives" {
  expect resumes_after_bridge(reviewed(closed(:rejected), :rejected))
  expect not resumes_after_bridge(reviewed(closed(:rejected), each(Verdict.upheld, :inconclusive)))
  expect not resumes_after_bridge(reviewed(closed(:rejected), :rejected, [("plain", "1")]))
  expect not resumes_after_bridge(
    reviewed(Case { ..closed(:rejected), status: :waiting }, :rejected)
  )

  // The plain is worth something, so only the trip's charge can have left nothing.
  expect resumes_after_bridge(reviewed(closed(:nothing_to_refund, trip_charge: 2_000), :upheld))
  expect not resumes_after_bridge(reviewed(closed(:nothing_to_refund, trip_charge: 2_001), :upheld))
}

// The plain is worth 400 cents as a car, and 200 as a van.
fn plain_with_van_rate(cents: Cents) -> Case {
  var case = two_roads("2", ["plain"], cents, trip_charge: 3_000)
  case.appeal.segments[1].rates["van"] = 20
  case
}

test "a saved refund has to be what its findings are worth" {
  van = finds([("plain", "van")])
  expect resumes_after_bridge(reviewed(plain_with_van_rate(200), van))
  expect not resumes_after_bridge(reviewed(plain_with_van_rate(each(199, 201, 400)), van))
  expect not resumes_after_bridge(reviewed(plain_with_van_rate(200), finds([("plain", "car")])))
}

test "a saved refund has to be for exactly the segments that were found misread" {
  segments = [segment("plain", 20), segment("ramp", 0)]
  ramp_is = each(Class("car"), "truck", "unchecked")
  found = finds(
    if ramp_is == "unchecked" { [("plain", "car")] } else { [("plain", "car"), ("ramp", ramp_is)] }
  )
  covers_ramp = each(false, true)

  var case = two_roads("2", if covers_ramp { ["plain", "ramp"] } else { ["plain"] }, 400)
  case.appeal.segments = segments
  expect resumes_after_bridge(reviewed(case, found, [])) == (covers_ramp == (ramp_is == "car"))
}

test "saved findings have to be valid, and to lead to the reason that an appeal was closed" {
  invalid = finds([("plain", "van"), each((SegmentId("ferry"), Class("car")), ("bridge", "van"))])
  expect not resumes_after_bridge(reviewed(plain_with_van_rate(200), invalid))

  expect resumes_after_bridge(reviewed(closed(:invalid_findings), :inconclusive))
  expect not resumes_after_bridge(reviewed(closed(:invalid_findings), :rejected))
  expect resumes_after_bridge(reviewed(closed(:inconclusive), finds([("plain", "truck")])))
  expect not resumes_after_bridge(reviewed(closed(:rejected), finds([("plain", "truck")])))
  expect not resumes_after_bridge(reviewed(closed(:nothing_to_refund), finds([("plain", "car")])))
}

fn stub_of(case: Case) -> Stub {
  grant = case.status.refund().map(refund => stubs.Grant {
    trip: refund.trip,
    trip_charge: case.appeal.trip_charge,
    segments: refund.segments,
    cents: refund.cents,
  })

  Stub { id: case.appeal.id, grant }
}

fn resumes_after_clearing(cleared: [Case], take cases: List<Case> = []) -> Bool {
  saved = Saved { cases, cleared: cleared.map(stub_of) }
  can_resume(checksum.wrap(bytes.encode(saved)))
}

test "saved stubs can't repeat an id, share a segment or exceed the trip's charge" {
  first = paid_case("1", "a", 300)
  expect resumes_after_clearing([first, paid_case("2", "b", 200)])
  expect not resumes_after_clearing([first, paid_case("2", "b", 201)])
  expect not resumes_after_clearing([first, paid_case("2", "a", 200)])
  expect not resumes_after_clearing([first, paid_case("1", "b", 200)])
  expect not resumes_after_clearing([closed(:rejected), closed(:rejected)])
  expect not resumes_after_clearing([closed(:rejected)], [closed(:rejected)])
}

test "a saved case is held to the refunds that were cleared" {
  bridge = paid_case("1", "bridge", 2_000, trip_charge: 2_300)
  cut = reviewed(two_roads("2", ["plain"], 300, trip_charge: 2_300), :upheld)
  expect resumes_after_clearing([bridge], [cut])
  expect not resumes_after_clearing([], [cut])

  uncut = reviewed(two_roads("2", ["plain"], 400, trip_charge: 2_300), :upheld)
  twice = reviewed(two_roads("2", ["bridge", "plain"], 600, trip_charge: 3_000), :upheld, [])
  expect resumes_after_clearing([], [twice])
  expect not resumes_after_clearing([bridge], [each(uncut, twice)])
}

test "a save can't say that a driver is still to be told of an appeal that has no statement" {
  cases = [
    Case { ..paid_case("1", "a", 500), review: Review { verdict: :upheld } },
    closed(:rejected),
    Case { ..paid_case("3", "b", 0), status: :waiting },
  ]

  id = each(AppealId("1"), "2", "3", "4", "5")
  saved = Saved { cases, cleared: [Stub { id: "4", grant: none }], untold: [id] }
  expect can_resume(checksum.wrap(bytes.encode(saved))) == (id == "1")
}
