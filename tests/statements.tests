// Follows appeals for one trip from their decisions to their statements, as a back office would.

import appeals {
  Appeal, AppealId, Cents, Class, Desk, Kilometres, Rate, Ruling, Segment, SegmentId, Statement,
  Verdict,
}
import runs
import sim

fn road(id: SegmentId, distance: Kilometres, rates: [(Class, Rate)]) -> Segment {
  Segment { id, distance, charged_as: "truck", rates: Map.of_pairs(copy rates) }
}

fn appeal(id: AppealId, trip_charge: Cents = 1_733) -> Appeal {
  segments = [
    road("bridge", 2.5, [
      ("motorcycle", 30),
      ("car", 49),
      ("van", 85),
      ("truck", 150),
      ("coach", 200),
    ]),
    road("plain", 30.25, [
      ("motorcycle", 6.5),
      ("car", 10),
      ("van", 16),
      ("truck", 30),
      ("coach", 40),
    ]),
    road("tunnel", 1.5, [("car", 100), ("van", 175), ("truck", 300), ("coach", 401)]),
  ]

  Appeal { id, trip: "trip", trip_charge, segments, claimed: "car" }
}

// Files and decides an appeal, and returns its statement.
fn decide(edit desk: Desk, filed: Appeal, verdict: Verdict) -> Statement {
  _ = desk.file(filed, _ => verdict)
  expect desk.statement(filed.id) is none and desk.decide_next() == filed.id
  statement_of(desk, filed.id)
}

fn statement_of(desk: Desk, id: AppealId) -> Statement {
  desk.statement(id) else panic("a decided appeal has a statement")
}

fn says(statement: Statement, rulings: [Ruling], refund: Cents, adjustment: i128 = 0) {
  expect statement.lines.map(line => line.ruling) == rulings
  expect statement.refund == refund and statement.adjustment == adjustment
}

fn owes(desk: Desk, id: AppealId, cents: Cents, segments: [SegmentId]) {
  expect desk.status(id) is some(:owed(refund))
    and refund.cents == cents
    and refund.segments.keys() == segments
}

fn restart(edit desk: Desk) {
  desk = Desk.resume(desk.save(), 0s, _ => panic("nothing waits"))
}

test "a waiting or unknown appeal has no statement" {
  runs.keeping(() => {
    var desk = Desk.new(0s)
    _ = desk.file(appeal("A"), _ => :upheld)
    expect desk.statement("A") is none and desk.statement("B") is none
  })
}

test "a verdict counts every segment alike, and a panic counts each as not checked" {
  sim.allow_panics(1)
  runs.keeping(() => {
    var desk = Desk.new(0s)
    says(decide(edit desk, appeal("A"), :rejected), [Ruling.charged_correctly; 3], 0)
    says(decide(edit desk, appeal("B"), :inconclusive), [Ruling.not_checked; 3], 0)

    _ = desk.file(appeal("C"), _ => panic("the image is damaged"))
    expect desk.decide_next() == "C"
    says(statement_of(desk, "C"), [Ruling.not_checked; 3], 0)

    upheld = decide(edit desk, appeal("D"), :upheld)
    says(upheld, [:misread("car", 253), :misread("car", 605), :misread("car", 300)], 1_158)
    expect upheld.lines.map(line => line.segment) == ["bridge", "plain", "tunnel"]

    restart(edit desk)
    says(statement_of(desk, "A"), [Ruling.charged_correctly; 3], 0)
  })
}

test "an upheld appeal uses up even a segment that was charged as the claimed class" {
  runs.keeping(() => {
    var desk = Desk.new(0s), filed = appeal("A")
    filed.segments[1].charged_as = "car"
    upheld = decide(edit desk, filed, :upheld)
    says(upheld, [:misread("car", 253), :misread("car", 0), :misread("car", 300)], 553)

    restart(edit desk)
    expect desk.statement("A") == upheld
    owes(desk, "A", 553, ["bridge", "plain", "tunnel"])
  })
}

test "an adjustment is exact, even if it doesn't fit in an Int" {
  most = Int.max_value()
  rates = [(Class("truck"), Rate(1_000)), ("car", 0), ("coach", 2_000)]
  segments = [SegmentId("a"), "b", "c"].map(id => road(id, Kilometres.units(most), rates))
  runs.keeping(() => {
    var desk = Desk.new(0s)
    dearer = decide(edit desk, Appeal { ..appeal("A"), segments, claimed: "coach" }, :upheld)
    says(dearer, List.filled(3, Ruling.misread("coach", -most)), 0, adjustment: i128(most) * 3)

    cut = decide(edit desk, Appeal { ..appeal("B"), segments }, :upheld)
    says(
      cut,
      List.filled(3, Ruling.misread("car", most)),
      1_733,
      adjustment: 1_733 - i128(most) * 3,
    )

    restart(edit desk)
    expect desk.statement("A") == dearer and desk.statement("B") == cut
  })
}

test "a statement prints a line for each segment" {
  runs.keeping(() => {
    var desk = Desk.new(0s), first = appeal("A", trip_charge: 700)
    first.segments.truncate(1)
    _ = decide(edit desk, first, :upheld)
    expect "{decide(edit desk, appeal("B", trip_charge: 700), :upheld)}" == """
      Statement for appeal B
        bridge: already refunded by appeal A
        plain: misread, found to be car, 605 cents
        tunnel: misread, found to be car, 300 cents
      Adjustment: -458 cents
      Refund: 447 cents
      """
  })

  expect "{Ruling.not_checked}, {Ruling.charged_correctly}" == "not checked, charged correctly"
}

// The release before statements saved this. A names only the bridge, and has been paid. B was
// upheld after it, and C was rejected. D is for another trip, and is waiting.
const four_appeals: [u8] = embed "../golden/four_appeals.bytes"

test "in an older save, a refunded appeal has an upheld one's statement, and a closed one has none" {
  runs.keeping(() => {
    var desk = Desk.resume(four_appeals, 0s, _ => :upheld)
    expect desk.statement("D") is none and desk.decide_next() == "D"
    for _ in 0..2 {
      says(statement_of(desk, "A"), [:misread("car", 253)], 253)
      says(
        statement_of(desk, "B"),
        [:already_refunded("A"), :misread("car", 605), :misread("car", 300)],
        905,
      )
      expect desk.status("A") is some(:paid(_))
      owes(desk, "B", 905, ["plain", "tunnel"])
      expect desk.status("C") == :closed(:rejected) and desk.statement("C") is none
      owes(desk, "D", 1_158, ["bridge", "plain", "tunnel"])
      restart(edit desk)
    }
  })
}
