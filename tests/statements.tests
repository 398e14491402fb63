// Follows appeals for one trip from their decisions to their statements, as a back office would.

import appeals {
  Appeal, AppealId, Cents, Class, Desk, Kilometres, Rate, Refund, Ruling, Segment, SegmentId,
  Statement, Verdict,
}
import runs
import sim
import ./helpers { restart }
import ./samples { bridge_appeal, finds, finds_all, road, three_roads }

// Files and decides an appeal, and returns its statement.
fn decide(edit desk: Desk, filed: Appeal, verdict: Verdict) -> Statement {
  _ = desk.file(filed, _ => verdict)
  expect desk.statement(filed.id) is none and desk.decide_next() == filed.id
  statement_of(desk, filed.id)
}

fn statement_of(desk: Desk, id: AppealId) -> Statement {
  desk.statement(id) else panic("a decided appeal has a statement")
}

fn says(statement: Statement, rulings: [Ruling], refund: Cents, adjustment: i128 = 0) {
  expect statement.lines.map(line => line.ruling) == rulings
  expect statement.refund == refund and statement.adjustment == adjustment
}

fn expect_owed(desk: Desk, id: AppealId, cents: Cents, segments: [SegmentId]) {
  expect desk.status(id) is some(:owed(refund))
    and refund.cents == cents
    and refund.segments.keys() == segments
}

test "a waiting or unknown appeal has no statement" {
  runs.keeping(() => {
    var desk = Desk.new(0s)
    _ = desk.file(three_roads("A"), _ => :upheld)
    expect desk.statement("A") is none and desk.statement("B") is none
  })
}

test "a verdict counts every segment alike, and a panic counts each as not checked" {
  sim.allow_panics(1)
  runs.keeping(() => {
    var desk = Desk.new(0s)
    says(decide(edit desk, three_roads("A"), :rejected), [Ruling.charged_correctly; 3], 0)
    says(decide(edit desk, three_roads("B"), :inconclusive), [Ruling.not_checked; 3], 0)

    _ = desk.file(three_roads("C"), _ => panic("the image is damaged"))
    expect desk.decide_next() == "C"
    says(statement_of(desk, "C"), [Ruling.not_checked; 3], 0)

    upheld = decide(edit desk, three_roads("D"), :upheld)
    says(upheld, [:misread("car", 253), :misread("car", 605), :misread("car", 300)], 1_158)
    expect upheld.lines.map(line => line.segment) == ["bridge", "plain", "tunnel"]

    restart(edit desk)
    says(statement_of(desk, "A"), [Ruling.charged_correctly; 3], 0)
  })
}

test "an upheld appeal uses up even a segment that was charged as the claimed class" {
  runs.keeping(() => {
    var desk = Desk.new(0s), filed = three_roads("A")
    filed.segments[1].charged_as = "car"
    upheld = decide(edit desk, filed, :upheld)
    says(upheld, [:misread("car", 253), :misread("car", 0), :misread("car", 300)], 553)

    restart(edit desk)
    expect desk.statement("A") == upheld
    expect_owed(desk, "A", 553, ["bridge", "plain", "tunnel"])
  })
}

test "a refund is at the class found, and its statement outlasts payment and a restart" {
  runs.keeping(() => {
    var desk = Desk.new(0s)
    first = decide(edit desk, three_roads("A"), finds_all("van"))
    says(first, [:misread("van", 163), :misread("van", 424), :misread("van", 188)], 775)
    expect_owed(desk, "A", 775, ["bridge", "plain", "tunnel"])

    expect desk.post_refunds(_ => :posted) == 0 and desk.statement("A") == first
    restart(edit desk)
    expect desk.statement("A") == first
  })
}

test "a segment that was charged correctly, or wasn't checked, can be appealed again" {
  runs.keeping(() => {
    var desk = Desk.new(0s)
    first = decide(edit desk, three_roads("A"), finds([("bridge", "car"), ("plain", "truck")]))
    says(first, [:misread("car", 253), :charged_correctly, :not_checked], 253)
    expect_owed(desk, "A", 253, ["bridge"])

    second = decide(edit desk, three_roads("B"), :upheld)
    says(second, [:already_refunded("A"), :misread("car", 605), :misread("car", 300)], 905)
    expect_owed(desk, "B", 905, ["plain", "tunnel"])
    expect desk.statement("A") == first

    restart(edit desk)
    expect desk.statement("A") == first and desk.statement("B") == second
  })
}

test "three overlapping appeals for one trip get each segment refunded once" {
  var first = Appeal { ..three_roads("A-1", trip_charge: 1_283), claimed: "motorcycle" }
  first.segments.truncate(2)
  runs.keeping(() => {
    var desk = Desk.new(1s), sent = List<Refund>()
    for filed in [first, bridge_appeal("A-2"), Appeal { ..first, id: "A-3", claimed: "car" }] {
      _ = desk.file(filed, seen => if seen.claimed == "car" { :upheld } else { :rejected })
    }

    while desk.wait_until_due() {
      _ = desk.decide_next()
      _ = desk.post_refunds(refund => {
        sent.push(refund)
        :posted
      })
    }

    expect sent == [
      Refund { appeal: "A-2", trip: "trip", segments: Set.of([SegmentId("bridge")]), cents: 253 },
      Refund { appeal: "A-3", trip: "trip", segments: Set.of([SegmentId("plain")]), cents: 605 },
    ]
    expect desk.status("A-1") == :closed(:rejected)
    for refund in sent { expect desk.status(refund.appeal) == :paid(refund) }
  })
}

test "with nothing misread, an appeal is rejected only if every segment was checked" {
  runs.keeping(() => {
    var desk = Desk.new(0s)
    says(decide(edit desk, three_roads("A"), finds_all("truck")), [Ruling.charged_correctly; 3], 0)
    expect desk.status("A") == :closed(:rejected)

    partly = decide(edit desk, three_roads("B"), finds([("bridge", "truck")]))
    says(partly, [:charged_correctly, :not_checked, :not_checked], 0)
    says(decide(edit desk, three_roads("C"), finds([])), [Ruling.not_checked; 3], 0)
    expect desk.status("B") == :closed(:inconclusive) and desk.status("C") == :closed(:inconclusive)

    _ = decide(edit desk, three_roads("D"), :upheld)
    expect_owed(desk, "D", 1_158, ["bridge", "plain", "tunnel"])
  })
}

test "a dearer class lowers the sum, and its segment is used up only if there's a refund" {
  runs.keeping(() => {
    var desk = Desk.new(0s)
    first = decide(edit desk, three_roads("A"), finds([("bridge", "car"), ("plain", "coach")]))
    says(first, [:misread("car", 253), :misread("coach", -302), :not_checked], 0, adjustment: 49)
    expect desk.status("A") == :closed(:nothing_to_refund)

    second =
      decide(edit desk, three_roads("B"), finds([("bridge", "motorcycle"), ("tunnel", "coach")]))
    says(second, [:misread("motorcycle", 300), :not_checked, :misread("coach", -151)], 149)
    expect_owed(desk, "B", 149, ["bridge", "tunnel"])

    _ = decide(edit desk, three_roads("C"), :upheld)
    expect_owed(desk, "C", 605, ["plain"])
  })
}

test "the trip's charge cuts what findings are worth" {
  runs.keeping(() => {
    var desk = Desk.new(0s)
    _ = decide(edit desk, three_roads("A", trip_charge: 700), finds([("plain", "van")]))
    expect_owed(desk, "A", 424, ["plain"])

    cut = decide(edit desk, three_roads("B", trip_charge: 700), finds_all("car"))
    says(
      cut,
      [:misread("car", 253), :already_refunded("A"), :misread("car", 300)],
      276,
      adjustment: -277,
    )
    expect_owed(desk, "B", 276, ["bridge", "tunnel"])

    rejected = decide(edit desk, three_roads("C", trip_charge: 700), :rejected)
    says(rejected, [:already_refunded("B"), :already_refunded("A"), :already_refunded("B")], 0)
  })
}

test "what was found on a refunded segment still decides why an appeal is closed" {
  runs.keeping(() => {
    var desk = Desk.new(0s)
    _ = decide(edit desk, three_roads("A"), finds([("bridge", "car")]))
    rest = [(SegmentId("plain"), Class("truck")), ("tunnel", "truck")]
    _ = decide(edit desk, three_roads("B"), finds(rest + [("bridge", "van")]))
    _ = decide(edit desk, three_roads("C"), finds(rest + [("bridge", "truck")]))
    _ = decide(edit desk, three_roads("D"), finds(rest))

    restart(edit desk)
    expect desk.status("B") == :closed(:nothing_to_refund)
    expect desk.status("C") == :closed(:rejected) and desk.status("D") == :closed(:inconclusive)
    for id in [AppealId("B"), "C", "D"] {
      says(
        statement_of(desk, id),
        [:already_refunded("A"), :charged_correctly, :charged_correctly],
        0,
      )
    }
  })
}

test "invalid findings, like a panic, check nothing and use up nothing" {
  sim.allow_panics(1)
  runs.keeping(() => {
    var desk = Desk.new(0s)
    _ = decide(edit desk, three_roads("A"), finds([("bridge", "car"), ("tunnel", "motorcycle")]))
    _ = decide(edit desk, three_roads("B"), finds([("bridge", "car"), ("ferry", "car")]))
    _ = desk.file(three_roads("C"), _ => panic("the image is damaged"))
    expect desk.decide_next() == "C" and desk.status("C") == :closed(:inconclusive)
    expect desk.status("A") == :closed(:invalid_findings)
    expect desk.status("B") == :closed(:invalid_findings)

    _ = decide(edit desk, three_roads("D"), :upheld)
    expect_owed(desk, "D", 1_158, ["bridge", "plain", "tunnel"])
    for id in [AppealId("A"), "B", "C"] { says(statement_of(desk, id), [Ruling.not_checked; 3], 0) }
  })
}

test "findings that can't be priced are invalid, even on a segment that was already refunded" {
  var filed = three_roads("A")
  rates = [(Class("truck"), Rate(2_000)), ("car", 1_999), ("bicycle", 0), ("crane", 4_000)]
  filed.segments[0] = road("bridge", Kilometres.units(Int.max_value()), rates)
  runs.keeping(() => {
    var desk = Desk.new(0s)
    expect decide(edit desk, Appeal { ..filed, trip_charge: 1 }, finds([("bridge", "car")])).refund
      == 1

    found = finds([("bridge", each(Class("bicycle"), "crane", "van")), ("plain", "car")])
    invalid = decide(edit desk, Appeal { ..filed, id: "B" }, found)
    says(invalid, [:already_refunded("A"), :not_checked, :not_checked], 0)
    expect desk.status("B") == :closed(:invalid_findings)
  })
}

test "a resumed decision may answer with findings" {
  runs.keeping(() => {
    var desk = Desk.new(0s)
    for id in [AppealId("A"), "B"] { _ = desk.file(three_roads(id), _ => :rejected) }
    restart(edit desk, filed => {
      if filed.id == "A" { finds([("tunnel", "van")]) } else { finds_all("car") }
    })

    expect desk.decide_next() == "A" and desk.decide_next() == "B"
    expect_owed(desk, "A", 188, ["tunnel"])
    expect_owed(desk, "B", 858, ["bridge", "plain"])

    var sent = List<Text>()
    _ = desk.post_refunds(refund => {
      sent.push("{refund.appeal}: {refund.cents} for {refund.segments.keys().map(Text).join(", ")}")
      :posted
    })

    expect sent == ["A: 188 for tunnel", "B: 858 for bridge, plain"]
  })
}

test "an adjustment is exact, even if it doesn't fit in an Int" {
  most = Int.max_value()
  rates = [(Class("truck"), Rate(1_000)), ("car", 0), ("coach", 2_000)]
  segments = [SegmentId("a"), "b", "c"].map(id => road(id, Kilometres.units(most), rates))
  runs.keeping(() => {
    var desk = Desk.new(0s)
    dearer = decide(edit desk, Appeal { ..three_roads("A"), segments, claimed: "coach" }, :upheld)
    says(dearer, List.filled(3, Ruling.misread("coach", -most)), 0, adjustment: i128(most) * 3)

    cut = decide(edit desk, Appeal { ..three_roads("B"), segments }, :upheld)
    says(
      cut,
      List.filled(3, Ruling.misread("car", most)),
      1_733,
      adjustment: 1_733 - i128(most) * 3,
    )

    restart(edit desk)
    expect desk.statement("A") == dearer and desk.statement("B") == cut
  })
}

test "a statement prints a line for each segment" {
  runs.keeping(() => {
    var desk = Desk.new(0s), first = three_roads("A", trip_charge: 700)
    first.segments.truncate(1)
    _ = decide(edit desk, first, :upheld)
    expect "{decide(edit desk, three_roads("B", trip_charge: 700), :upheld)}" == """
      Statement for appeal B
        bridge: already refunded by appeal A
        plain: misread, found to be car, 605 cents
        tunnel: misread, found to be car, 300 cents
      Adjustment: -458 cents
      Refund: 447 cents
      """
  })

  expect "{Ruling.not_checked}, {Ruling.charged_correctly}" == "not checked, charged correctly"
}

// The release before statements saved this. A names only the bridge, and has been paid. B was
// upheld after it, and C was rejected. D is for another trip, and is waiting.
const shared_bridge: [u8] = embed "../golden/2_checksum/shared_bridge.bytes"

test "in an older save, a refunded appeal has an upheld one's statement, and a closed one has none" {
  runs.keeping(() => {
    var desk = Desk.resume(shared_bridge, 0s, _ => finds_all("van"))
    expect desk.statement("D") is none and desk.decide_next() == "D"
    for _ in 0..2 {
      says(statement_of(desk, "A"), [:misread("car", 253)], 253)
      says(
        statement_of(desk, "B"),
        [:already_refunded("A"), :misread("car", 605), :misread("car", 300)],
        905,
      )
      expect desk.status("A") is some(:paid(_))
      expect_owed(desk, "B", 905, ["plain", "tunnel"])
      expect desk.status("C") == :closed(:rejected) and desk.statement("C") is none
      expect_owed(desk, "D", 775, ["bridge", "plain", "tunnel"])
      restart(edit desk)
    }
  })
}
