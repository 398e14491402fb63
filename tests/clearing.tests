// Clears old appeals from a desk, as a back office would.

import appeals { AppealId, Desk, Verdict }
import clock
import runs
import sim
import tasks
import ./helpers { owed, pay, restart }
import ./samples { finds, finds_all, own_trip, three_roads }

// Each test starts at 9:00 on this day.
with Clock = clock.FakeClock.new()

fn at(hours: Int, minutes: Int = 0) -> Moment {
  Moment.from_ms(1_803_859_200_000) + 1h * hours + 1m * minutes
}

fn wait_until(moment: Moment) {
  expect clock.sleep_until(moment) is :woke and Clock.now() == moment
}

fn file(edit desk: Desk, id: AppealId, verdict: Verdict = :upheld) {
  _ = desk.file(own_trip(three_roads(id)), _ => verdict)
}

fn decide_at(edit desk: Desk, moment: Moment) {
  wait_until(moment)
  while desk.decide_next() is not none {}
}

fn is_gone(desk: Desk, id: AppealId) -> Bool {
  desk.status(id) is none and desk.case(id) is none and desk.statement(id) is none
}

test "an appeal that is paid, or closed for any reason, is cleared once its window has ended" {
  sim.allow_panics(1)
  runs.keeping(() => {
    var desk = Desk.new(1h)
    expect desk.clear_finished(at(23)) == 0

    file(edit desk, "A")
    file(edit desk, "B", :rejected)
    _ = desk.file(own_trip(three_roads("C")), _ => panic("the image is damaged"))
    file(edit desk, "D", finds([("tunnel", "motorcycle")]))
    file(edit desk, "E", finds([("bridge", "coach")]))
    decide_at(edit desk, at(10))
    expect pay(edit desk) == ["A"]

    ids = [AppealId("A"), "B", "C", "D", "E"]
    expect desk.clear_finished(at(10)) == 0
    for id in ids {
      expect desk.status(id) is not none and desk.statement(id) is not none
    }

    expect desk.clear_finished(at(10) + 1ms) == 5 and ids.all(id => is_gone(desk, id))
    expect desk.clear_finished(at(10) + 1ms) == 0

    restart(edit desk)
    expect ids.all(id => is_gone(desk, id)) and desk.clear_finished(at(23)) == 0
  })
}

test "an appeal stays for as long as its refund is owed" {
  runs.keeping(() => {
    var desk = Desk.new(1h)
    for id in [AppealId("A"), "B"] { file(edit desk, id) }
    decide_at(edit desk, at(10))
    expect desk.post_refunds(refund => if refund.appeal == "A" { :failed } else { :posted }) == 1

    statement = desk.statement("A") else panic("a decided appeal has a statement")
    expect desk.clear_finished(at(12)) == 1
    restart(edit desk)
    expect is_gone(desk, "B") and owed(desk, "A") == 1_158 and desk.statement("A") == statement
    expect pay(edit desk) == ["A"] and desk.clear_finished(at(12)) == 1
  })
}

test "waiting appeals keep their windows, their order and their own decisions" {
  runs.keeping(() => {
    var desk = Desk.new(1h)
    file(edit desk, "A", :rejected)
    decide_at(edit desk, at(10))
    file(edit desk, "B", finds_all("van"))
    file(edit desk, "C")

    wait_until(at(11, 30))
    expect desk.clear_finished(at(23)) == 1 and desk.next_due() == at(11)
    expect desk.decide_next() == "B" and owed(desk, "B") == 775
    expect desk.decide_next() == "C" and owed(desk, "C") == 1_158
  })
}

test "an appeal that is filed after clearing doesn't overtake one whose window ties with it" {
  runs.keeping(() => {
    var desk = Desk.new(1h)
    for id in [AppealId("A"), "B", "C"] { file(edit desk, id, :rejected) }
    decide_at(edit desk, at(10))
    file(edit desk, "D")
    expect desk.clear_finished(at(23)) == 3
    file(edit desk, "E")

    wait_until(at(11))
    expect desk.decide_next() == "D" and desk.decide_next() == "E"
  })
}

test "owed refunds keep their turns" {
  runs.keeping(() => {
    var desk = Desk.new(1h)
    for id in [AppealId("A"), "B", "C"] { file(edit desk, id) }
    decide_at(edit desk, at(10))
    still_owed = tasks.limit_waits(10s, () => desk.post_refunds(refund => {
      if refund.appeal == "B" and tasks.sleep(forever) is :timed_out { :timed_out } else { :posted }
    }))

    expect still_owed == 2 and desk.clear_finished(at(12)) == 1
    expect pay(edit desk) == ["C", "B"]
  })
}

test "clearing goes by when a window ended, and not by when the appeal was finished" {
  runs.keeping(() => {
    var desk = Desk.new(1h)
    file(edit desk, "A")
    wait_until(at(9, 30))
    file(edit desk, "B")
    decide_at(edit desk, at(11))
    expect pay(edit desk) == ["A", "B"]

    expect desk.clear_finished(at(10, 15)) == 1 and is_gone(desk, "A")
    expect desk.status("B") is some(:paid(refund)) and refund.cents == 1_158
    expect desk.statement("B") is some(statement)
      and statement.lines.map(line => line.ruling)
        == [:misread("car", 253), :misread("car", 605), :misread("car", 300)]
  })
}

// The release before statements saved this at 10:00. A has been paid, B was rejected, and C waits.
const paid_rejected_waiting: [u8] = embed "../golden/2_checksum/paid_rejected_waiting.bytes"

test "appeals from an older save are cleared too" {
  runs.keeping(() => {
    var desk = Desk.resume(paid_rejected_waiting, 1h, _ => :upheld)
    expect desk.clear_finished(at(12)) == 2
    restart(edit desk, _ => :upheld)
    expect is_gone(desk, "A") and is_gone(desk, "B")

    decide_at(edit desk, at(12))
    expect owed(desk, "C") == 1_158
  })
}

test "a cleared appeal's id can't be used again, even after a restart" {
  runs.keeping(() => {
    var desk = Desk.new(1h)
    file(edit desk, "A", each(Verdict.upheld, :rejected))
    decide_at(edit desk, at(10))
    _ = pay(edit desk)
    expect desk.clear_finished(at(12)) == 1

    if each(false, true) { restart(edit desk) }
    again = each(own_trip(three_roads("A")), three_roads("A"))
    expect desk.file(again, _ => :upheld) fails :already_filed
    expect is_gone(desk, "A") and desk.next_due() is none
  })
}

test "a cleared refund still counts against its trip, and statements still name it" {
  runs.keeping(() => {
    var desk = Desk.new(1h)
    _ = desk.file(three_roads("A", trip_charge: 700), _ => finds([("plain", "van")]))
    decide_at(edit desk, at(10))
    expect pay(edit desk) == ["A"] and desk.clear_finished(at(12)) == 1

    if each(false, true) { restart(edit desk) }
    _ = desk.file(three_roads("B", trip_charge: 700), _ => :upheld)
    decide_at(edit desk, at(11))
    statement = desk.statement("B") else panic("a decided appeal has a statement")
    expect statement.lines.map(line => line.ruling)
      == [:misread("car", 253), :already_refunded("A"), :misread("car", 300)]
    expect statement.refund == 700 - 424

    restart(edit desk)
    expect desk.statement("B") == statement
  })
}
