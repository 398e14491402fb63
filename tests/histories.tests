// Follows appeals like README.md's through several of a desk's jobs, and through restarts.

import appeals { Appeal, AppealId, Cents, Desk }
import runs
import tasks
import ../demo/main as demo
import ./helpers { owed, pay, restart }
import ./samples { finds, own_trip }

// Its bridge is worth 253 cents and its tunnel 152.
fn appeal(id: AppealId) -> Appeal { own_trip(Appeal { ..demo.new_appeal(), id }) }

data OutOfPaper {}

// Returns each statement that was given, with its refund.
fn tell(edit desk: Desk, fails_at: AppealId? = none) -> List<(AppealId, Cents)> {
  var told = List<(AppealId, Cents)>()
  desk.tell_drivers(statement => {
    if statement.appeal == fails_at { fail OutOfPaper {} }
    told.push((statement.appeal, statement.refund))
  }) catch OutOfPaper(_) {}

  told
}

test "telling that fails carries on after a restart, and repeats nothing" {
  runs.keeping(() => {
    var desk = Desk.new(0s)
    _ = desk.file(appeal("A"), _ => :upheld)
    _ = desk.file(appeal("B"), _ => :rejected)
    _ = desk.file(appeal("C"), _ => finds([("bridge", "car")]))
    while desk.decide_next() is not none {}
    expect tell(edit desk, fails_at: "B") == [("A", 405)]

    restart(edit desk)
    expect tell(edit desk) == [("B", 0), ("C", 253)]
    expect tell(edit desk).is_empty()
  })
}

test "after a restart, refunds go in the order of filing and statements in the order of deciding" {
  runs.keeping(() => {
    var desk = Desk.new(2h)
    _ = desk.file(appeal("A"), _ => :upheld)
    desk = Desk.resume(desk.save(), 1h, _ => :upheld)
    _ = desk.file(appeal("B"), _ => :upheld)
    _ = tasks.sleep(2h)
    expect desk.decide_next() == "B" and desk.decide_next() == "A"

    restart(edit desk)
    expect pay(edit desk) == ["A", "B"]
    expect tell(edit desk) == [("B", 405), ("A", 405)]
  })
}

test "reading a statement doesn't give it, and clearing takes one that was never given" {
  runs.keeping(() => {
    var desk = Desk.new(0s)
    _ = desk.file(appeal("A"), _ => :rejected)
    _ = desk.file(appeal("B"), _ => :upheld)
    while desk.decide_next() is not none {}
    expect desk.statement("A")?.refund == 0 and desk.statement("B")?.refund == 405
    expect desk.clear_finished(Clock.now() + 1h) == 1

    restart(edit desk)
    expect tell(edit desk) == [("B", 405)]
  })
}

test "an appeal is refused for the first thing that is wrong with it, and can then be mended" {
  runs.keeping(() => {
    var desk = Desk.new(0s)
    _ = desk.file(appeal("A"), _ => :rejected)
    expect desk.file(Appeal { ..appeal("A"), segments: [] }, _ => :upheld) fails :already_filed

    bridge = appeal("B").segments[0]
    van = Appeal { ..appeal("B"), segments: [bridge, bridge], claimed: "van" }
    expect desk.file(van, _ => :upheld) fails :no_rate("bridge", "van")

    _ = desk.file(appeal("B"), _ => :upheld)
    while desk.decide_next() is not none {}
    expect owed(desk, "B") == 405
  })
}
