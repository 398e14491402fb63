// Waits out appeals' windows and runs their decisions, including those that are slow or panic.

import appeals { Appeal, AppealId, Desk, Refund, Verdict }
import clock
import runs
import sim
import tasks
import ./helpers { Images, check_images, file_trip, owed, restart }
import ./samples { bridge_appeal, car_appeal, own_trip, segment }

fn check_slowly(time: Duration = 20s) -> Verdict {
  if tasks.sleep(time) is :woke { :upheld } else { :inconclusive }
}

fn check_and_panic() -> Verdict { panic("the image is damaged") }

test "a decision runs when its window ends, and never again" {
  Images.check.answer_next(:ok(:upheld))
  runs.keeping(() => {
    var desk = Desk.new(72h)
    filed_at = Clock.now()
    expect file_trip(edit desk, "1") == filed_at + 72h

    _ = tasks.sleep(72h - 1ms)
    expect desk.decide_next() is none and desk.status("1") == :waiting
    expect Images.check never called

    _ = tasks.sleep(1ms)
    expect desk.decide_next() == "1"
    expect desk.status("1") is some(:owed(Refund { cents: 200, .. }))
    expect desk.decide_next() is none and Images.check.calls.size == 1
  })
}

test "each appeal keeps its own decision, and ties go in the order of filing" {
  runs.keeping(() => {
    var desk = Desk.new(0s)
    verdicts = [Verdict.upheld, :rejected, :inconclusive]
    for verdict in verdicts {
      _ = desk.file(car_appeal(AppealId(verdict.name), [segment("a", 10)]), _ => verdict)
    }

    for verdict in verdicts { expect desk.decide_next() == AppealId(verdict.name) }
    expect desk.status("upheld") is some(:owed(_))
    expect desk.status("rejected") == :closed(:rejected)
    expect desk.status("inconclusive") == :closed(:inconclusive)
  })
}

test "a refused appeal's decision never runs" {
  runs.keeping(() => {
    var desk = Desk.new(0s)
    _ = desk.file(car_appeal("1", [segment("a", 10)]), _ => :rejected)
    expect file_trip(edit desk, "1") fails :already_filed
    expect desk.file(car_appeal("2", []), check_images) fails :no_segments
    expect desk.decide_next() == "1" and desk.decide_next() is none
    expect Images.check never called
  })
}

test "the desk waits out each window in turn" {
  runs.keeping(() => {
    var desk = Desk.new(2h)
    first = desk.file(car_appeal("1", [segment("a", 10)]), _ => :rejected)
    _ = tasks.sleep(1h)
    second = desk.file(car_appeal("2", [segment("a", 10)]), _ => :rejected)

    expect desk.wait_until_due() and Clock.now() == first and desk.decide_next() == "1"
    expect desk.wait_until_due() and Clock.now() == second and desk.decide_next() == "2"
    expect not desk.wait_until_due() and desk.next_due() is none
  })
}

test "a wait that runs out of time doesn't say that a window has ended" {
  runs.keeping(() => {
    var desk = Desk.new(1h)
    due = file_trip(edit desk, "1")
    _ = tasks.limit_waits(1s, () => { expect not desk.wait_until_due() })
    expect desk.next_due() == due and desk.decide_next() is none
  })
}

test "an appeal filed while the clock was far ahead holds up no other"
    with Clock = clock.FakeClock.new() {
  runs.keeping(() => {
    var desk = Desk.new(1h)
    Clock.jump_after(0s, 24h * 36_500)
    _ = file_trip(edit desk, "1")
    Clock.jump_after(0s, -24h * 36_500)
    _ = desk.file(car_appeal("2", [segment("a", 10)]), _ => :rejected)

    expect desk.wait_until_due() and desk.decide_next() == "2"
    expect desk.decide_next() is none and desk.status("1") == :waiting
  })
}

test "a shared segment goes to the appeal whose window ended first" {
  runs.keeping(() => {
    var desk = Desk.new(2h)
    _ = desk.file(car_appeal("slow", [segment("a", 10)]), _ => :upheld)
    desk = Desk.resume(desk.save(), 1h, _ => :upheld)
    _ = desk.file(car_appeal("quick", [segment("a", 10)]), _ => :upheld)

    _ = tasks.sleep(2h)
    expect desk.decide_next() == "quick" and desk.decide_next() == "slow"
    expect desk.status("quick") is some(:owed(_))
    expect desk.status("slow") == :closed(:nothing_to_refund)
  })
}

test "a canceled task leaves the appeals waiting" {
  runs.keeping(() => {
    var desk = Desk.new(0s)
    _ = file_trip(edit desk, "1")
    _ = tasks.limit_waits(1s, () => {
      _ = tasks.sleep(2s)
      expect not desk.wait_until_due() and desk.decide_next() is none
    })

    expect desk.status("1") == :waiting and Images.check never called
  })
}

test "a cancel reaches a decision that is running, unless that's uncanceled" {
  runs.keeping(() => {
    var desk = Desk.new(0s)
    _ = desk.file(car_appeal("plain", [segment("a", 10)]), _ => check_slowly())
    _ = desk.file(car_appeal("shielded", [segment("a", 10)]), _ => {
      tasks.uncanceled(1m, () => check_slowly())
    })

    for _ in 0..2 { _ = tasks.limit_waits(1s, () => desk.decide_next()) }
    expect desk.status("plain") == :closed(:inconclusive)
    expect desk.status("shielded") is some(:owed(_))
  })
}

test "a decision may take hours, even after a cancel if it shields itself" {
  runs.keeping(() => {
    var desk = Desk.new(0s)
    _ = desk.file(own_trip(bridge_appeal("plain")), _ => check_slowly(2h))
    _ = desk.file(
      own_trip(bridge_appeal("shielded")),
      _ => tasks.uncanceled(3h, () => check_slowly(2h)),
    )
    expect desk.decide_next() == "plain" and owed(desk, "plain") == 253
    expect tasks.limit_waits(1s, () => desk.decide_next()) == "shielded"
    expect owed(desk, "shielded") == 253

    _ = desk.file(own_trip(bridge_appeal("cleanup")), _ => as_cleanup(() => check_slowly(5s)))
    expect tasks.limit_waits(1s, () => desk.decide_next()) == "cleanup"
    expect owed(desk, "cleanup") == 253
  })
}

test "a decision that panics closes its own appeal for good, and holds up no other" {
  sim.allow_panics(1)
  runs.keeping(() => {
    var desk = Desk.new(0s)
    _ = desk.file(own_trip(bridge_appeal("A")), _ => check_and_panic())
    _ = desk.file(own_trip(bridge_appeal("B")), _ => :upheld)
    expect desk.decide_next() == "A" and desk.decide_next() == "B" and desk.decide_next() is none
    expect desk.status("A") == :closed(:inconclusive) and owed(desk, "B") == 253

    restart(edit desk, check_images)
    expect desk.decide_next() is none and Images.check never called
    expect desk.status("A") == :closed(:inconclusive) and owed(desk, "B") == 253
  })
}

test "a resumed desk's decision serves the other appeals after a panic, which uses up no segment" {
  sim.allow_panics(1)
  for _ in 0..3 { Images.check.answer_next(:ok(:upheld)) }
  runs.keeping(() => {
    var desk = Desk.new(0s)
    ids = [AppealId("A"), "B", "C"]
    for id in ids { _ = desk.file(own_trip(bridge_appeal(id)), _ => :rejected) }
    restart(edit desk, filed => {
      verdict = check_images(filed)
      if filed.id == "B" { check_and_panic() } else { verdict }
    })

    for id in ids { expect desk.decide_next() == id }
    expect desk.decide_next() is none and Images.check.calls.size == 3
    expect owed(desk, "A") == 253 and owed(desk, "C") == 253
    expect desk.status("B") == :closed(:inconclusive)

    _ = desk.file(Appeal { ..bridge_appeal("D"), trip: "B" }, _ => :upheld)
    expect desk.decide_next() == "D" and owed(desk, "D") == 253
  })
}
