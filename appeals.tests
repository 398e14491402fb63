import runs
import ./core/samples { car_appeal, segment }

port Images {
  check(id: AppealId) within 5s -> Verdict
}

fn check_images(filed: Appeal) -> Verdict {
  if Images.check(filed.id) is :ok(verdict) { verdict } else { :inconclusive }
}

fn Desk.file_trip(edit self, id: AppealId) -> Moment {
  @file(car_appeal(id, [segment("a", 10)], trip: TripId(Text(id))), check_images)
}

test "a decision runs when its window ends, and never again" {
  Images.check.answer_next(:ok(:upheld))
  runs.keeping(() => {
    var desk = Desk.new(72h)
    filed_at = Clock.now()
    expect desk.file_trip("1") == filed_at + 72h

    _ = tasks.sleep(72h - 1ms)
    expect desk.decide_next() is none and desk.status("1") == :waiting
    expect Images.check never called

    _ = tasks.sleep(1ms)
    expect desk.decide_next() == "1"
    expect desk.status("1") is some(:owed(Refund { cents: 200, .. }))
    expect desk.decide_next() is none and Images.check.calls.size == 1
  })
}

test "each appeal keeps its own decision, and ties go in the order of filing" {
  runs.keeping(() => {
    var desk = Desk.new(0s)
    for verdict in Verdict.all {
      _ = desk.file(car_appeal(AppealId(verdict.name), [segment("a", 10)]), _ => verdict)
    }

    for verdict in Verdict.all { expect desk.decide_next() == AppealId(verdict.name) }
    expect desk.status("upheld") is some(:owed(_))
    expect desk.status("rejected") == :closed(:rejected)
    expect desk.status("inconclusive") == :closed(:inconclusive)
  })
}

test "a refused appeal's decision never runs" {
  runs.keeping(() => {
    var desk = Desk.new(0s)
    _ = desk.file(car_appeal("1", [segment("a", 10)]), _ => :rejected)
    expect desk.file_trip("1") fails :already_filed
    expect desk.file(car_appeal("2", []), check_images) fails :no_segments
    expect desk.decide_next() == "1" and desk.decide_next() is none
    expect Images.check never called
  })
}

test "the desk waits out each window in turn" {
  runs.keeping(() => {
    var desk = Desk.new(2h)
    first = desk.file(car_appeal("1", [segment("a", 10)]), _ => :rejected)
    _ = tasks.sleep(1h)
    second = desk.file(car_appeal("2", [segment("a", 10)]), _ => :rejected)

    expect desk.wait_until_due() and Clock.now() == first and desk.decide_next() == "1"
    expect desk.wait_until_due() and Clock.now() == second and desk.decide_next() == "2"
    expect not desk.wait_until_due() and desk.next_due() is none
  })
}

test "an appeal filed while the clock was far ahead holds up no other"
    with Clock = clock.FakeClock.new() {
  runs.keeping(() => {
    var desk = Desk.new(1h)
    Clock.jump_after(0s, 24h * 36_500)
    _ = desk.file_trip("1")
    Clock.jump_after(0s, -24h * 36_500)
    _ = desk.file(car_appeal("2", [segment("a", 10)]), _ => :rejected)

    expect desk.wait_until_due() and desk.decide_next() == "2"
    expect desk.decide_next() is none and desk.status("1") == :waiting
  })
}

test "a canceled task leaves the appeals waiting" {
  runs.keeping(() => {
    var desk = Desk.new(0s)
    _ = desk.file_trip("1")
    _ = tasks.limit_waits(1s, () => {
      _ = tasks.sleep(2s)
      expect not desk.wait_until_due() and desk.decide_next() is none
    })

    expect desk.status("1") == :waiting and Images.check never called
  })
}
