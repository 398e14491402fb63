// Runs the back office through crashes, shutdowns, disk failures and lost payments.

import appeals { AppealId, Refund, Verdict }
import runs
import sim
import system { FakeDisk, FakeEnv }
import ../tests/helpers { FakeBank }
import ../tests/samples { bridge_appeal, own_trip }

port Images {
  show_a_car(id: AppealId) -> Bool
  time_needed(id: AppealId) -> Duration
}

// Only upholds an appeal the first time, so a decision that is lost in a crash comes out
// differently.
shared type FakeImages { seen: Set<AppealId> = Set(), times: Map<AppealId, Duration> = Map() }

FakeImages is Images {
  fn show_a_car(edit self, id: AppealId) -> Bool { @seen.add(id) }
  fn time_needed(self, id: AppealId) -> Duration { @times.get(id) else 1s }
}

port Drivers {
  tell(statement: Statement)
}

shared type FakeDrivers { told: List<Statement> = [] }

FakeDrivers is Drivers {
  fn tell(edit self, statement: Statement) { @told.push(statement) }
}

with Payments = FakeBank {},
  Drivers = FakeDrivers {},
  Images = FakeImages {},
  Env = FakeEnv.new(),
  Signals = sockets.FakeSignals.new(),
  Fs, Disk, FileInfo, FileControl = FakeDisk.new()

fn check_images(appeal: Appeal) -> Verdict {
  is_car = Images.show_a_car(appeal.id)
  if tasks.sleep(Images.time_needed(appeal.id)) is not :woke { return :inconclusive }
  if is_car { :upheld } else { :rejected }
}

fn open_desk() -> Desk { Desk.resume(io.read("desk.bytes"), 1s, check_images) }

// Each appeal that it files is for the same segment of the same trip.
fn run_back_office(ids: [AppealId]) {
  filed = ids.map(bridge_appeal)
  _ = start(() => runs.keeping(() => handle_appeals(filed, check_images, Drivers.tell)))
}

// Runs it, and returns those appeals' refunds that it has saved as paid.
fn run_and_find_paid(ids: [AppealId]) -> List<Refund> {
  run_back_office(ids)
  runs.keeping(() => {
    desk = open_desk()
    ids.filter_map(id => if desk.status(id) is some(:paid(refund)) { refund } else { none })
  })
}

fn drivers_told() -> List<AppealId> { Drivers.told.map(statement => statement.appeal) }

test "whatever crashes, a back office that saves before it posts refunds a segment once" {
  simulate(() => sim.with_crashes(() => {
    // The disk may fail, and the next run carries on. Asking for a new desk again does no harm.
    save_new_desk() catch _ {}
    run_back_office(["1", "2"]) catch io.Error(_) {}
  }))

  save_new_desk() catch io.Error { reason: :exists, .. } {}

  // The driver appeals again, in case both decisions were lost.
  paid = run_and_find_paid(["1", "2", "3"])
  expect paid.map(refund => refund.cents) == [253] and Payments.paid.values() == paid

  // Each driver was told, and no crash changed what they had been told.
  expect Set.of(drivers_told()) == Set.of([AppealId("1"), "2", "3"])
  runs.keeping(() => {
    desk = open_desk()
    for told in copy Drivers.told { expect desk.statement(told.appeal) == told }
  })
}

test "whatever crashes while a paid appeal is cleared, it isn't decided or refunded again" {
  save_new_desk()
  paid = run_and_find_paid(["1"])
  _ = tasks.sleep(24h * 91)
  simulate(() => sim.with_crashes(() => {
    run_back_office(["1", "2"]) catch io.Error(_) {}
  }))

  expect run_and_find_paid(["1", "2", "3"]).is_empty()
  expect paid.size == 1 and Payments.paid.values() == paid
  expect Images.show_a_car.calls.count(call => call.args.id == "1") == 1
  runs.keeping(() => {
    desk = open_desk()
    expect desk.status("1") is none and desk.status("3") == :closed(:nothing_to_refund)
  })
}

fn cleared_among(ids: [AppealId]) -> List<AppealId> {
  runs.keeping(() => {
    desk = open_desk()
    ids.filter(id => desk.status(id) is none)
  })
}

test "whatever crashes, each driver is told before their appeal is cleared" {
  ids = [AppealId("A"), "B"]
  save_appeals(ids)
  _ = tasks.sleep(24h * 91)  // So each is cleared as soon as it's finished.
  simulate(() => sim.with_crashes(() => {
    run_back_office([]) catch io.Error(_) {}
  }))

  expect cleared_among(ids).all(id => drivers_told().has(id))
  run_back_office([])
  expect cleared_among(ids) == ids and Set.of(drivers_told()) == Set.of(ids)
}

test "a shutdown during a decision doesn't have it run again" {
  save_new_desk()
  tasks.limit_waits(1.5s, () => run_back_office(["1"])) catch io.Error(_) {}
  run_back_office(["1"])
  expect Images.show_a_car.calls.size == 1
}

test "a payment that fails is sent again" {
  save_new_desk()
  Payments.post.answer_next(:failed)
  expect run_and_find_paid(["1"]).map(refund => refund.cents) == [253]
}

type RunMs = Int where 0 <= it <= 5_000
type FailureCount = Int where 0 <= it <= 3

test "without a crash, each decision runs once and each refund is confirmed once" (
  shutdowns: List<RunMs>,
  failures: FailureCount,
) {
  save_new_desk()
  ids = [AppealId("1"), "2", "3"]
  for _ in 0..failures { Payments.post.answer_next(:failed) }
  for ms in shutdowns {
    tasks.limit_waits(1ms * ms, () => run_back_office(ids)) catch io.Error(_) {}
  }

  expect run_and_find_paid(ids).map(refund => refund.cents) == [253]
  expect Images.show_a_car.calls.map(call => call.args.id) == ids
  expect Payments.post.calls.count(call => call.result == :posted) == 1
  expect drivers_told() == ids
}

// Saves appeals that are each for a trip of their own.
fn save_appeals(ids: [AppealId], window: appeals.Window = 0s) {
  runs.keeping(() => {
    var desk = Desk.new(window)
    for id in ids { _ = desk.file(own_trip(bridge_appeal(id)), check_images) }
    save_desk(desk)
  })
}

fn saved_case(id: AppealId) -> appeals.Case {
  runs.keeping(() => {
    desk = open_desk()
    copy (desk.case(id) else panic("an appeal was lost"))
  })
}

test "SIGTERM waits for the decision that is running, and starts no other" {
  ids = [AppealId("A"), "B"]
  save_appeals(ids)
  for id in ids { Images.times[id] = 20s }

  began = Clock.now()
  Signals.after(1s, :term)
  run_back_office(ids)
  expect 20s <= Clock.now() - began < 21s
  expect saved_case("A").status is :owed(Refund { cents: 253, .. })
  expect saved_case("B").status is :waiting

  expect run_and_find_paid(ids).map(refund => refund.cents) == [253, 253]
  expect Images.show_a_car.calls.map(call => call.args.id) == ids
  expect Payments.post.calls.count(call => call.result == :posted) == 2
}

test "SIGTERM ends a back office at once if it's only waiting" {
  save_appeals(["A"], window: 24h)
  before = saved_case("A")

  began = Clock.now()
  Signals.after(1m, :term)
  run_back_office([])
  expect Clock.now() - began < 1m + 1s
  expect saved_case("A") == before and before.status is :waiting

  expect run_and_find_paid(["A"]).size == 1 and 0s <= Clock.now() - before.review_ends < 2s
}

type CheckSeconds = Int where 0 <= it <= 90
type RunSeconds = Int where 0 <= it <= 100
type Stop = term | interrupt | cancel
type Checks = List<CheckSeconds> where it.size <= 12
type Shutdowns = List<(Stop, RunSeconds)> where it.size <= 12

fn run_until(stop: Stop, after: Duration) {
  match stop {
    :term => Signals.after(after, :term)
    :interrupt => Signals.after(after, :int)
    :cancel => {
      tasks.limit_waits(after, () => run_back_office([]))
      return
    }
  }

  run_back_office([])
  Signals.timed.clear()  // It may have run out of work first.
}

// The fractions of a second keep a shutdown, the end of a check and its deadline from tying.
test "whenever shutdowns come, each decision gets its minute once, and nothing else delays them" (
  checks: Checks,
  shutdowns: Shutdowns,
) {
  sim.set_max_delay(0ms)
  ids = List.filled_by(checks.size, at => AppealId("{at}"))
  times = checks.map(seconds => 1s * seconds + 500ms)
  save_appeals(ids)
  for at, id in ids { Images.times[id] = times[at] }

  var decided = 0
  for (stop, seconds) in shutdowns {
    after = 1s * seconds + 250ms
    var busy_for = 0s
    while decided < ids.size and busy_for < after {
      busy_for += min(times[decided], 1m)
      decided += 1
    }

    began = Clock.now()
    run_until(stop, after)
    expect busy_for <= Clock.now() - began <= busy_for + 1ms * (ids.size + 1)  // Its short sleeps.
    for at, id in ids {
      expect (saved_case(id).status is :waiting) == (at >= decided)
    }
  }

  run_back_office([])
  expect Images.show_a_car.calls.map(call => call.args.id) == ids and drivers_told() == ids
  for at, id in ids {
    status = saved_case(id).status
    if times[at] < 1m { expect status is :paid(_) } else { expect status is :closed(:inconclusive) }
  }

  expect Payments.post.calls.count(call => call.result == :posted) == times.count(time => time < 1m)
}
