// Decides appeals from the table of findings that README.md shows.

import appeals { Appeal, AppealId, Class, Desk, SegmentId, Verdict }
import io
import runs
import sim
import system { FakeDisk }
import tasks
import ../demo/findings { Finding, Reviews }
import ./helpers { owed, restart }
import ./samples { finds, own_trip, three_roads }

fn disk_with_no_findings() -> FakeDisk {
  var disk = FakeDisk.new()
  disk.files["findings.jsonl"] = []
  disk
}

with Fs, Disk, FileInfo, FileControl = disk_with_no_findings()

fn car_on_bridge(id: AppealId) -> Finding {
  Finding { appeal: id, segment: "bridge", class: "car" }
}

fn review_during_window() {
  _ = tasks.sleep(30m)
  findings.record(car_on_bridge("A"))
}

test "a decision sees what was recorded during its window" {
  is_resumed = each(false, true)
  with Reviews = findings.load() {
    _ = tasks.all(
      () => runs.keeping(() => {
        var desk = Desk.new(1h)
        for id in [AppealId("A"), "B"] {
          _ = desk.file(own_trip(three_roads(id)), findings.look_up)
        }

        if is_resumed { restart(edit desk, findings.look_up) }

        while desk.wait_until_due() { _ = desk.decide_next() }
        expect owed(desk, "A") == 253 and desk.status("B") == :closed(:inconclusive)
      }),
      () => review_during_window(),
    )
  }
}

type Driver = ann | bo | cy
type Road = bridge | plain | tunnel
type Vehicle = car | van | truck
type Step = file(Driver) | record(Driver, Road, Vehicle) | decide | resume

fn Driver.id(self) -> AppealId { AppealId(@name) }

type Recorded = List<(AppealId, Road, Vehicle)>

fn expect_latest(statement: appeals.Statement, recorded: Recorded) {
  for at, road in Road.all {
    latest = recorded.last_where(entry => entry.0 == statement.appeal and entry.1 == road)
    ruling = statement.lines[at].ruling
    match latest?.2 {
      none => expect ruling is :not_checked
      some(:truck) => expect ruling is :charged_correctly
      some(vehicle) => expect ruling is :misread(class, _) and class == Class(vehicle.name)
    }
  }
}

// Each list of steps is one run of the program, which keeps only its files.
test "a decision sees exactly what was last recorded for each segment before it ran" (
  first: List<Step>,
  second: List<Step>,
) {
  var saved = runs.keeping(() => Desk.new(0s).save()), recorded = Recorded()
  for steps in [first, second + Driver.all.flat_map(driver => [Step.file(driver), :decide])] {
    with Reviews = findings.load() {
      runs.keeping(() => {
        var desk = Desk.resume(saved, 0s, findings.look_up)
        for step in steps {
          match step {
            :file(driver) => {
              _ = desk.file(
                own_trip(three_roads(driver.id())),
                findings.look_up,
              ) catch :already_filed {}
            }
            :record(driver, road, vehicle) => {
              segment = SegmentId(road.name)
              findings.record(Finding { appeal: driver.id(), segment, class: Class(vehicle.name) })
              recorded.push((driver.id(), road, vehicle))
            }
            :resume => restart(edit desk, findings.look_up)
            :decide => if desk.decide_next() is some(id) {
              expect_latest(desk.statement(id) else panic("it was decided"), recorded)
            }
          }
        }

        saved = desk.save()
      })
    }
  }
}

// At 10,000 appeals that's 200 MB. The same allowance has to do at every size.
const bytes_per_appeal = 20_000

fn pay_backlog(ids: [AppealId], is_resumed: Bool) -> Int {
  var desk = Desk.new(0s), cents = 0
  for id in ids { _ = desk.file(own_trip(three_roads(id)), findings.look_up) }
  if is_resumed { restart(edit desk, findings.look_up) }
  while desk.decide_next() is not none {}
  _ = desk.post_refunds(refund => {
    cents += refund.cents
    :posted
  })

  cents
}

test "a backlog with a finding for each appeal takes memory in step with its size" {
  ids = List.filled_by(each(500, 2_000, 10_000), at => AppealId("{at}"))
  is_resumed = each(false, true)
  paid = tasks.isolated(tasks.Limits { memory: bytes_per_appeal * ids.size }, () => {
    with Reviews = findings.load() {
      for id in ids { Reviews.add(car_on_bridge(id)) }  // test/findings.sh loads them from a file.
      runs.keeping(() => pay_backlog(ids, is_resumed))
    }
  })

  expect paid == 253 * ids.size
}

test "reviewers who record at the same time lose nothing, and a restart finds the same" {
  classes = [Class("car"), "van", "truck"]
  seen = with Reviews = findings.load() {
    simulate(only: [], () => tasks.each_index(3, at => {
      findings.record(Finding { ..car_on_bridge("A"), class: classes[at] })
      findings.record(Finding { ..car_on_bridge("A"), segment: SegmentId(Road.all[at].name) })
    }))

    findings.look_up(three_roads("A"))
  }

  expect seen is :findings(found) and found.size == 3
  with Reviews = findings.load() { expect findings.look_up(three_roads("A")) == seen }
}

test "a record that a crash cut short costs no other, wherever it was cut" {
  with Reviews = findings.load() {
    for id in [AppealId("A"), "é"] { findings.record(car_on_bridge(id)) }
  }

  whole = io.read("findings.jsonl")
  for size in (whole.find('\n') else 0) + 1..whole.size {
    io.save("findings.jsonl", whole[..size])
    with Reviews = findings.load() { findings.record(car_on_bridge("B")) }
    with Reviews = findings.load() {
      for id in [AppealId("A"), "B"] {
        expect findings.look_up(three_roads(id)) == finds([("bridge", "car")])
      }
    }
  }
}

test "a table whose file is missing doesn't start out empty" {
  io.remove("findings.jsonl")
  expect findings.load() fails io.Error { reason: :missing, .. }
}

// README.md warns of these ways to keep a table.
fn look_up_in(table: Map<AppealId, Verdict>, appeal: Appeal) -> Verdict {
  table.get(appeal.id) else :inconclusive
}

test "a decision that is given a table misses what's added to that later" {
  runs.keeping(() => {
    var desk = Desk.new(0s), found = Map<AppealId, Verdict>()
    _ = desk.file(own_trip(three_roads("A")), look_up_in(found, _))
    found["A"] = :upheld
    expect found.size == 1 and desk.decide_next() == "A"
    expect desk.status("A") == :closed(:inconclusive)
  })
}

test "each decision that captures a table has a copy of it" {
  sim.allow_panics(1)
  file_backlog = tasks.isolated(
    tasks.Limits { memory: bytes_per_appeal * 500 },
    () => runs.keeping(() => {
      found = Map.of(List.filled_by(500, at => AppealId("{at}")), id => (id, Verdict.upheld))
      var desk = Desk.new(0s)
      for id, _ in found {
        _ = desk.file(own_trip(three_roads(id)), appeal => look_up_in(found, appeal))
      }

      "it fit"
    }),
  ) catch tasks.StopReport(report) {
    report.reason.name
  }

  expect file_backlog == "memory"
}
