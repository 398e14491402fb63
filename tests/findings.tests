// Decides appeals from a table of what reviewers have found.

import appeals { Appeal, AppealId, Cents, Class, Desk, Findings, SegmentId, TripId, Verdict }
import runs
import tasks
import ./three_roads

fn own_trip(id: AppealId) -> Appeal { Appeal { ..three_roads.appeal(id), trip: TripId(Text(id)) } }

fn owed(desk: Desk, id: AppealId) -> Cents? {
  if desk.status(id) is some(:owed(refund)) { refund.cents } else { none }
}

fn car_on_bridge() -> Findings { Map.of_pairs([(SegmentId("bridge"), Class("car"))]) }

fn look_up_in(table: Map<AppealId, Findings>, appeal: Appeal) -> Verdict {
  :findings(table.get(appeal.id) else Findings())
}

test "a decision sees what was recorded during its window" {
  runs.keeping(() => {
    var desk = Desk.new(1h), found = Map<AppealId, Findings>()
    for id in [AppealId("A"), "B"] { _ = desk.file(own_trip(id), look_up_in(found, _)) }
    if each(false, true) { desk = Desk.resume(desk.save(), 1h, look_up_in(found, _)) }
    found["A"] = car_on_bridge()

    while desk.wait_until_due() { _ = desk.decide_next() }
    expect owed(desk, "A") == 253 and desk.status("B") == :closed(:inconclusive)
  })
}

type Driver = ann | bo | cy
type Road = bridge | plain | tunnel
type Vehicle = car | van | truck
type Step = file(Driver) | record(Driver, Road, Vehicle) | decide | restart

fn Driver.id(self) -> AppealId { AppealId(@name) }

test "a decision sees exactly what was last recorded for each segment before it ran" (
  steps: List<Step>,
) {
  runs.keeping(() => {
    var desk = Desk.new(0s), found = Map<AppealId, Findings>()
    var recorded = List<(AppealId, Road, Vehicle)>()
    for step in steps + Driver.all.flat_map(driver => [Step.file(driver), :decide]) {
      match step {
        :file(driver) => {
          _ = desk.file(own_trip(driver.id()), look_up_in(found, _)) catch :already_filed {}
        }
        :record(driver, road, vehicle) => {
          found.get_or_insert(driver.id(), Findings())[SegmentId(road.name)] = Class(vehicle.name)
          recorded.push((driver.id(), road, vehicle))
        }
        :restart => desk = Desk.resume(desk.save(), 0s, look_up_in(found, _))
        :decide => {
          id = desk.decide_next() else continue
          statement = desk.statement(id) else panic("a decided appeal has a statement")
          for at, road in Road.all {
            latest = recorded.last_where(entry => entry.0 == id and entry.1 == road)
            ruling = statement.lines[at].ruling
            match latest?.2 {
              none => expect ruling is :not_checked
              some(:truck) => expect ruling is :charged_correctly
              some(vehicle) => expect ruling is :misread(class, _) and class == Class(vehicle.name)
            }
          }
        }
      }
    }
  })
}

// At 10,000 appeals that's 200 MB. The same allowance has to do at every size.
const bytes_per_appeal = 20_000

test "a backlog with a finding for each appeal takes memory in step with its size" {
  count = each(500, 2_000, 10_000)
  is_resumed = each(false, true)
  paid = tasks.isolated(
    tasks.Limits { memory: bytes_per_appeal * count },
    () => runs.keeping(() => {
      ids = List.filled_by(count, at => AppealId("{at}"))
      found = Map.of(ids, id => (id, car_on_bridge()))
      var desk = Desk.new(0s), cents = 0
      for id in ids {
        _ = desk.file(own_trip(id), appeal => look_up_in(found, appeal))
      }

      if is_resumed {
        desk = Desk.resume(desk.save(), 0s, appeal => look_up_in(found, appeal))
      }

      while desk.decide_next() is not none {}
      _ = desk.post_refunds(refund => {
        cents += refund.cents
        :posted
      })

      cents
    }),
  )

  expect paid == 253 * count
}
