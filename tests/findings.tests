// Decides appeals from a table of what reviewers have found.

import appeals { Appeal, AppealId, Cents, Desk, Findings, TripId, Verdict }
import runs
import tasks
import ./three_roads

fn own_trip(id: AppealId) -> Appeal { Appeal { ..three_roads.appeal(id), trip: TripId(Text(id)) } }

fn owed(desk: Desk, id: AppealId) -> Cents? {
  if desk.status(id) is some(:owed(refund)) { refund.cents } else { none }
}

fn car_on_bridge() -> Findings {
  Map.of_pairs([(appeals.SegmentId("bridge"), appeals.Class("car"))])
}

fn look_up_in(table: Map<AppealId, Findings>, appeal: Appeal) -> Verdict {
  :findings(table.get(appeal.id) else Findings())
}

test "a decision sees what was recorded during its window" {
  runs.keeping(() => {
    var desk = Desk.new(1h), found = Map<AppealId, Findings>()
    for id in [AppealId("A"), "B"] { _ = desk.file(own_trip(id), look_up_in(found, _)) }
    if each(false, true) { desk = Desk.resume(desk.save(), 1h, look_up_in(found, _)) }
    found["A"] = car_on_bridge()

    while desk.wait_until_due() { _ = desk.decide_next() }
    expect owed(desk, "A") == 253 and desk.status("B") == :closed(:inconclusive)
  })
}

test "a backlog of 10,000 with a finding for each is paid in under 200 MB" {
  paid = tasks.isolated(limits: tasks.Limits { memory: 200 << 20 }, () => runs.keeping(() => {
    ids = List.filled_by(10_000, at => AppealId("{at}"))
    found = Map.of(ids, id => (id, car_on_bridge()))
    var desk = Desk.new(0s), cents = 0
    for id in ids {
      _ = desk.file(own_trip(id), appeal => look_up_in(found, appeal))
    }

    while desk.decide_next() is not none {}
    _ = desk.post_refunds(refund => {
      cents += refund.cents
      :posted
    })

    cents
  }))

  expect paid == 2_530_000
}
