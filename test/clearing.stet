// Clears 100,000 paid appeals, and checks how long that takes and how much smaller the save is.

import appeals { Appeal, AppealId, Desk, TripId }
import runs
import ../tests/samples { three_roads }

const appeal_count = 100_000

// Upholds an appeal for each trip, and returns the cents that were paid.
fn refund_trips(edit desk: Desk, id_prefix: Str) -> Int {
  for number in 1..=appeal_count {
    appeal = Appeal { ..three_roads(AppealId("{id_prefix}-{number}")), trip: TripId("T-{number}") }
    _ = desk.file(appeal, _ => :upheld)
  }

  while desk.wait_until_due() { _ = desk.decide_next() }

  var paid = 0
  _ = desk.post_refunds(refund => {
    paid += refund.cents
    :posted
  })

  paid
}

fn clear_backlog() {
  var desk = Desk.new(0s)
  if refund_trips(edit desk, "A") != 1_158 * appeal_count { panic("a refund wasn't paid") }

  size_before = desk.save().size
  start = Clock.monotonic()
  count = desk.clear_finished(Clock.now() + 2h)
  time_taken = Clock.monotonic() - start
  saved = desk.save()
  Console.print("cleared {count} in {time_taken}, from {size_before} bytes to {saved.size}")
  if count != appeal_count { panic("an appeal wasn't cleared") }
  if time_taken > 10s { panic("clearing was too slow") }
  if saved.size > size_before / 3 { panic("the save is too large") }

  desk = Desk.resume(saved, 0s, _ => :upheld)
  if desk.status("A-1") is not none { panic("a cleared appeal came back") }
  if refund_trips(edit desk, "B") != 0 { panic("a segment was refunded twice") }
}

fn main() { runs.keeping(() => clear_backlog()) }
