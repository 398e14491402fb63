// Clears 100,000 paid appeals, and checks how long that takes and how much smaller the save is.

import appeals { Appeal, AppealId, Class, Desk, Kilometres, Rate, Segment, SegmentId, TripId }
import runs

const appeal_count = 100_000

fn road(id: SegmentId, distance: Kilometres, rates: [Rate]) -> Segment {
  classes = [Class("coach"), "truck", "van", "car", "motorcycle"]
  priced = List.filled_by(rates.size, at => (classes[at], rates[at]))
  Segment { id, distance, charged_as: "truck", rates: Map.of_pairs(priced) }
}

// It's worth 1,158 cents.
fn appeal(id: Str, trip: Str) -> Appeal {
  segments = [
    road("bridge", 2.5, [200, 150, 85, 49, 30]),
    road("plain", 30.25, [40, 30, 16, 10, 6.5]),
    road("tunnel", 1.5, [401, 300, 175, 100]),
  ]

  Appeal { id: AppealId(id), trip: TripId(trip), trip_charge: 1_733, segments, claimed: "car" }
}

// Upholds an appeal for each trip, and returns the cents that were paid.
fn refund_trips(edit desk: Desk, id_prefix: Str) -> Int {
  for number in 1..=appeal_count {
    _ = desk.file(appeal("{id_prefix}-{number}", "T-{number}"), _ => :upheld)
  }

  while desk.wait_until_due() { _ = desk.decide_next() }

  var paid = 0
  _ = desk.post_refunds(refund => {
    paid += refund.cents
    :posted
  })

  paid
}

fn clear_backlog() {
  var desk = Desk.new(0s)
  if refund_trips(edit desk, "A") != 1_158 * appeal_count { panic("a refund wasn't paid") }

  size_before = desk.save().size
  start = Clock.monotonic()
  count = desk.clear_finished(Clock.now() + 2h)
  time_taken = Clock.monotonic() - start
  saved = desk.save()
  Console.print("cleared {count} in {time_taken}, from {size_before} bytes to {saved.size}")
  if count != appeal_count { panic("an appeal wasn't cleared") }
  if time_taken > 10s { panic("clearing was too slow") }
  if saved.size > size_before / 3 { panic("the save is too large") }

  desk = Desk.resume(saved, 0s, _ => :upheld)
  if desk.status("A-1") is not none { panic("a cleared appeal came back") }
  if refund_trips(edit desk, "B") != 0 { panic("a segment was refunded twice") }
}

fn main() { runs.keeping(() => clear_backlog()) }
