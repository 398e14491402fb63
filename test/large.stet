// Takes a large backlog, and one very long trip, from filing through a restart to payment.

import appeals { Appeal, AppealId, Desk, SegmentId, TripId }
import runs
import ../tests/samples { car_appeal, find_cars, segment }

// Each segment is worth 200 cents.
fn appeal(id: Str, trip: Str, segment_count: Size) -> Appeal {
  segments = List.filled_by(segment_count, at => segment(SegmentId("{at}"), 10))
  car_appeal(AppealId(id), segments, TripId(trip), trip_charge: 300 * segment_count)
}

fn refund_backlog(trip_count: Size, long_trip_segments: Size) -> Int {
  // Every trip is appealed twice.
  var desk = Desk.new(0s)
  for round in 0..2 {
    _ = desk.file(appeal("long/{round}", "long", long_trip_segments), _ => :upheld)
    for trip in 0..trip_count {
      _ = desk.file(appeal("{trip}/{round}", "{trip}", 3), _ => :upheld)
    }
  }

  for _ in 0..trip_count { _ = desk.decide_next() }
  desk = Desk.resume(desk.save(), 0s, find_cars)

  var paid = 0
  while desk.wait_until_due() {
    _ = desk.decide_next()
    _ = desk.post_refunds(refund => {
      paid += refund.cents
      :posted
    })
  }

  // The second appeal's statement prints a line for each segment that the first one had refunded.
  desk = Desk.resume(desk.save(), 0s, find_cars)
  statement = desk.statement("long/1") else panic("a decided appeal has a statement")
  if "{statement}".count("already refunded by appeal long/0") != long_trip_segments {
    panic("a statement lost a line")
  }

  var told = 0, stated = 0
  desk.tell_drivers(given => {
    told += 1
    stated += given.refund
  })

  if told != 2 * (trip_count + 1) or stated != paid { panic("a driver wasn't told once") }

  paid
}

fn main() -> u8 {
  paid = runs.keeping(() => refund_backlog(trip_count: 100_000, long_trip_segments: 100_000))
  Console.print("paid {paid} cents")
  if paid == 200 * (3 * 100_000 + 100_000) { 0 } else { 1 }
}
