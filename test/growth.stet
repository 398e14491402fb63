// Checks that a backlog's time goes by its size, however it's split into trips and appeals.

import appeals { Appeal, AppealId, Desk, SegmentId, TripId }
import runs
import tasks
import ../tests/samples { car_appeal, find_cars, segment }

data Shape { trips: Size, appeals_per_trip: Size, segments_per_appeal: Size, has_findings: Bool }

const segment_count = 125_000

// Work that grows with the backlog takes a second or two, and with its square, minutes.
const cpu_limit = 30s

// Each segment is worth 200 cents, and no other appeal names it.
fn appeal(trip: Int, number: Int, shape: Shape) -> Appeal {
  segments =
    List.filled_by(shape.segments_per_appeal, at => segment(SegmentId("{number}/{at}"), 10))
  car_appeal(AppealId("{trip}/{number}"), segments, TripId("{trip}"), 300 * segment_count)
}

// Returns the cents that were paid, and what the statements say was refunded.
fn refund_backlog(shape: Shape) -> (Int, Int) {
  var desk = Desk.new(0s)
  for trip in 0..shape.trips {
    for number in 0..shape.appeals_per_trip {
      _ = desk.file(appeal(trip, number, shape), _ => :upheld)
    }
  }

  desk = Desk.resume(desk.save(), 0s, filed => if shape.has_findings {
    find_cars(filed)
  } else {
    :upheld
  })

  if desk.clear_finished(Clock.now() + 1h) != 0 { panic("a waiting appeal was cleared") }

  var stated = 0
  while desk.wait_until_due() {
    id = desk.decide_next() else continue
    stated += (desk.statement(id) else panic("a decided appeal has a statement")).refund
  }

  desk = Desk.resume(desk.save(), 0s, _ => :upheld)

  var paid = 0
  _ = desk.post_refunds(refund => {
    paid += refund.cents
    :posted
  })

  cleared = desk.clear_finished(Clock.now() + 1h)
  if cleared != shape.trips * shape.appeals_per_trip { panic("a paid appeal wasn't cleared") }
  _ = Desk.resume(desk.save(), 0s, _ => :upheld)

  (paid, stated)
}

fn is_refunded_in_time(shape: Shape) -> Bool {
  limits = tasks.Limits { cpu: :total(cpu_limit) }
  (paid, stated) = tasks.isolated(limits, () => runs.keeping(() => refund_backlog(shape))) catch e {
    Console.print("{shape}: {e}")
    return false
  }

  Console.print("{shape}: paid {paid} cents")
  paid == 200 * segment_count and stated == paid
}

fn main() -> u8 {
  counts = [1, 50, 2_500, segment_count]
  for trips in counts {
    for appeals_per_trip in counts {
      segments_per_appeal = segment_count / (trips * appeals_per_trip)
      if segments_per_appeal == 0 { continue }
      for has_findings in [false, true] {
        shape = Shape { trips, appeals_per_trip, segments_per_appeal, has_findings }
        if not is_refunded_in_time(shape) { return 1 }
      }
    }
  }

  0
}
