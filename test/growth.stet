// Checks that a backlog's time goes by its size, however it's split into trips and appeals.

import appeals { Appeal, AppealId, Class, Desk, Rate, Segment, SegmentId, TripId }
import runs
import tasks

data Shape { trips: Size, appeals_per_trip: Size, segments_per_appeal: Size }

const segment_count = 125_000

// Work that grows with the backlog takes a second or two, and with its square, minutes.
const cpu_limit = 30s

// Each segment is worth 200 cents, and no other appeal names it.
fn appeal(trip: Int, number: Int, shape: Shape) -> Appeal {
  rates = Map.of_pairs([(Class("truck"), Rate(30)), (Class("car"), Rate(10))])
  segments = List.filled_by(shape.segments_per_appeal, at => {
    Segment { id: SegmentId("{number}/{at}"), distance: 10, charged_as: "truck", rates }
  })

  id = AppealId("{trip}/{number}")
  Appeal { id, trip: TripId("{trip}"), trip_charge: 300 * segment_count, segments, claimed: "car" }
}

// Returns the cents that were paid.
fn refund_backlog(shape: Shape) -> Int {
  var desk = Desk.new(0s)
  for trip in 0..shape.trips {
    for number in 0..shape.appeals_per_trip {
      _ = desk.file(appeal(trip, number, shape), _ => :upheld)
    }
  }

  desk = Desk.resume(desk.save(), 0s, _ => :upheld)
  while desk.wait_until_due() { _ = desk.decide_next() }
  desk = Desk.resume(desk.save(), 0s, _ => :upheld)

  var paid = 0
  _ = desk.post_refunds(refund => {
    paid += refund.cents
    :posted
  })

  paid
}

fn is_refunded_in_time(shape: Shape) -> Bool {
  limits = tasks.Limits { cpu: :total(cpu_limit) }
  paid = tasks.isolated(limits, () => runs.keeping(() => refund_backlog(shape))) catch e {
    Console.print("{shape}: {e}")
    return false
  }

  Console.print("{shape}: paid {paid} cents")
  paid == 200 * segment_count
}

fn main() -> u8 {
  counts = [1, 50, 2_500, segment_count]
  for trips in counts {
    for appeals_per_trip in counts {
      segments_per_appeal = segment_count / (trips * appeals_per_trip)
      if segments_per_appeal == 0 { continue }
      if not is_refunded_in_time(Shape { trips, appeals_per_trip, segments_per_appeal }) {
        return 1
      }
    }
  }

  0
}
