// Appeals for the other tests to use.

import ./appeal { Appeal, AppealId, Cents, Class, Segment, SegmentId, TripId }
import ./pricing { Kilometres, Rate }

// A segment that was charged at the truck's rate.
pub fn segment(id: SegmentId, distance: Kilometres, truck: Rate = 30, car: Rate = 10) -> Segment {
  rates = Map.of_pairs([(Class("truck"), truck), (Class("car"), car)])
  Segment { id, distance, charged_as: "truck", rates }
}

pub fn car_appeal(
  id: AppealId,
  take segments: List<Segment>,
  trip: TripId = "trip",
  trip_charge: Cents = 10_000,
) -> Appeal {
  Appeal { id, trip, trip_charge, segments, claimed: "car" }
}
