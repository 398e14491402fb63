// Appeals and verdicts for the tests. This is a plain module, so that test/'s programs can use it.

import appeals {
  Appeal, AppealId, Cents, Class, Kilometres, Rate, Segment, SegmentId, TripId, Verdict,
}

// A segment that was charged at the truck's rate.
pub fn road(id: SegmentId, distance: Kilometres, rates: [(Class, Rate)]) -> Segment {
  Segment { id, distance, charged_as: "truck", rates: Map.of_pairs(copy rates) }
}

// A road with only two classes. At the default rates, a car is owed 20 cents for each kilometre.
pub fn segment(id: SegmentId, distance: Kilometres, truck: Rate = 30, car: Rate = 10) -> Segment {
  road(id, distance, [("truck", truck), ("car", car)])
}

pub fn car_appeal(
  id: AppealId,
  take segments: List<Segment>,
  trip: TripId = "trip",
  trip_charge: Cents = 10_000,
) -> Appeal {
  Appeal { id, trip, trip_charge, segments, claimed: "car" }
}

// It's worth 253 cents, and the trip's charge would cover that several times.
pub fn bridge_appeal(id: AppealId) -> Appeal {
  car_appeal(id, [segment("bridge", 2.5, truck: 150, car: 49)], trip_charge: 1_283)
}

// A bridge, a plain and a tunnel, which are worth 253, 605 and 300 cents if it's upheld.
pub fn three_roads(id: AppealId, trip_charge: Cents = 1_733) -> Appeal {
  segments = [
    road("bridge", 2.5, [
      ("motorcycle", 30),
      ("car", 49),
      ("van", 85),
      ("truck", 150),
      ("coach", 200),
    ]),
    road("plain", 30.25, [
      ("motorcycle", 6.5),
      ("car", 10),
      ("van", 16),
      ("truck", 30),
      ("coach", 40),
    ]),
    road("tunnel", 1.5, [("car", 100), ("van", 175), ("truck", 300), ("coach", 401)]),
  ]

  car_appeal(id, segments, trip_charge: trip_charge)
}

// The appeals above share one trip. This moves one to a trip that is named after it.
pub fn own_trip(take appeal: Appeal) -> Appeal {
  Appeal { ..appeal, trip: TripId(Text(appeal.id)) }
}

pub fn finds(findings: [(SegmentId, Class)]) -> Verdict { :findings(Map.of_pairs(copy findings)) }

// Finds that class on each of the three roads.
pub fn finds_all(class: Class) -> Verdict {
  finds([("bridge", class), ("plain", class), ("tunnel", class)])
}

// A decision that finds a car on every segment.
pub fn find_cars(filed: Appeal) -> Verdict {
  :findings(Map.of(filed.segments, segment => (segment.id, Class("car"))))
}
