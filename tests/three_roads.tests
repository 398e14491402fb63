// An appeal for a bridge, a plain and a tunnel, which are worth 253, 605 and 300 cents if it's
// upheld.

import appeals { Appeal, AppealId, Cents, Class, Kilometres, Rate, Segment, SegmentId, Verdict }

pub fn road(id: SegmentId, distance: Kilometres, rates: [(Class, Rate)]) -> Segment {
  Segment { id, distance, charged_as: "truck", rates: Map.of_pairs(copy rates) }
}

pub fn appeal(id: AppealId, trip_charge: Cents = 1_733) -> Appeal {
  segments = [
    road("bridge", 2.5, [
      ("motorcycle", 30),
      ("car", 49),
      ("van", 85),
      ("truck", 150),
      ("coach", 200),
    ]),
    road("plain", 30.25, [
      ("motorcycle", 6.5),
      ("car", 10),
      ("van", 16),
      ("truck", 30),
      ("coach", 40),
    ]),
    road("tunnel", 1.5, [("car", 100), ("van", 175), ("truck", 300), ("coach", 401)]),
  ]

  Appeal { id, trip: "trip", trip_charge, segments, claimed: "car" }
}

pub fn finds(findings: [(SegmentId, Class)]) -> Verdict { :findings(Map.of_pairs(copy findings)) }

pub fn finds_all(class: Class) -> Verdict {
  finds([("bridge", class), ("plain", class), ("tunnel", class)])
}
