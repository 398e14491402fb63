// What a driver asks for, and what each segment is worth at another class.

import ./pricing { Kilometres, Rate }

pub type AppealId = distinct Text
pub type TripId = distinct Text

// Names one charge within a trip. A trip that covers the same road twice needs two ids for it.
pub type SegmentId = distinct Text

// One of the operator's own vehicle classes, such as "car" or "3-axle".
pub type Class = distinct Text

pub type Cents = Int where it >= 0

// A stretch of road as it was charged, with the rates that applied there at the time.
pub data Segment { id: SegmentId, distance: Kilometres, charged_as: Class, rates: Map<Class, Rate> }

pub data Appeal {
  id: AppealId,
  trip: TripId,
  trip_charge: Cents,  // For the whole trip, before any refund.
  segments: List<Segment>,
  claimed: Class,
}

// Why an appeal can't be filed.
pub type Refusal =
  | already_filed
  | no_segments
  | repeated_segment(SegmentId)
  | no_rate(SegmentId, Class)
  | too_large(SegmentId)

Refusal is Shown {
  fn text(self) -> Text {
    match self {
      :already_filed => "an appeal with this id has already been filed"
      :no_segments => "the appeal names no segments"
      :repeated_segment(id) => "the appeal names segment {id} twice"
      :no_rate(id, class) => "segment {id} has no rate for class {class}"
      :too_large(id) => "the difference on segment {id} is too many cents to count"
    }
  }
}

// What the segment adds to a refund if it should have been charged as `class`, whether that was
// claimed or found. A class that lacks a rate is refused, so its 0 is never paid.
pub spec fn Segment.worth(self, class: Class) -> Int {
  charged_rate = @rates.get(@charged_as) else return 0
  due_rate = @rates.get(class) else return 0
  pricing.rounded_difference(charged_rate, due_rate, @distance)
}

pub spec fn Segment.is_priced(self, class: Class) -> Bool {
  @rates.has(@charged_as)
    and @rates.has(class)
    and Int.min_value() <= @worth(class) <= Int.max_value()
}

pub spec fn Appeal.is_well_formed(self) -> Bool {
  @segments.size > 0
    and every segment in @segments { segment.is_priced(@claimed) }
    and every j in 0..@segments.size {
      every i in 0..j { @segments[i].id != @segments[j].id }
    }
}

// Works out `worth`, or returns none unless the segment `is_priced`.
internal fn Segment.overcharge(self, class: Class) -> Int? {
  claim (result is not none) == @is_priced(class)
  claim if result is some(cents) { cents == @worth(class) }

  pricing.overcharge(try @rates.get(@charged_as), try @rates.get(class), @distance)
}

// Returns the first thing that is wrong with the appeal, taken by itself.
pub fn Appeal.refusal(self) -> Refusal? {
  claim (result is none) == @is_well_formed()

  if @segments.is_empty() { return :no_segments }

  var seen = Set<SegmentId>()
  for segment in @segments {
    if not seen.add(segment.id) { return :repeated_segment(segment.id) }
    if not segment.rates.has(segment.charged_as) { return :no_rate(segment.id, segment.charged_as) }
    if not segment.rates.has(@claimed) { return :no_rate(segment.id, @claimed) }
    if segment.overcharge(@claimed) is none { return :too_large(segment.id) }
  }

  none
}
