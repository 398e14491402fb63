// What has to be remembered of an appeal for good, so that no id or segment is ever used twice.
// Every case has a stub too, so a trip's total and its charge are only described here.

import ./account { Refund }
import ./appeal { AppealId, Cents, SegmentId, TripId }

pub data Stub { id: AppealId, grant: Grant? }

// A refund, and the charge that its appeal named. The id is left to the stub, to keep saves small.
pub data Grant { trip: TripId, trip_charge: Cents, segments: Set<SegmentId>, cents: Cents }

pub fn Stub.refund(take self) -> Refund? {
  Grant { trip, segments, cents, .. } = try take @grant
  Refund { appeal: @id, trip, segments, cents }
}

pub spec fn Stub.refunds_segment(self, trip: TripId, id: SegmentId) -> Bool {
  @grant is some(grant) and grant.trip == trip and grant.segments.has(id)
}

pub spec fn Stub.cents_on(self, trip: TripId) -> Int {
  if @grant is some(grant) and grant.trip == trip { grant.cents } else { 0 }
}

// All that these appeals are owed or have been paid for the trip.
pub spec fn refunded_on(stubs: [Stub], trip: TripId) -> Int {
  stubs.sum(stub => stub.cents_on(trip))
}

// Whether one of the trip's refunded appeals named this as the trip's charge.
pub spec fn names_charge(stubs: [Stub], trip: TripId, charge: Int) -> Bool {
  any stub in stubs {
    stub.grant is some(grant) and grant.trip == trip and grant.trip_charge == charge
  }
}
