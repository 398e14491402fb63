// The refunds that one trip has been granted.

import ./appeal { Appeal, AppealId, Cents, Segment, SegmentId, TripId, refund_cents }

pub data Refund { appeal: AppealId, trip: TripId, segments: Set<SegmentId>, cents: Cents }

// What the appeal's segments that this refund covers are worth.
pub spec fn Refund.worth(self, appeal: Appeal) -> Int {
  covered = appeal.segments.filter(segment => @segments.has(segment.id))
  covered.sum(segment => segment.worth(appeal.claimed))
}

// The refund is this appeal's. It covers only segments that the appeal names, and it's no more than
// they're worth, or than the appeal says that the trip was charged.
pub spec fn Refund.fits(self, appeal: Appeal) -> Bool {
  @appeal == appeal.id
    and @trip == appeal.trip
    and 0 < @cents <= min(@worth(appeal), appeal.trip_charge)
    and every id in @segments { appeal.segments.any(segment => segment.id == id) }
}

pub type Account {
  pub readonly refunds: List<Refund> = [],
  pub readonly charge: Cents = 0,  // According to one of the appeals that were refunded.
  pub readonly total: Cents = 0,
  refunded: Set<SegmentId> = Set(),
}
  claim @total == @refunds.sum(refund => refund.cents) and @total <= @charge
  claim every id: SegmentId {
    @refunded.has(id) == any refund in @refunds { refund.segments.has(id) }
  }
  // No two refunds share a segment.
  claim every j in 0..@refunds.size {
    every i in 0..j {
      every id in @refunds[j].segments { not @refunds[i].segments.has(id) }
    }
  }

pub fn Account.new() -> Account {
  claim result.refunds.is_empty()

  Account {}
}

pub fn Account.has_refunded(self, id: SegmentId) -> Bool {
  claim result == any refund in @refunds { refund.segments.has(id) }

  @refunded.has(id)
}

// The refund that upholding the appeal would bring: what its segments are worth, apart from those
// that have been refunded, up to what's left of the trip's charge.
pub spec fn Account.due_for(self, appeal: Appeal) -> Int {
  open = appeal.segments.filter(segment => not @has_refunded(segment.id))
  left = appeal.trip_charge - @refunds.sum(refund => refund.cents)
  max(0, min(open.sum(segment => segment.worth(appeal.claimed)), left))
}

// Whether these are exactly the appeal's segments that haven't been refunded.
pub spec fn Account.are_open_segments(self, ids: Set<SegmentId>, appeal: Appeal) -> Bool {
  every id: SegmentId {
    ids.has(id) == (appeal.segments.any(segment => segment.id == id) and not @has_refunded(id))
  }
}

// The driver wasn't short-changed. Each of the appeal's segments has been refunded, and its refund
// is only less than it's worth if the trip's charge has been used up.
pub spec fn Account.has_settled(self, appeal: Appeal, refund: Refund) -> Bool {
  every segment in appeal.segments { @has_refunded(segment.id) }
    and (refund.cents == refund.worth(appeal) or @total >= appeal.trip_charge)
}

// Checks a refund that was saved against its appeal, once all of the trip's have been put back.
pub fn Account.bears_out(self, appeal: Appeal, refund: Refund) -> Bool {
  proved require appeal.is_well_formed()
  proved require refund.cents <= @total
  claim result == (refund.fits(appeal) and @has_settled(appeal, refund))

  named = Set.of(appeal.segments.map(segment => segment.id))
  covered = appeal.segments.filter(segment => refund.segments.has(segment.id))
  in_full = refund_cents(covered, appeal.claimed, limit: appeal.trip_charge)
  refund.appeal == appeal.id
    and refund.trip == appeal.trip
    and named.has_all(refund.segments)
    and appeal.segments.all(segment => @has_refunded(segment.id))
    and 0 < refund.cents <= in_full
    and (refund.cents == in_full or @total >= appeal.trip_charge)
}

// Records the refund for an upheld appeal. If that comes to nothing, no segment is used up.
pub fn Account.grant(edit self, appeal: Appeal) -> Refund? {
  proved require appeal.is_well_formed()
  claim (result is none) == ((old self).due_for(appeal) == 0)
  claim if result is none { identical(self, old self) }
  claim if result is some(refund) {
    refund.cents == (old self).due_for(appeal)
      and (old self).are_open_segments(refund.segments, appeal)
      and refund.appeal == appeal.id
      and refund.trip == appeal.trip
      and identical(@refunds, old @refunds + [refund])
      and @charge == appeal.trip_charge
  }

  claim if result is some(refund) { refund.fits(appeal) and @has_settled(appeal, refund) }

  if @total >= appeal.trip_charge { return none }

  open = appeal.segments.filter(segment => not @has_refunded(segment.id))
  cents = refund_cents(open, appeal.claimed, limit: appeal.trip_charge - @total)
  if cents == 0 { return none }

  segments = Set.of(open.map(segment => segment.id))
  refund = Refund { appeal: appeal.id, trip: appeal.trip, segments, cents }
  @charge = appeal.trip_charge
  @total += cents
  @refunded.add_all(refund.segments)
  @refunds.push(refund)
  refund
}

// Puts back a refund that was saved, or returns false if it would break a rule.
pub fn Account.restore(edit self, take refund: Refund, trip_charge: Cents) -> Bool {
  claim result
    == (old @total + refund.cents <= max(old @charge, trip_charge)
      and every id in refund.segments { not (old self).has_refunded(id) })
  claim if result {
    identical(@refunds, old @refunds + [refund]) and @charge == max(old @charge, trip_charge)
  } else {
    identical(self, old self)
  }

  charge = max(@charge, trip_charge)
  if refund.cents > charge - @total or refund.segments.any(id => @has_refunded(id)) { return false }

  @charge = charge
  @total += refund.cents
  @refunded.add_all(refund.segments)
  @refunds.push(refund)
  true
}
