// The refunds that one trip has been granted.

import ./appeal { Appeal, AppealId, Cents, SegmentId, TripId }
import ./review { Review }

pub data Refund { appeal: AppealId, trip: TripId, segments: Set<SegmentId>, cents: Cents }

// The refund is this appeal's. It's for exactly the segments that its review covers, and it's no
// more than they're worth, or than the appeal says that the trip was charged.
pub spec fn Refund.fits(self, appeal: Appeal, review: Review) -> Bool {
  @appeal == appeal.id
    and @trip == appeal.trip
    and 0 < @cents <= min(review.worth(appeal), appeal.trip_charge)
    and every id: SegmentId { @segments.has(id) == review.covers(appeal, id) }
}

// Tests `fits` for a refund that was saved.
internal fn Refund.check_fits(self, appeal: Appeal, review: Review) -> Bool {
  proved require appeal.is_well_formed() and review.verdict.fits(appeal)
  claim result == @fits(appeal, review)

  @appeal == appeal.id
    and @trip == appeal.trip
    and 0 < @cents <= review.refund_cents(appeal, limit: appeal.trip_charge)
    and @segments == review.covered(appeal)
}

pub type Account {
  pub readonly refunds: List<Refund> = [],
  pub readonly charge: Cents = 0,  // According to one of the appeals that were refunded.
  pub readonly total: Cents = 0,
  pub readonly refunded_by: Map<SegmentId, AppealId> = Map(),
}
  claim @total == @refunds.sum(refund => refund.cents) and @total <= @charge
  claim every refund in @refunds {
    every id in refund.segments { @refunded_by.get(id) == refund.appeal }
  }
  claim every id, by in @refunded_by {
    any refund in @refunds { refund.appeal == by and refund.segments.has(id) }
  }
  // No two refunds share a segment.
  claim every j in 0..@refunds.size {
    every i in 0..j {
      every id in @refunds[j].segments { not @refunds[i].segments.has(id) }
    }
  }

pub fn Account.new() -> Account {
  claim result.refunds.is_empty()

  Account {}
}

pub fn Account.has_refunded(self, id: SegmentId) -> Bool {
  claim result == any refund in @refunds { refund.segments.has(id) }

  @refunded_by.has(id)
}

// Whether `refunded` has exactly the appeal's segments that have been refunded, and by whom.
pub spec fn Account.has_refunded_just(
  self,
  refunded: Map<SegmentId, AppealId>,
  appeal: Appeal,
) -> Bool {
  every id: SegmentId {
    refunded.get(id)
      == if appeal.segments.any(segment => segment.id == id) { @refunded_by.get(id) } else { none }
  }
}

pub fn Account.already_refunded(self, appeal: Appeal) -> Map<SegmentId, AppealId> {
  claim @has_refunded_just(result, appeal)

  var refunded = Map<SegmentId, AppealId>()
  for segment in appeal.segments {
    if @refunded_by.get(segment.id) is some(by) { refunded[segment.id] = by }
  }

  refunded
}

// The refund that the review would bring: what it's worth, up to what's left of the trip's charge.
pub spec fn Account.due_for(self, appeal: Appeal, review: Review) -> Int {
  left = appeal.trip_charge - @refunds.sum(refund => refund.cents)
  max(0, min(review.worth(appeal), left))
}

// The driver wasn't short-changed by getting `cents`. Each segment that the review left out as
// refunded really was, and it's only less than the rest are worth if the charge has been used up.
pub spec fn Account.has_settled(self, appeal: Appeal, review: Review, cents: Cents) -> Bool {
  every id, by in review.already_refunded { @refunded_by.get(id) == by }
    and (cents >= review.worth(appeal) or @total >= appeal.trip_charge)
}

// Tests `has_settled` for a saved review, once all of the trip's refunds have been put back.
pub fn Account.check_has_settled(self, appeal: Appeal, review: Review, cents: Cents) -> Bool {
  proved require appeal.is_well_formed() and review.verdict.fits(appeal)
  claim result == @has_settled(appeal, review, cents)

  review.already_refunded.all((id, by) => @refunded_by.get(id) == by)
    and (cents >= review.total(appeal) or @total >= appeal.trip_charge)
}

// Nothing that had been refunded has been taken back.
pub spec fn Account.continues(self, earlier: Account) -> Bool {
  @total >= earlier.total and every id, by in earlier.refunded_by { @refunded_by.get(id) == by }
}

// Records the refund that a review brings. If that comes to nothing, no segment is used up.
pub fn Account.grant(edit self, appeal: Appeal, review: Review) -> Refund? {
  proved require appeal.is_well_formed() and review.verdict.fits(appeal)
  proved require @has_refunded_just(review.already_refunded, appeal)
  claim (result is none) == ((old self).due_for(appeal, review) == 0)
  claim if result is none { identical(self, old self) }
  claim if result is some(refund) {
    refund.cents == (old self).due_for(appeal, review)
      and refund.fits(appeal, review)
      and identical(@refunds, old @refunds + [refund])
      and @charge == appeal.trip_charge
  }

  claim @continues(old self) and @has_settled(appeal, review, result?.cents else 0)

  if @total >= appeal.trip_charge { return none }

  cents = review.refund_cents(appeal, limit: appeal.trip_charge - @total)
  if cents == 0 { return none }

  refund = Refund { appeal: appeal.id, trip: appeal.trip, segments: review.covered(appeal), cents }
  @add(refund, appeal.trip_charge)
  refund
}

// Puts back a refund that was saved, or returns false if it would break a rule.
pub fn Account.restore(edit self, take refund: Refund, trip_charge: Cents) -> Bool {
  claim result
    == (old @total + refund.cents <= max(old @charge, trip_charge)
      and every id in refund.segments { not (old self).has_refunded(id) })
  claim if result {
    identical(@refunds, old @refunds + [refund]) and @charge == max(old @charge, trip_charge)
  } else {
    identical(self, old self)
  }

  charge = max(@charge, trip_charge)
  if refund.cents > charge - @total or refund.segments.any(id => @has_refunded(id)) { return false }

  @add(refund, charge)
  true
}

fn Account.add(edit self, take refund: Refund, charge: Cents) {
  proved require @total + refund.cents <= charge
  proved require every id in refund.segments { not @has_refunded(id) }
  claim identical(@refunds, old @refunds + [refund]) and @charge == charge
  claim @continues(old self)

  @charge = charge
  @total += refund.cents
  for id in refund.segments { @refunded_by[id] = refund.appeal }
  @refunds.push(refund)
}
