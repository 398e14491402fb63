// What a decision made of each of an appeal's segments, and what that is worth.

import ./appeal { Appeal, AppealId, Cents, Class, Segment, SegmentId }

// The one class that the images show, for each segment that was checked.
pub type Findings = Map<SegmentId, Class>

// What the roadside images showed. `inconclusive` is for when they couldn't be checked.
pub type Verdict = upheld | rejected | inconclusive | findings(Findings)

pub type ReasonClosed = rejected | inconclusive | nothing_to_refund | invalid_findings

// A decision may be reading its verdict from text, and a variant that holds values has no
// `from_name` of its own.
pub table Verdict.from_name(name: Str) -> Verdict? uses nothing {
  "upheld"       => :upheld
  "rejected"     => :rejected
  "inconclusive" => :inconclusive
  else           => none
}

// Findings may name only the appeal's segments, and each at a class that it can be priced at.
pub spec fn Verdict.fits(self, appeal: Appeal) -> Bool {
  :findings(found) = self else return true
  every id, _ in found { appeal.segments.any(segment => segment.id == id) }
    and every segment in appeal.segments {
      if found.get(segment.id) is some(class) { segment.is_priced(class) }
    }
}

internal fn Verdict.check_fits(self, appeal: Appeal) -> Bool {
  claim result == @fits(appeal)

  :findings(found) = self else return true
  named = Set.of(appeal.segments.map(segment => segment.id))
  found.all((id, _) => named.has(id)) and appeal.segments.all(segment => {
    class = found.get(segment.id) else return true
    segment.overcharge(class) is not none
  })
}

// The class that the segment should have been charged as, or none if it doesn't count as misread.
internal fn Verdict.misread_as(self, appeal: Appeal, segment: Segment) -> read Class? {
  claim every class: Class {
    (result == class)
      == ((self is :upheld and class == appeal.claimed)
        or (self is :findings(found)
          and found.get(segment.id) == class
          and class != segment.charged_as))
  }

  match self {
    :upheld => appeal.claimed
    :rejected | :inconclusive => none
    :findings(found) => {
      class = try found.get(segment.id)
      if class == segment.charged_as { none } else { class }
    }
  }
}

internal fn Verdict.has_checked(self, segment: Segment) -> Bool {
  claim result
    != (self is :inconclusive or (self is :findings(found) and not found.has(segment.id)))

  match self {
    :upheld | :rejected => true
    :inconclusive => false
    :findings(found) => found.has(segment.id)
  }
}

// Why the appeal is closed, if the verdict brings it no refund.
internal fn Verdict.reason_to_close(self, appeal: Appeal) -> ReasonClosed {
  spec is_none_misread = every segment in appeal.segments { @misread_as(appeal, segment) is none }
  spec is_each_checked = every segment in appeal.segments { @has_checked(segment) }

  claim (result is :rejected) == (is_none_misread and is_each_checked)
  claim (result is :inconclusive) == (is_none_misread and not is_each_checked)
  claim (result is :nothing_to_refund) != is_none_misread

  if appeal.segments.any(segment => @misread_as(appeal, segment) is not none) {
    :nothing_to_refund
  } else if appeal.segments.all(segment => @has_checked(segment)) {
    :rejected
  } else {
    :inconclusive
  }
}

// How an appeal was decided. Together with the appeal, it says what each segment came to.
pub data Review {
  verdict: Verdict,  // Inconclusive, if the findings were invalid.
  // The appeal's segments that had been refunded by then, and the appeal that refunded each.
  already_refunded: Map<SegmentId, AppealId> = Map(),
}

// Whether the segment belongs in the appeal's refund.
pub spec fn Review.covers(self, appeal: Appeal, id: SegmentId) -> Bool {
  not @already_refunded.has(id) and any segment in appeal.segments {
    segment.id == id and @verdict.misread_as(appeal, segment) is not none
  }
}

internal fn Review.covered(self, appeal: Appeal) -> Set<SegmentId> {
  claim every id: SegmentId { result.has(id) == @covers(appeal, id) }

  var ids = Set<SegmentId>()
  for at, segment in appeal.segments {
    invariant every id: SegmentId {
      ids.has(id)
        == (not @already_refunded.has(id) and any done in appeal.segments[..at] {
          done.id == id and @verdict.misread_as(appeal, done) is not none
        })
    }

    if @already_refunded.has(segment.id) { continue }
    if @verdict.misread_as(appeal, segment) is not none { _ = ids.add(segment.id) }
  }

  ids
}

pub spec fn Review.worth_of(self, appeal: Appeal, segment: Segment) -> Int {
  class = @verdict.misread_as(appeal, segment) else return 0
  if @already_refunded.has(segment.id) { 0 } else { segment.worth(class) }
}

// What the misread segments are worth, apart from those that were already refunded.
pub spec fn Review.worth(self, appeal: Appeal) -> Int {
  appeal.segments.sum(segment => @worth_of(appeal, segment))
}

// Adds up the covered segments' overcharges, each rounded separately.
internal fn Review.total(self, appeal: Appeal) -> i128 {
  proved require appeal.is_well_formed() and @verdict.fits(appeal)
  claim result == @worth(appeal)

  var total: i128 = 0
  for segment in appeal.segments {
    if @already_refunded.has(segment.id) { continue }
    class = @verdict.misread_as(appeal, segment) else continue
    total += segment.overcharge(class) else panic("each misread segment has a price")
  }

  total
}

// Keeps the total from 0 to `limit`.
internal fn Review.refund_cents(self, appeal: Appeal, limit: Cents) -> Cents {
  proved require appeal.is_well_formed() and @verdict.fits(appeal)
  claim result == max(0, min(@worth(appeal), limit))

  Int(max(0, min(@total(appeal), i128(limit))))
}
