// What the back office tells a driver about a decided appeal.

import ./appeal { Appeal, AppealId, Cents, Class, Segment, SegmentId }
import ./review { Review }

// What came of one segment. A misread one's cents may be zero or negative.
pub type Ruling =
  | already_refunded(by: AppealId)
  | not_checked
  | charged_correctly
  | misread(found: Class, cents: Int)

pub data Line { segment: SegmentId, ruling: Ruling }

pub data Statement {
  appeal: AppealId,
  lines: List<Line>,  // One for each segment, in the appeal's order.
  // The refund less the sum of the lines. It's negative if the trip's charge cut that sum, and
  // positive if the sum was below zero. Each line fits in an Int, but their sum needn't.
  adjustment: i128,
  refund: Cents,
}

pub spec fn Line.cents(self) -> Int {
  if @ruling is :misread(_, cents) { cents } else { 0 }
}

pub spec fn Statement.sum(self) -> Int { @lines.sum(line => line.cents()) }

// The line says what the review made of the segment.
pub spec fn Line.reports(self, segment: Segment, appeal: Appeal, review: Review) -> Bool {
  refunded_by = review.already_refunded.get(segment.id)
  misread_as = review.verdict.misread_as(appeal, segment)
  is_checked = review.verdict.has_checked(segment)
  @segment == segment.id and match @ruling {
    :already_refunded(by) => refunded_by == by
    :not_checked => refunded_by is none and not is_checked
    :charged_correctly => refunded_by is none and is_checked and misread_as is none
    :misread(found, cents) =>
      refunded_by is none and misread_as == found and cents == segment.worth(found)
  }
}

pub spec fn Statement.reports(self, appeal: Appeal, review: Review, refund: Cents) -> Bool {
  @appeal == appeal.id
    and @lines.size == appeal.segments.size
    and every at, segment in appeal.segments { @lines[at].reports(segment, appeal, review) }
    and @refund == refund
    and @adjustment == refund - review.worth(appeal)
}

pub fn write(appeal: Appeal, review: Review, refund: Cents) -> Statement {
  proved require appeal.is_well_formed() and review.verdict.fits(appeal)
  claim result.reports(appeal, review, refund) and result.sum() == review.worth(appeal)

  lines = appeal.segments.map(segment => {
    Line { segment: segment.id, ruling: ruling_on(segment, appeal, review) }
  })

  Statement { appeal: appeal.id, lines, adjustment: refund - review.total(appeal), refund }
}

fn ruling_on(segment: Segment, appeal: Appeal, review: Review) -> Ruling {
  if review.already_refunded.get(segment.id) is some(by) { return :already_refunded(by) }
  if not review.verdict.has_checked(segment) { return :not_checked }
  found = review.verdict.misread_as(appeal, segment) else return :charged_correctly
  :misread(found, segment.overcharge(found) else panic("each misread segment has a price"))
}

Ruling is Shown {
  fn text(self) -> Text {
    match self {
      :already_refunded(by) => "already refunded by appeal {by}"
      :not_checked => "not checked"
      :charged_correctly => "charged correctly"
      :misread(found, cents) => "misread, found to be {found}, {cents} cents"
    }
  }
}

Statement is Shown {
  fn text(self) -> Text {
    var text: Text = "Statement for appeal {@appeal}\n"
    for line in @lines { text.add("  {line.segment}: {line.ruling}\n") }
    text.add("Adjustment: {@adjustment} cents\nRefund: {@refund} cents")
    text
  }
}
