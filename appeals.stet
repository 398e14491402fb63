// Holds toll class appeals for a review window, decides each once, and refunds the overcharge.

pub module

must be proved
must only panic explicitly

import ./core/account
import ./core/appeal
import ./core/book
import ./core/pricing

pub type Appeal = appeal.Appeal
pub type AppealId = appeal.AppealId
pub type Case = book.Case
pub type Cents = appeal.Cents
pub type Class = appeal.Class
pub type Kilometres = pricing.Kilometres
pub type Rate = pricing.Rate
pub type ReasonClosed = book.ReasonClosed
pub type Refund = account.Refund
pub type Refusal = appeal.Refusal
pub type Segment = appeal.Segment
pub type SegmentId = appeal.SegmentId
pub type Status = book.Status
pub type TripId = appeal.TripId
pub type Verdict = book.Verdict
