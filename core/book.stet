// Every appeal that has been filed, and what has come of it. It's plain data, and uses no ports.

part clearing, rebuilding

import ./account { Account, Refund }
import ./appeal { Appeal, AppealId, Cents, Refusal, Segment, SegmentId, TripId }
import ./review { Findings, ReasonClosed, Review, Verdict }
import ./stubs { Grant, Stub, names_charge, refunded_on }

pub type Status = waiting | closed(ReasonClosed) | owed(Refund) | paid(Refund)

pub fn Status.refund(self) -> Refund? {
  claim every refund: Refund {
    (result == refund) == (self == :owed(refund) or self == :paid(refund))
  }

  match self {
    :waiting | :closed(_) => none
    :owed(refund) | :paid(refund) => refund
  }
}

pub data Case {
  appeal: Appeal,
  review_ends: Moment,
  status: Status,
  review: Review? = none,  // None while it waits, or if it was closed before reviews were kept.
}

// What the appeal is owed or has been paid.
pub fn Case.cents(self) -> Cents {
  claim result == (@status.refund()?.cents else 0)

  if @status is :owed(refund) | :paid(refund) { refund.cents } else { 0 }
}

// The book's claims count a case's refund through this, so it has claims of its own.
internal fn Case.stub(self) -> Stub {
  claim result.id == @appeal.id and (result.grant is none) == (@status.refund() is none)
  claim if result.grant is some(kept) and @status.refund() is some(refund) {
    kept.trip == @appeal.trip
      and kept.trip_charge == @appeal.trip_charge
      and identical(kept.segments, refund.segments)
      and kept.cents == refund.cents
  }

  grant = @status.refund().map(refund => Grant {
    trip: @appeal.trip,
    trip_charge: @appeal.trip_charge,
    segments: refund.segments,
    cents: refund.cents,
  })

  Stub { id: @appeal.id, grant }
}

// The status is one that the review could have brought.
pub spec fn Case.follows_review(self) -> Bool {
  opaque
  review = @review else return @status is :waiting | :closed(_)
  review.verdict.fits(@appeal) and match @status {
    :waiting => false
    :closed(:invalid_findings) => review.verdict is :inconclusive
    :closed(reason) => reason == review.verdict.reason_to_close(@appeal)
    :owed(refund) | :paid(refund) => refund.fits(@appeal, review)
  }
}

spec fn account_of(accounts: Map<TripId, Account>, trip: TripId) -> Account {
  accounts.get(trip) else Account.new()
}

spec fn Case.is_settled_by(self, accounts: Map<TripId, Account>) -> Bool {
  opaque
  review = @review else return true
  account_of(accounts, @appeal.trip).has_settled(@appeal, review, @cents())
}

proof fn stays_settled(case: Case, earlier: Map<TripId, Account>, now: Map<TripId, Account>) {
  require account_of(now, case.appeal.trip).continues(account_of(earlier, case.appeal.trip))
  claim if case.is_settled_by(earlier) { case.is_settled_by(now) }
}

spec fn stubs_of(cases: [Case]) -> [Stub] { cases.map(case => case.stub()) }

// The rules about ids and money are the same for an appeal whether or not it has been cleared.
spec fn all_stubs(cases: [Case], cleared: [Stub]) -> [Stub] { stubs_of(cases) + cleared }

pub type Book {
  pub readonly cases: Map<AppealId, Case> = Map(),  // In the order of filing.
  pub readonly cleared: Map<AppealId, Stub> = Map(),
  pub readonly accounts: Map<TripId, Account> = Map(),
}
  claim every id, stub in @cleared { stub.id == id and not @cases.has(id) }
  claim every id, case in @cases { case.appeal.id == id and case.appeal.is_well_formed() }
  // Each outcome is the right one for its review.
  claim every _, case in @cases { case.follows_review() and case.is_settled_by(@accounts) }
  // Each refund is in its trip's account, whose rules therefore cover it.
  claim every _, case in @cases {
    if case.status.refund() is some(refund) {
      refund.appeal == case.appeal.id
        and refund.trip == case.appeal.trip
        and @accounts.get(refund.trip) is some(account)
        and account.refunds.has(refund)
    }
  }
  claim every _, stub in @cleared {
    if stub.refund() is some(refund) {
      @accounts.get(refund.trip) is some(account) and account.refunds.has(refund)
    }
  }
  // An account holds nothing else, so only a real refund can lower a later one.
  claim every trip, account in @accounts {
    every refund in account.refunds {
      refund.trip == trip
        and (@cases.get(refund.appeal) is some(case) and case.status.refund() == refund
          or @cleared.get(refund.appeal) is some(stub) and stub.refund() == refund)
    }
  }
  // An account's total is what its trip's appeals hold, and its charge is what one of them named.
  claim every trip: TripId { (@accounts.get(trip)?.total else 0) == @refunded_on(trip) }
  claim every trip, account in @accounts {
    account.charge == 0 or names_charge(@stubs(), trip, account.charge)
  }
  claim every method except [clear] { @continues(old self) }

pub fn Book.new() -> Book { Book {} }

// No appeal has been lost, cleared, moved or altered, and the only change to an outcome is that a
// refund is paid.
pub spec fn Book.continues(self, earlier: Book) -> Bool {
  identical(@cleared, earlier.cleared)
    and earlier.cases.keys().is_prefix_of(@cases.keys())
    and every id, was in earlier.cases {
      @cases.get(id) is some(case)
        and identical(case.appeal, was.appeal)
        and case.review_ends == was.review_ends
        and (was.status is :waiting or identical(case.review, was.review))
        and (was.status is :waiting
          or identical(case.status, was.status)
          or (was.status is :owed(owed) and case.status is :paid(paid) and identical(owed, paid)))
    }
}

pub spec fn Book.differs_only_at(self, earlier: Book, id: AppealId) -> Bool {
  every other: AppealId {
    other == id or identical(@cases.get(other), earlier.cases.get(other))
  }
}

// The refund that an appeal is owed or has been paid, even if it has been cleared.
pub spec fn Book.refund_of(self, id: AppealId) -> Refund? {
  if @cases.get(id) is some(case) { case.status.refund() } else { (try @cleared.get(id)).refund() }
}

spec fn Book.stubs(self) -> [Stub] { all_stubs(@cases.values(), @cleared.values()) }

// All that has been granted for the trip, even to appeals that have been cleared.
pub spec fn Book.refunded_on(self, trip: TripId) -> Int { refunded_on(@stubs(), trip) }

pub fn Book.status(self, id: AppealId) -> Status? { @cases.get(id)?.status }

// A cleared appeal's id stays used. Otherwise that appeal could be decided again, and a bank would
// take another's refund for a repeat of the one that it has paid.
pub fn Book.has_filed(self, id: AppealId) -> Bool { @cases.has(id) or @cleared.has(id) }

pub fn Book.is_owed(self, id: AppealId) -> Bool { @status(id) is some(:owed(_)) }

pub fn Book.has_review(self, id: AppealId) -> Bool {
  @cases.get(id) is some(case) and case.review is not none
}

pub spec fn Book.owed_count(self) -> Int { @cases.values().count(case => case.status is :owed(_)) }

pub fn Book.is_due(self, id: AppealId, now: Moment) -> Bool {
  @cases.get(id) is some(case) and case.status is :waiting and now >= case.review_ends
}

// Of the waiting appeals, this one's window ends first, and it was filed before any that tie with
// it.
pub spec fn Book.is_next(self, id: AppealId) -> Bool {
  opaque
  cases = @cases.values()
  any place, next in cases {
    next.appeal.id == id and next.status is :waiting and every at, other in cases {
      if other.status is :waiting {
        next.review_ends < other.review_ends
          or (next.review_ends == other.review_ends and place <= at)
      }
    }
  }
}

pub fn Book.file(edit self, take appeal: Appeal, review_ends: Moment) fails Refusal {
  claim succeeds == (appeal.is_well_formed() and not (old self).has_filed(appeal.id))
  claim if succeeds {
    identical(@cases.get(appeal.id), Case { appeal, review_ends, status: :waiting })
  } else {
    identical(self, old self)
  }

  claim @differs_only_at(old self, appeal.id) and @owed_count() == (old self).owed_count()

  if @has_filed(appeal.id) { fail :already_filed }
  if appeal.refusal() is some(refusal) { fail refusal }
  @cases[appeal.id] = Case { appeal, review_ends, status: :waiting }
}

// Whether the case is what the verdict should make of its appeal, given its trip's refunds so far.
spec fn Case.is_outcome(self, verdict: Verdict, account: Account) -> Bool {
  opaque
  review = @review else return false
  due = account.due_for(@appeal, review)
  is_valid = verdict.fits(@appeal)
  identical(review.verdict, if is_valid { verdict } else { :inconclusive })
    and account.has_refunded_just(review.already_refunded, @appeal)
    and if not is_valid {
      @status is :closed(:invalid_findings)
    } else if due == 0 {
      @status == :closed(verdict.reason_to_close(@appeal))
    } else {
      @status is :owed(refund) and refund.cents == due and refund.fits(@appeal, review)
    }
}

pub spec fn Book.is_outcome(self, case: Case, verdict: Verdict) -> Bool {
  case.is_outcome(verdict, account_of(@accounts, case.appeal.trip))
}

fn Case.decide(edit self, take verdict: Verdict, edit account: Account) {
  proved require @appeal.is_well_formed()
  claim @is_outcome(verdict, old account) and @follows_review() and @status is :closed(_) | :owed(_)
  claim identical(@appeal, old @appeal) and @review_ends == old @review_ends
  claim @review is some(review) and account.has_settled(@appeal, review, @cents())
  claim account.continues(old account)
  claim if @status.refund() is some(refund) {
    refund.appeal == @appeal.id
      and refund.trip == @appeal.trip
      and identical(account.refunds, old account.refunds + [refund])
      and account.total == old account.total + refund.cents
      and account.charge == @appeal.trip_charge
  } else {
    identical(account, old account)
  }

  // The harm itself: a segment that wasn't checked isn't used up, so it can still be appealed.
  claim every id: SegmentId {
    if verdict is :inconclusive or (verdict is :findings(found) and not found.has(id)) {
      account.has_refunded(id) == (old account).has_refunded(id)
    }
  }

  already_refunded = account.already_refunded(@appeal)
  if not verdict.check_fits(@appeal) {
    @status = :closed(:invalid_findings)
    @review = Review { verdict: :inconclusive, already_refunded }
    return
  }

  review = Review { verdict, already_refunded }
  @status = match account.grant(@appeal, review) {
    some(refund) => :owed(refund)
    none => :closed(review.verdict.reason_to_close(@appeal))
  }

  @review = review
}

pub fn Book.decide(edit self, id: AppealId, take verdict: Verdict) {
  proved require @status(id) is some(:waiting)
  claim @cases.get(id) is some(case) and (old self).is_outcome(case, verdict)
  claim @status(id) is some(:closed(_) | :owed(_))
  claim @owed_count() == (old self).owed_count() + if @is_owed(id) { 1 } else { 0 }
  claim @differs_only_at(old self, id)

  edit case = @cases.get(id) else panic("only an appeal that was filed is decided")
  case.decide(verdict, edit @accounts.get_or_insert(case.appeal.trip, Account.new()))

  prove @cases.get(id) is some(decided) and every trip: TripId {
    refunded_on(stubs_of(@cases.values()), trip)
        == refunded_on(stubs_of((old @cases).values()), trip) + decided.stub().cents_on(trip)
      and (@accounts.get(trip)?.total else 0)
        == ((old @accounts).get(trip)?.total else 0) + decided.stub().cents_on(trip)
  }

  prove every _, was in old @cases { was.is_settled_by(@accounts) } by {
    stays_settled(was, old @accounts, @accounts)
  }

  prove @cases.get(id) is some(decided) and decided.is_settled_by(@accounts)
  prove every trip: TripId, charge: Cents {
    if names_charge(stubs_of((old @cases).values()), trip, charge) {
      names_charge(stubs_of(@cases.values()), trip, charge)
    }
  }
}

pub fn Book.mark_paid(edit self, id: AppealId) {
  proved require @status(id) is some(:owed(_))
  claim @status(id) is some(:paid(_)) and @owed_count() == (old self).owed_count() - 1
  claim @differs_only_at(old self, id)

  edit case = @cases.get(id) else panic("only an appeal that was filed is paid")
  :owed(refund) = case.status else panic("only a refund that is owed is paid")
  case.status = :paid(refund)
}

// The harm itself: two appeals for one trip never both hold a refund for the same segment.
pub proof fn no_segment_is_refunded_twice(book: Book, a: AppealId, b: AppealId, id: SegmentId) {
  require a != b
  claim if book.refund_of(a) is some(first)
      and book.refund_of(b) is some(second)
      and first.trip == second.trip {
    not (first.segments.has(id) and second.segments.has(id))
  }

  // An account says which one appeal has refunded each of its trip's segments.
  prove every by: AppealId {
    if book.refund_of(by) is some(refund) and refund.segments.has(id) {
      book.accounts.get(refund.trip) is some(account) and account.refunded_by.get(id) == by
    }
  }
}

// The harm itself: if no appeal says that a trip was charged more than `charged`, then no more than
// that is refunded for it.
pub proof fn no_trip_gets_more_than_it_was_charged(book: Book, trip: TripId, charged: Cents) {
  require every _, case in book.cases {
    if case.appeal.trip == trip { case.appeal.trip_charge <= charged }
  }

  require every _, stub in book.cleared {
    if stub.grant is some(grant) and grant.trip == trip { grant.trip_charge <= charged }
  }

  claim book.refunded_on(trip) <= charged
}

// The harm itself: findings never get a segment refunded at any class but the one that they name.
pub proof fn only_what_was_found_is_refunded(book: Book, id: AppealId, found: Findings) {
  claim if book.cases.get(id) is some(case)
      and case.status.refund() is some(refund)
      and case.review is some(review)
      and identical(review.verdict, :findings(found)) {
    every segment in refund.segments { found.has(segment) }
      and refund.cents
        <= case.appeal.segments.sum(segment => worth_as_found(segment, refund, found))
  }

  case = book.cases.get(id) else return
  refund = case.status.refund() else return
  review = case.review else return
  if identical(review.verdict, :findings(found)) {
    prove refund.fits(case.appeal, review)
    prove every segment in case.appeal.segments {
      review.worth_of(case.appeal, segment) == worth_as_found(segment, refund, found)
    }
  }
}

spec fn worth_as_found(segment: Segment, refund: Refund, found: Findings) -> Int {
  class = found.get(segment.id) else return 0
  if refund.segments.has(segment.id) { segment.worth(class) } else { 0 }
}
