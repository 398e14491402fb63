// Rebuilds a book from the cases that were saved, which can't be trusted to keep its rules.

part of book

// A book's rules, in terms of its cases alone.
pub spec fn keep_rules(cases: [Case]) -> Bool {
  opaque
  have_distinct_ids(cases)
    and share_no_segment(cases)
    and are_within_charges(cases)
    and every case in cases { is_justified(case, cases) }
}

spec fn have_distinct_ids(cases: [Case]) -> Bool {
  every j in 0..cases.size {
    every i in 0..j { cases[i].appeal.id != cases[j].appeal.id }
  }
}

spec fn Case.refunds_segment(self, trip: TripId, id: SegmentId) -> Bool {
  @appeal.trip == trip and @status.refund() is some(refund) and refund.segments.has(id)
}

spec fn share_no_segment(cases: [Case]) -> Bool {
  every j in 0..cases.size {
    every i in 0..j {
      every id: SegmentId {
        not (cases[i].refunds_segment(cases[j].appeal.trip, id)
          and cases[j].refunds_segment(cases[j].appeal.trip, id))
      }
    }
  }
}

spec fn are_within_charges(cases: [Case]) -> Bool {
  every trip: TripId {
    refunded_on(cases, trip) == 0 or any case in cases {
      case.appeal.trip == trip
        and case.status.refund() is not none
        and refunded_on(cases, trip) <= case.appeal.trip_charge
    }
  }
}

// The appeal could have been filed, and its outcome is neither too much for its review nor too
// little.
spec fn is_justified(case: Case, cases: [Case]) -> Bool {
  trip = case.appeal.trip
  case.appeal.is_well_formed()
    and case.follows_review()
    and if case.review is some(review) {
      (case.cents() >= review.worth(case.appeal)
          or refunded_on(cases, trip) >= case.appeal.trip_charge)
        and every id, by in review.already_refunded { was_refunded_by(cases, trip, id, by) }
    }
}

spec fn was_refunded_by(cases: [Case], trip: TripId, id: SegmentId, by: AppealId) -> Bool {
  any case in cases {
    case.refunds_segment(trip, id) and case.status.refund()?.appeal == by
  }
}

// So `Book.of` accepts the cases of every book.
pub proof fn every_book_keeps_rules(book: Book) {
  claim keep_rules(book.cases.values())

  cases = book.cases.values()
  prove hold_refunds(book.accounts, cases)
  prove have_distinct_ids(cases)
  prove every j in 0..cases.size {
    every i in 0..j {
      every id: SegmentId {
        not (cases[i].refunds_segment(cases[j].appeal.trip, id)
          and cases[j].refunds_segment(cases[j].appeal.trip, id))
      }
    }
  } by {
    no_segment_is_refunded_twice(book, cases[i].appeal.id, cases[j].appeal.id, id)
  }

  prove share_no_segment(cases)
  prove are_within_charges(cases)
  prove every case in cases { is_justified(case, cases) } by {
    accounts_judge_alike(book.accounts, cases, case)
  }
}

// An account can stand in for its trip's cases when a review is judged.
proof fn accounts_judge_alike(accounts: Map<TripId, Account>, cases: [Case], case: Case) {
  require hold_refunds(accounts, cases)

  spec account = account_of(accounts, case.appeal.trip)
  claim account.total == refunded_on(cases, case.appeal.trip)
  claim every id: SegmentId, by: AppealId {
    (account.refunded_by.get(id) == by) == was_refunded_by(cases, case.appeal.trip, id, by)
  }
}

// Makes a book from the cases that were saved, or returns none if they break a rule.
pub fn Book.of(take saved: List<Case>) -> Book? {
  claim if keep_rules(saved) { result is not none }
  claim if result is some(book) { identical(book.cases.values(), saved) }

  accounts = try accounts_for(saved)
  prove every case in saved {
    if is_justified(case, saved) { case.is_settled_by(accounts) }
  } by {
    accounts_judge_alike(accounts, saved, case)
  }

  if not saved.all(case => is_borne_out(case, accounts)) { return none }
  Book { cases: try by_id(saved), accounts }
}

// Returns none if two cases have the same id.
fn by_id(take saved: List<Case>) -> Map<AppealId, Case>? {
  claim (result is not none) == have_distinct_ids(saved)
  claim if result is some(cases) {
    identical(cases.values(), saved) and every id, case in cases { case.appeal.id == id }
  }

  var cases = Map<AppealId, Case>()
  for at, case in take saved {
    invariant identical(cases.values(), (old saved)[..at])
    invariant every id, earlier in cases { earlier.appeal.id == id }

    if cases.has(case.appeal.id) { return none }
    cases[case.appeal.id] = case
  }

  cases
}

// The accounts hold the cases' refunds, and nothing else.
spec fn hold_refunds(accounts: Map<TripId, Account>, cases: [Case]) -> Bool {
  every case in cases {
    if case.status.refund() is some(refund) {
      accounts.get(case.appeal.trip) is some(account)
        and account.refunds.has(refund)
        and refund.cents <= account.total
    }
  }
    and every trip, account in accounts {
      every refund in account.refunds {
        any case in cases { case.appeal.trip == trip and case.status.refund() == refund }
      }
    }
    and every trip: TripId {
      (accounts.get(trip)?.total else 0) == refunded_on(cases, trip)
    }
}

// Returns none if a trip's refunds share a segment, or exceed its charge.
fn accounts_for(cases: [Case]) -> Map<TripId, Account>? {
  claim if share_no_segment(cases) and are_within_charges(cases) { result is not none }
  claim if result is some(accounts) {
    hold_refunds(accounts, cases) and every trip, account in accounts {
      account.charge == 0 or names_charge(cases, trip, account.charge)
    }
  }

  charges = highest_charges(cases)
  var accounts = Map<TripId, Account>()
  for at, case in cases {
    invariant hold_refunds(accounts, cases[..at])
    invariant every trip, account in accounts {
      account.charge == 0 or names_charge(cases, trip, account.charge)
    }

    refund = case.status.refund() else continue
    trip = case.appeal.trip
    charge = charges.get(trip) else panic("each trip that has a refund has a charge")
    prove refunded_on(cases[..at], trip) + refund.cents <= refunded_on(cases, trip)
    edit account = accounts.get_or_insert(trip, Account.new())
    if not account.restore(refund, charge) { return none }
  }

  accounts
}

// A trip's refunds may have been granted in any order, so their total is held to the highest charge
// that their appeals named.
fn highest_charges(cases: [Case]) -> Map<TripId, Cents> {
  claim every trip, charge in result { names_charge(cases, trip, charge) }
  claim every case in cases {
    if case.status.refund() is not none {
      result.get(case.appeal.trip) is some(charge) and case.appeal.trip_charge <= charge
    }
  }

  var charges = Map<TripId, Cents>()
  for case in cases {
    if case.status is not (:owed(_) | :paid(_)) { continue }
    edit charge = charges.get_or_insert(case.appeal.trip, case.appeal.trip_charge)
    charge = max(charge, case.appeal.trip_charge)
  }

  charges
}

fn is_borne_out(case: Case, accounts: Map<TripId, Account>) -> Bool {
  claim result
    == (case.appeal.is_well_formed() and case.follows_review() and case.is_settled_by(accounts))

  if case.appeal.refusal() is not none { return false }
  review = case.review else return case.status is :waiting | :closed(_)
  follows_review = review.verdict.is_valid_for(case.appeal) and match case.status {
    :waiting => false
    :closed(:invalid_findings) => review.verdict is :inconclusive
    :closed(reason) => reason == review.verdict.reason_to_close(case.appeal)
    :owed(refund) | :paid(refund) => refund.is_for(case.appeal, review)
  }

  follows_review and match accounts.get(case.appeal.trip) {
    some(account) => account.bears_out(case.appeal, review, case.cents())
    none => Account.new().bears_out(case.appeal, review, case.cents())
  }
}

// Before reviews were kept, only an upheld appeal had a refund, and that left out just the segments
// that were already refunded. A closed appeal gets no review, since nothing says which those were.
pub fn add_upheld_reviews(edit cases: [Case]) {
  claim every at, was in old cases {
    identical(cases[at], Case { ..was, review: cases[at].review })
  }

  accounts = accounts_for(cases) else return  // `Book.of` refuses these too.
  for edit case in cases {
    if case.status is not (:owed(_) | :paid(_)) { continue }
    account = accounts.get(case.appeal.trip) else panic("each refund is in its trip's account")
    var already_refunded = account.already_refunded(case.appeal)
    already_refunded.retain((_, by) => by != case.appeal.id)
    case.review = Review { verdict: :upheld, already_refunded }
  }
}
