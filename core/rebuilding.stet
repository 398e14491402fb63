// Rebuilds a book from the cases and stubs that were saved, which can't be trusted to keep its
// rules.

part of book

// A book's rules, in terms of what's saved of it.
pub spec fn keep_rules(cases: [Case], cleared: [Stub]) -> Bool {
  opaque
  all = all_stubs(cases, cleared)
  have_distinct_ids(all)
    and share_no_segment(all)
    and are_within_charges(all)
    and every case in cases { is_justified(case, all) }
}

spec fn have_distinct_ids(all: [Stub]) -> Bool {
  every j in 0..all.size {
    every i in 0..j { all[i].id != all[j].id }
  }
}

spec fn share_no_segment(all: [Stub]) -> Bool {
  every j in 0..all.size {
    every i in 0..j {
      if all[j].grant is some(grant) {
        every id in grant.segments { not all[i].refunds_segment(grant.trip, id) }
      }
    }
  }
}

spec fn are_within_charges(all: [Stub]) -> Bool {
  every trip: TripId {
    refunded_on(all, trip) == 0 or any stub in all {
      stub.grant is some(grant)
        and grant.trip == trip
        and refunded_on(all, trip) <= grant.trip_charge
    }
  }
}

// The appeal could have been filed, and its outcome is neither too much for its review nor too
// little.
spec fn is_justified(case: Case, all: [Stub]) -> Bool {
  trip = case.appeal.trip
  case.appeal.is_well_formed()
    and case.follows_review()
    and if case.review is some(review) {
      (case.cents() >= review.worth(case.appeal)
          or refunded_on(all, trip) >= case.appeal.trip_charge)
        and every id, by in review.already_refunded { was_refunded_by(all, trip, id, by) }
    }
}

spec fn was_refunded_by(all: [Stub], trip: TripId, id: SegmentId, by: AppealId) -> Bool {
  any stub in all { stub.refunds_segment(trip, id) and stub.id == by }
}

// So `Book.of` accepts what's saved of every book.
pub proof fn every_book_keeps_rules(book: Book) {
  claim keep_rules(book.cases.values(), book.cleared.values())

  all = book.stubs()
  prove every case in book.cases.values() {
    any stub in all { identical(stub, case.stub()) }
  }

  prove every kept in book.cleared.values() {
    any stub in all { identical(stub, kept) }
  }

  prove every stub in all { stub.refund() == book.refund_of(stub.id) }
  prove every id, _ in book.cases {
    any stub in all { stub.id == id }
  }

  prove every id, _ in book.cleared {
    any stub in all { stub.id == id }
  }

  prove every _, account in book.accounts {
    every refund in account.refunds {
      any stub in all { stub.refund() == refund }
    }
  } by {
    prove book.refund_of(refund.appeal) == refund
    prove any stub in all { stub.id == refund.appeal }
    if all.first_where(stub => stub.id == refund.appeal) is some(stub) {
      prove stub.refund() == refund
    }
  }

  prove hold_refunds(book.accounts, all)
  prove have_distinct_ids(all)
  prove every j in 0..all.size {
    every i in 0..j {
      every id: SegmentId {
        if all[j].grant is some(grant) and grant.segments.has(id) {
          not all[i].refunds_segment(grant.trip, id)
        }
      }
    }
  } by {
    no_segment_is_refunded_twice(book, all[i].id, all[j].id, id)
  }

  prove share_no_segment(all)
  prove every trip, account in book.accounts {
    account.charge == 0 or names_charge(all, trip, account.charge)
  }

  prove are_within_charges(all)
  prove every case in book.cases.values() { is_justified(case, all) } by {
    accounts_judge_alike(book.accounts, all, case)
  }
}

// An account can stand in for its trip's stubs when a review is judged.
proof fn accounts_judge_alike(accounts: Map<TripId, Account>, all: [Stub], case: Case) {
  require hold_refunds(accounts, all)

  spec account = account_of(accounts, case.appeal.trip)
  claim account.total == refunded_on(all, case.appeal.trip)
  claim every id: SegmentId, by: AppealId {
    (account.refunded_by.get(id) == by) == was_refunded_by(all, case.appeal.trip, id, by)
  }
}

// Makes a book from what was saved, or returns none if that breaks a rule.
pub fn Book.of(take cases: List<Case>, take cleared: List<Stub>) -> Book? {
  spec all = all_stubs(old cases, old cleared)

  claim if keep_rules(cases, cleared) { result is not none }
  claim if result is some(book) {
    identical(book.cases.values(), cases) and identical(book.cleared.values(), cleared)
  }

  accounts = try accounts_for(cases.map(case => case.stub()) + cleared)
  prove every case in cases {
    if is_justified(case, all) { case.is_settled_by(accounts) }
  } by {
    accounts_judge_alike(accounts, all, case)
  }

  if not cases.all(case => check_case(case, accounts)) { return none }

  cases_by_id = try by_id(cases, case => case.appeal.id)
  if cleared.any(stub => cases_by_id.has(stub.id)) { return none }
  Book { cases: cases_by_id, cleared: try by_id(cleared, stub => stub.id), accounts }
}

// Returns none if two items have the same id.
fn by_id<T: Owned + Copy>(take items: List<T>, id_of: pure fn(T) -> AppealId) -> Map<AppealId, T>? {
  claim (result is not none) == every j in 0..items.size {
    every i in 0..j { id_of(items[i]) != id_of(items[j]) }
  }

  claim if result is some(map) {
    identical(map.values(), items) and every id, item in map { id_of(item) == id }
  }

  var map = Map<AppealId, T>()
  for at, item in take items {
    invariant identical(map.values(), (old items)[..at])
    invariant every id, earlier in map { id_of(earlier) == id }

    id = id_of(item)
    if map.has(id) { return none }
    map[id] = item
  }

  map
}

// The accounts hold the stubs' refunds, and nothing else.
spec fn hold_refunds(accounts: Map<TripId, Account>, all: [Stub]) -> Bool {
  every stub in all {
    if stub.refund() is some(refund) {
      accounts.get(refund.trip) is some(account)
        and account.refunds.has(refund)
        and refund.cents <= account.total
    }
  }
    and every trip, account in accounts {
      every refund in account.refunds {
        refund.trip == trip and any stub in all { stub.refund() == refund }
      }
    }
    and every trip: TripId { (accounts.get(trip)?.total else 0) == refunded_on(all, trip) }
}

// Returns none if a trip's refunds share a segment, or exceed its charge.
internal fn accounts_for(take all: List<Stub>) -> Map<TripId, Account>? {
  claim if share_no_segment(all) and are_within_charges(all) { result is not none }
  claim if result is some(accounts) {
    hold_refunds(accounts, all) and every trip, account in accounts {
      account.charge == 0 or names_charge(all, trip, account.charge)
    }
  }

  charges = highest_charges(all)
  var accounts = Map<TripId, Account>()
  for at, stub in take all {
    invariant hold_refunds(accounts, (old all)[..at])
    invariant every trip, account in accounts {
      account.charge == 0 or names_charge(old all, trip, account.charge)
    }

    refund = stub.refund() else continue
    charge = charges.get(refund.trip) else panic("each trip that has a refund has a charge")
    prove refunded_on((old all)[..at], refund.trip) + refund.cents
      <= refunded_on(old all, refund.trip)
    edit account = accounts.get_or_insert(refund.trip, Account.new())
    if not account.restore(refund, charge) { return none }
  }

  accounts
}

// A trip's refunds may have been granted in any order, so their total is held to the highest charge
// that their appeals named.
fn highest_charges(all: [Stub]) -> Map<TripId, Cents> {
  claim every trip, charge in result { names_charge(all, trip, charge) }
  claim every stub in all {
    if stub.grant is some(grant) {
      result.get(grant.trip) is some(charge) and grant.trip_charge <= charge
    }
  }

  var charges = Map<TripId, Cents>()
  for stub in all {
    grant = stub.grant else continue
    edit charge = charges.get_or_insert(grant.trip, grant.trip_charge)
    charge = max(charge, grant.trip_charge)
  }

  charges
}

// Tests the claims that a book makes of each of its cases.
fn check_case(case: Case, accounts: Map<TripId, Account>) -> Bool {
  claim result
    == (case.appeal.is_well_formed() and case.follows_review() and case.is_settled_by(accounts))

  if case.appeal.refusal() is not none { return false }
  review = case.review else return case.status is :waiting | :closed(_)
  follows_review = review.verdict.check_fits(case.appeal) and match case.status {
    :waiting => false
    :closed(:invalid_findings) => review.verdict is :inconclusive
    :closed(reason) => reason == review.verdict.reason_to_close(case.appeal)
    :owed(refund) | :paid(refund) => refund.check_fits(case.appeal, review)
  }

  follows_review and match accounts.get(case.appeal.trip) {
    some(account) => account.check_has_settled(case.appeal, review, case.cents())
    none => Account.new().check_has_settled(case.appeal, review, case.cents())
  }
}
