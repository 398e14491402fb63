// Rebuilds a book from the cases that were saved, which can't be trusted to keep its rules.

part of book

// Makes a book from the cases that were saved, or returns none if they break a rule.
pub fn Book.of(take saved: List<Case>) -> Book? {
  claim if result is some(book) { identical(book.cases.values(), saved) }

  accounts = try accounts_for(saved)
  if not saved.all(case => is_borne_out(case, accounts)) { return none }
  Book { cases: try by_id(saved), accounts }
}

// Returns none if two cases have the same id.
fn by_id(take saved: List<Case>) -> Map<AppealId, Case>? {
  claim if result is some(cases) {
    identical(cases.values(), saved) and every id, case in cases { case.appeal.id == id }
  }

  var cases = Map<AppealId, Case>()
  for at, case in take saved {
    invariant identical(cases.values(), (old saved)[..at])
    invariant every id, earlier in cases { earlier.appeal.id == id }

    if cases.has(case.appeal.id) { return none }
    cases[case.appeal.id] = case
  }

  cases
}

// The accounts hold the cases' refunds, and nothing else.
spec fn hold_refunds(accounts: Map<TripId, Account>, cases: [Case]) -> Bool {
  every case in cases {
    if case.status.refund() is some(refund) {
      accounts.get(case.appeal.trip) is some(account)
        and account.refunds.has(refund)
        and refund.cents <= account.total
    }
  }
    and every trip, account in accounts {
      every refund in account.refunds {
        any case in cases { case.appeal.trip == trip and case.status.refund() == refund }
      }
    }
    and every trip: TripId {
      (accounts.get(trip)?.total else 0) == refunded_on(cases, trip)
    }
}

// Returns none if a trip's refunds share a segment, or exceed its charge.
fn accounts_for(cases: [Case]) -> Map<TripId, Account>? {
  claim if result is some(accounts) {
    hold_refunds(accounts, cases) and every trip, account in accounts {
      account.charge == 0 or names_charge(cases, trip, account.charge)
    }
  }

  var accounts = Map<TripId, Account>()
  for at, case in cases {
    invariant hold_refunds(accounts, cases[..at])
    invariant every trip, account in accounts {
      account.charge == 0 or names_charge(cases, trip, account.charge)
    }

    refund = case.status.refund() else continue
    edit account = accounts.get_or_insert(case.appeal.trip, Account.new())
    if not account.restore(refund, case.appeal.trip_charge) { return none }
  }

  accounts
}

fn is_borne_out(case: Case, accounts: Map<TripId, Account>) -> Bool {
  proved require if case.status.refund() is some(refund) {
    accounts.get(case.appeal.trip) is some(account) and refund.cents <= account.total
  }

  if case.appeal.refusal() is not none { return false }
  refund = case.status.refund() else return true
  account = accounts.get(case.appeal.trip) else panic("each refund is in its trip's account")
  account.bears_out(case.appeal, refund)
}
