// Clears old appeals from a book.

part of book

// The appeal is finished, and its review window ended before that moment.
pub spec fn Case.is_old(self, moment: Moment) -> Bool {
  @status is not (:waiting | :owed(_)) and moment > @review_ends
}

fn Case.check_is_old(self, ended_before: Moment) -> Bool {
  claim result == @is_old(ended_before)

  @status is :closed(_) | :paid(_) and @review_ends < ended_before
}

spec fn refunded_to_old(cases: [Case], trip: TripId, moment: Moment) -> Int {
  cases.sum(case => if case.is_old(moment) { case.stub().cents_on(trip) } else { 0 })
}

// Cuts each finished appeal whose window ended before that moment down to its stub, and returns how
// many there were. The accounts stay, so their refunds still count against later appeals.
pub fn Book.clear(edit self, ended_before: Moment) -> Size {
  spec was = (old @cases).values()

  claim result == was.count(case => case.is_old(ended_before))
  claim identical(@cases.values(), was.filter(case => not case.is_old(ended_before)))
  claim every id: AppealId {
    if (old @cases).get(id) is some(case) and case.is_old(ended_before) {
      not @cases.has(id) and identical(@cleared.get(id), case.stub())
    } else {
      identical(@cases.get(id), (old @cases).get(id))
        and identical(@cleared.get(id), (old @cleared).get(id))
    }
  }

  claim identical(@accounts, old @accounts)
  claim @owed_count() == (old self).owed_count()

  size_before = @cases.size
  add_stubs(edit @cleared, @cases, ended_before)
  remove_old(edit @cases, ended_before)
  prove every trip: TripId {
    refunded_on(stubs_of(was), trip)
      == refunded_on(stubs_of(@cases.values()), trip) + refunded_to_old(was, trip, ended_before)
  }

  // Each case keeps its stub, wherever that now is, so an account's charge is still named.
  prove every case in was {
    any stub in all_stubs(@cases.values(), @cleared.values()) { identical(stub, case.stub()) }
  } by {
    if case.is_old(ended_before) {
      prove any stub in @cleared.values() { identical(stub, case.stub()) }
    } else {
      prove any kept in @cases.values() { identical(kept, case) }
    }
  }

  size_before - @cases.size
}

fn add_stubs(edit cleared: Map<AppealId, Stub>, cases: Map<AppealId, Case>, ended_before: Moment) {
  proved require every id, _ in cases { not cleared.has(id) }
  claim every id: AppealId {
    if cases.get(id) is some(case) and case.is_old(ended_before) {
      identical(cleared.get(id), case.stub())
    } else {
      identical(cleared.get(id), (old cleared).get(id))
    }
  }

  claim every trip: TripId {
    refunded_on(cleared.values(), trip)
      == refunded_on((old cleared).values(), trip)
        + refunded_to_old(cases.values(), trip, ended_before)
  }

  for at in 0..cases.size {
    invariant every trip: TripId {
      refunded_on(cleared.values(), trip)
        == refunded_on((old cleared).values(), trip)
          + refunded_to_old(cases.values()[..at], trip, ended_before)
    }

    invariant every id: AppealId {
      if cases.position(id) is some(place)
          and place < at
          and cases.value_at(place).is_old(ended_before) {
        identical(cleared.get(id), cases.value_at(place).stub())
      } else {
        identical(cleared.get(id), (old cleared).get(id))
      }
    }

    case = cases.value_at(at)
    if case.check_is_old(ended_before) { cleared[cases.key_at(at)] = case.stub() }
  }
}

fn remove_old(edit cases: Map<AppealId, Case>, ended_before: Moment) {
  claim identical(
    cases.values(),
    (old cases).values().filter(case => not case.is_old(ended_before)),
  )
  claim every id: AppealId {
    if (old cases).get(id) is some(case) and case.is_old(ended_before) {
      not cases.has(id)
    } else {
      identical(cases.get(id), (old cases).get(id))
    }
  }

  cases.retain((_, case) => not case.check_is_old(ended_before))
}
