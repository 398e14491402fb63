import ../tests/samples { car_appeal, segment }

fn noon() -> Moment { Moment.epoch() + 12h }

fn Book.cents(self, id: AppealId) -> Int? { (try @status(id)).refund()?.cents }

test "an appeal is due from the moment that its window ends, until it's decided" {
  var book = Book.new()
  book.file(car_appeal("1", [segment("a", 10)]), noon())
  expect not book.is_due("1", noon() - 1us) and book.is_due("1", noon())
  expect not book.is_due("unknown", noon())

  book.decide("1", each(Verdict.upheld, :rejected, :inconclusive, :findings(Map())))
  expect not book.is_due("1", noon())
}

test "a refused appeal leaves no trace" {
  var book = Book.new()
  expect book.file(car_appeal("1", []), noon()) fails :no_segments
  expect book.status("1") is none

  book.file(car_appeal("1", [segment("a", 10)]), noon())
  expect book.file(car_appeal("1", [segment("b", 99)]), noon()) fails :already_filed
  book.decide("1", :upheld)
  expect book.cents("1") == 200
}

test "only a refund uses up a segment, and only on its own trip" {
  var book = Book.new()
  for id in [AppealId("1"), "2", "3", "4"] { book.file(car_appeal(id, [segment("a", 10)]), noon()) }
  book.file(car_appeal("5", [segment("a", 10)], trip: "return trip"), noon())

  book.decide("1", :rejected)
  book.decide("2", :inconclusive)
  for id in [AppealId("3"), "4", "5"] { book.decide(id, :upheld) }

  expect book.status("1") == :closed(:rejected)
  expect book.status("2") == :closed(:inconclusive)
  expect book.cents("3") == 200
  expect book.status("4") == :closed(:nothing_to_refund)
  expect book.cents("5") == 200
}

test "a book can be rebuilt, whatever the order in which its appeals were decided" {
  var book = Book.new()
  book.file(car_appeal("0", [segment("a", 10), segment("b", 10)], trip_charge: 300), noon())
  book.file(car_appeal("1", [segment("b", 10), segment("c", 10)], trip_charge: 1_000), noon())
  book.file(car_appeal("2", [segment("c", 10), segment("d", 10)], trip_charge: 500), noon())

  var waiting = book.cases.keys()
  while not waiting.is_empty() {
    book.decide(waiting.remove(each(0..waiting.size)), :upheld)
    expect Book.of(book.cases.values(), [])?.cases == book.cases
  }
}

test "only a finished appeal is cleared, and only once its window has ended" {
  var book = Book.new()
  for id in [AppealId("paid"), "owed", "closed", "waiting"] {
    book.file(car_appeal(id, [segment(SegmentId(Text(id)), 10)]), noon())
  }

  for id in [AppealId("paid"), "owed"] { book.decide(id, :upheld) }
  book.decide("closed", :rejected)
  book.mark_paid("paid")

  expect book.clear(noon()) == 0
  expect book.clear(noon() + 1us) == 2 and book.cases.keys() == ["owed", "waiting"]
  expect book.clear(noon() + 1us) == 0
}

test "a cleared appeal still uses up its id, its segments and its share of the trip's charge" {
  var book = Book.new()
  first = car_appeal("1", [segment("a", 10)], trip_charge: 250)
  book.file(first, noon())
  book.decide("1", :upheld)
  book.mark_paid("1")
  expect book.clear(noon() + 1h) == 1

  expect book.file(first, noon()) fails :already_filed
  book.file(Appeal { ..first, id: "2" }, noon())
  book.file(Appeal { ..first, id: "3", segments: [segment("b", 10)] }, noon())
  for id in [AppealId("2"), "3"] { book.decide(id, :upheld) }
  expect book.status("2") == :closed(:nothing_to_refund) and book.cents("3") == 50
}
