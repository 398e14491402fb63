// Runs generated steps on a Desk and on a plain list that is written from the spec alone.

import appeals {
  Appeal, AppealId, Class, Desk, Kilometres, Payments, Rate, ReasonClosed, Ruling, Segment,
  SegmentId, TripId, Verdict,
}
import clock
import runs
import sim
import tasks

// There are few of each, so that appeals often overlap. On `ferry`, a car costs more than a truck.
table Road | metres: Int | truck: Int | van: Int | car: Int {
  bridge   | 2_500       | 41         | 20       | 12
  plain    | 30_250      | 30         | 28       | 10
  ferry    | 1_500       | 5          | 5        | 60
}

table Trip   | charge: Int {
  full       | 1_018
  discounted | 620
}

// No road has a rate for a tractor.
type Vehicle = car | van | truck | tractor

fn Road.rate(self, vehicle: Vehicle) -> Int? {
  match vehicle {
    :car => @car
    :van => @van
    :truck => @truck
    :tractor => none
  }
}

// Most `careless` findings are invalid, so `careful` ones leave out whatever would make them so.
type Answer = upheld | rejected | inconclusive | careful | careless

// How an inconclusive decision ends. It isn't drawn as an answer, so that enough are refunded.
type Trouble = returns | panics | indexes_out_of_range | panics_in_a_task

data Filing {
  trip: Trip,
  is_charge_corrected: Bool,
  roads: Set<Road>,
  is_van: Bool,
  answer: Answer,
  seen: Map<Road, Vehicle>,
  trouble: Trouble,
}

fn Filing.charge(self) -> Int {
  if @is_charge_corrected { @trip.charge / 4 } else { @trip.charge }
}

fn Filing.is_valid(self, road: Road, found: Vehicle) -> Bool {
  @roads.has(road) and road.rate(found) is not none
}

// What the answer counts as having found on each road.
fn Filing.found(self) -> Map<Road, Vehicle> {
  match @answer {
    :upheld => Map.of(@roads.keys(), road => (road, if @is_van { Vehicle.van } else { :car }))
    :rejected => Map.of(@roads.keys(), road => (road, Vehicle.truck))
    :inconclusive => Map()
    :careful => Map.of_pairs(
      @seen.map((road, found) => (road, found)).filter(((road, found)) => @is_valid(road, found))
    )
    :careless => @seen
  }
}

type WindowHours = Int where 0 <= it <= 3
type FewDrivers = Int where 0 <= it <= 2
type HoursAgo = Int where -4 <= it <= 4

// The last two use up the deadline of their call.
type Send = works | fails_at_once | times_out | is_canceled | hangs | works_too_late

// A clock that is set back, or a shorter window, has appeals decided out of the order of filing.
type Step =
  | file(Filing)
  | wait_an_hour
  | set_clock_back
  | decide
  | post(first_sends: List<Send>, is_up: Bool)
  | post_when_canceled
  | tell(fails_after: FewDrivers?)
  | restart(WindowHours)
  | clear(HoursAgo)
  | file_each_again

data Entry {
  filing: Filing,
  due_at_hour: Int,
  is_decided: Bool = false,
  closed: ReasonClosed? = none,
  lines: List<Ruling> = [],
  adjustment: Int = 0,
  refunded: List<Road> = [],
  cents: Int = 0,
  is_paid: Bool = false,
  is_cleared: Bool = false,  // This hides the entry, and changes nothing for any other.
  // The refunds that were sent while this one waited its turn.
  overtaken_by: Set<AppealId> = Set(),
}

fn Entry.is_owed(self) -> Bool { @cents > 0 and not @is_paid }

// The harm itself: no refund is sent twice while another that is owed waits for its turn.
fn note_send(edit entries: [Entry], sent: AppealId) {
  for at, edit entry in entries {
    if id_at(at) == sent {
      entry.overtaken_by.clear()
    } else if entry.is_owed() {
      expect entry.overtaken_by.add(sent)
    }
  }
}

data OutOfPaper {}

fn answer(send: Send) -> Payments.post {
  if send is :hangs | :works_too_late { _ = tasks.sleep(forever) }
  match send {
    :works | :works_too_late => :posted
    :fails_at_once => :failed
    :times_out | :hangs => :timed_out
    :is_canceled => :canceled
  }
}

fn next_in_line(entries: [Entry]) -> Int? {
  var next: Int? = none
  for at, entry in entries {
    if entry.is_decided { continue }
    if next is some(best) and entries[best].due_at_hour <= entry.due_at_hour { continue }
    next = at
  }

  next
}

fn overcharge(road: Road, found: Vehicle) -> Int {
  difference = road.truck - (road.rate(found) else panic("the findings are valid"))
  exact = F64(difference * road.metres) / 1000.0
  (exact + 0.5).floor().to_int() else panic("these are small")
}

fn decided(entries: [Entry], at: Int) -> Entry {
  var entry = Entry { ..entries[at], is_decided: true }
  filing = entries[at].filing
  is_valid = filing.found().all((road, vehicle) => filing.is_valid(road, vehicle))
  found = if is_valid { filing.found() } else { Map() }

  var sum = 0, misread = List<Road>()
  for road in filing.roads {
    earlier =
      entries.find_where(other => other.filing.trip == filing.trip and other.refunded.has(road))
    entry.lines.push(match (earlier, found.get(road)) {
      (some(other), _) => :already_refunded(id_at(other))
      (none, none) => :not_checked
      (none, some(:truck)) => :charged_correctly
      (none, some(vehicle)) => {
        sum += overcharge(road, vehicle)
        misread.push(road)
        :misread(Class(vehicle.name), overcharge(road, vehicle))
      }
    })
  }

  refunded = entries.filter(other => other.filing.trip == filing.trip).sum(other => other.cents)
  left = max(0, filing.charge() - refunded)
  entry.adjustment = if sum < 0 { -sum } else if sum > left { left - sum } else { 0 }
  entry.cents = sum + entry.adjustment
  if entry.cents > 0 {
    entry.refunded = misread
  } else if not is_valid {
    entry.closed = :invalid_findings
  } else if found.any((_, vehicle) => vehicle is not :truck) {
    entry.closed = :nothing_to_refund
  } else {
    entry.closed = if found.size == filing.roads.size { :rejected } else { :inconclusive }
  }

  entry
}

fn appeal_for(at: Int, filing: Filing) -> Appeal {
  segments = filing.roads.map(road => Segment {
    id: SegmentId(road.name),
    distance: Kilometres.units(road.metres),
    charged_as: "truck",
    rates: Map.of_pairs([
      (Class("truck"), Rate(road.truck)),
      (Class("van"), Rate(road.van)),
      (Class("car"), Rate(road.car)),
    ]),
  })

  claimed: Class = if filing.is_van { "van" } else { "car" }
  Appeal {
    id: id_at(at),
    trip: TripId(filing.trip.name),
    trip_charge: filing.charge(),
    segments,
    claimed,
  }
}

fn id_at(at: Int) -> AppealId { AppealId("{at}") }

port Images {
  keep(id: AppealId, filing: Filing)
  check(id: AppealId) -> Filing
}

shared type FakeImages { unchecked: Map<AppealId, Filing> = Map() }

FakeImages is Images {
  fn keep(edit self, id: AppealId, filing: Filing) { @unchecked[id] = filing }

  fn check(edit self, id: AppealId) -> Filing {
    @unchecked.swap_remove(id) else panic("a decision ran twice")
  }
}

fn check_images(appeal: Appeal) -> Verdict {
  filing = Images.check(appeal.id)
  match filing.answer {
    :upheld => :upheld
    :rejected => :rejected
    :inconclusive => give_up(appeal, filing.trouble)
    :careful | :careless => :findings(Map.of_pairs(filing.found()
      .map((road, vehicle) => { (SegmentId(road.name), Class(vehicle.name)) })))
  }
}

fn give_up(appeal: Appeal, trouble: Trouble) -> Verdict {
  match trouble {
    :returns => :inconclusive
    :panics => panic("the image is damaged")
    :indexes_out_of_range => [Verdict.upheld][appeal.trip_charge]
    :panics_in_a_task => {
      tasks.each_index(1, _ => panic("the image is damaged"))
      :upheld
    }
  }
}

with Clock = clock.FakeClock.new()

fn compare(steps: [Step]) {
  var desk = Desk.new(2h), entries = List<Entry>(), hour = 0, window = 2, posted = 0
  var line = List<Int>()  // The entries that are owed, in the order that they'll be sent.
  var untold = List<Int>()
  sim.allow_panics(steps.count(step => {
    step is :file(filing) and filing.answer is :inconclusive and filing.trouble is not :returns
  }))

  start = Clock.now()
  for step in steps {
    match step {
      :file(filing) if filing.roads.is_empty() => {
        expect desk.file(appeal_for(entries.size, filing), check_images) fails :no_segments
      }
      :file(filing) => {
        Images.keep(id_at(entries.size), filing)
        _ = desk.file(appeal_for(entries.size, filing), check_images)
        entries.push(Entry { filing, due_at_hour: hour + window })
      }
      :wait_an_hour => {
        _ = tasks.sleep(1h)
        hour += 1
      }
      :set_clock_back => {
        Clock.jump_after(0s, -3h)
        hour -= 3
      }
      :decide => {
        due = if next_in_line(entries) is some(at) and hour >= entries[at].due_at_hour {
          at
        } else {
          none
        }

        expect desk.decide_next() == due.map(id_at)
        if due is some(at) {
          entries[at] = decided(entries, at)
          if entries[at].is_owed() { line.push(at) }
          untold.push(at)
        }
      }
      :post(first_sends, is_up) => {
        sends =
          first_sends + List.filled(line.size, if is_up { Send.works } else { :fails_at_once })
        var sent = List<AppealId>()
        still_owed = tasks.limit_waits(1h, () => desk.post_refunds(refund => {
          result = answer(sends[sent.size])
          sent.push(refund.appeal)
          if result is :posted { posted += refund.cents }
          result
        }))

        for id in sent { note_send(edit entries, id) }

        var expected = List<AppealId>()
        for send in sends.first_items(line.size) {
          at = line.remove(0)
          expected.push(id_at(at))
          if send is :works | :works_too_late { entries[at].is_paid = true } else { line.push(at) }
          if send is :hangs | :works_too_late {
            hour += 1
            break
          }
        }

        expect sent == expected and still_owed == entries.count(entry => entry.is_owed())
      }
      :post_when_canceled => {
        still_owed = tasks.limit_waits(0s, () => desk.post_refunds(_ => panic("it was sent")))
        expect still_owed == line.size
      }
      :tell(fails_after) => {
        var told = List<AppealId>(), has_failed = false
        desk.tell_drivers(statement => {
          if told.size == fails_after { fail OutOfPaper {} }
          told.push(statement.appeal)
        }) catch OutOfPaper(_) {
          has_failed = true
        }

        expect told == untold.first_items(fails_after else untold.size).map(id_at)
        untold.remove_range(0, told.size)
        expect has_failed == not untold.is_empty()
      }
      :restart(hours) => {
        desk = Desk.resume(desk.save(), 1h * hours, check_images)
        window = hours
        line.sort()
        for edit entry in entries { entry.overtaken_by.clear() }
      }
      :clear(hours_ago) => {
        var count = 0
        for edit entry in entries {
          is_finished = entry.closed is not none or entry.is_paid
          if is_finished and entry.due_at_hour < hour - hours_ago and not entry.is_cleared {
            entry.is_cleared = true
            count += 1
          }
        }

        untold.retain(at => not entries[at].is_cleared)
        expect desk.clear_finished(start + 1h * (hour - hours_ago)) == count
      }
      :file_each_again => {
        for at, entry in entries {
          expect desk.file(appeal_for(at, entry.filing), check_images) fails :already_filed
        }
      }
    }

    expect desk.next_due() == next_in_line(entries).map(at => start + 1h * entries[at].due_at_hour)
    expect posted == entries.filter(entry => entry.is_paid).sum(entry => entry.cents)
    for at, entry in entries {
      if entry.is_cleared {
        expect desk.status(id_at(at)) is none and desk.case(id_at(at)) is none
        expect desk.statement(id_at(at)) is none
        continue
      }

      status = desk.status(id_at(at)) else panic("an appeal was lost")
      expect (status is :waiting) == not entry.is_decided
      expect (if status is :closed(reason) { reason } else { none }) == entry.closed
      expect (status is :paid(_)) == entry.is_paid
      expect (status.refund()?.cents else 0) == entry.cents
      expect (status.refund()?.segments else Set())
        == Set.of(entry.refunded.map(road => SegmentId(road.name)))

      expect (desk.statement(id_at(at)) is not none) == entry.is_decided
      statement = desk.statement(id_at(at)) else continue
      expect statement.lines.map(told => told.ruling) == entry.lines
      expect statement.adjustment == entry.adjustment and statement.refund == entry.cents
    }
  }
}

// Few random lists would reach a second refund for one trip, so each starts with some due appeals.
test "a desk agrees with a plain list" (
  due: List<Filing>,
  steps: List<Step>,
  rounds: List<List<Send>>,
) with Images = FakeImages {} {
  filed = due.map(filing => Step.file(filing)) + [Step.wait_an_hour, :wait_an_hour]
  caught_up = steps.flat_map(step => {
    if step is :set_clock_back { List.filled(3, Step.wait_an_hour) } else { [] }
  })

  // Few would post twice with several refunds owed, either.
  posts = rounds.map(sends => Step.post(sends, false))
  settled =
    due.map(_ => Step.decide) + posts + [Step.tell(1), :restart(2), :tell(none), :post([], true)]
  runs.keeping(() => compare(filed + steps + caught_up + settled))
}

// Few of those would file or decide an appeal once another for its trip had been paid and cleared.
test "a desk that is cleared between batches of appeals agrees with a plain list" (
  batches: List<(List<Filing>, List<Step>)>,
) with Images = FakeImages {} {
  var steps: List<Step> = [:restart(0)]
  for (filings, later) in batches.first_items(4) {
    steps += filings.map(filing => Step.file(filing))
    for _ in 1..filings.size { steps.push(:decide) }  // One is left to wait through the clearing.
    steps += [Step.post([], true), :clear(-1)] + later
  }

  runs.keeping(() => compare(steps))
}
