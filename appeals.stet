// Holds toll class appeals for a review window, decides each once, and refunds the overcharge.

pub module

must be proved
must only panic explicitly

import clock
import net
import tasks
import ./core/account
import ./core/appeal
import ./core/book
import ./core/checksum
import ./core/decision { StoredDecision }
import ./core/pricing
import ./core/review
import ./core/saves { Saved, is_save_of }
import ./core/statement

pub type Appeal = appeal.Appeal
pub type AppealId = appeal.AppealId
pub type Case = book.Case
pub type Cents = appeal.Cents
pub type Class = appeal.Class
pub type Findings = review.Findings
pub type Kilometres = pricing.Kilometres
pub type Line = statement.Line
pub type Rate = pricing.Rate
pub type ReasonClosed = review.ReasonClosed
pub type Refund = account.Refund
pub type Refusal = appeal.Refusal
pub type Review = review.Review
pub type Ruling = statement.Ruling
pub type Segment = appeal.Segment
pub type SegmentId = appeal.SegmentId
pub type Statement = statement.Statement
pub type Status = book.Status
pub type TripId = appeal.TripId
pub type Verdict = review.Verdict

// Checks an appeal's roadside images, and returns a verdict on all of it or `:findings` for any of
// its segments. It may use ports and wait. It gets only one try, so it should return
// `:inconclusive` if it can't reach the images. A panic counts as `:inconclusive` too.
pub type Decision = decision.Decision

// How long an appeal waits between being filed and being decided.
pub type Window = Duration where it >= 0s

// The back office provides this port, and calls it in the function that it gives `post_refunds`. So
// it's the back office that names the host, and this package needs no access to the network.
pub port Payments {
  // A refund is sent again until it's `posted`, since an answer can be lost. So the provider has to
  // pay just once for each `refund.appeal`, as by using that as an idempotency key.
  post(host: net.Host, refund: Refund) dials host, keeps within 30s -> posted | failed
}

// So the claims on `decide_next` cover every decision that runs.
claim never uses StoredDecision.run except [Desk.decide_next]

type Pending {
  id: AppealId,
  due: Moment,
  place: Size,                // The number of the book's cases that were filed before this one.
  decision: StoredDecision?,  // None for an appeal that came from a save.
}

fn goes_first(a: Pending, b: Pending) -> Bool {
  a.due < b.due or (a.due == b.due and a.place < b.place)
}

// Takes appeals from filing to refund. It stores decisions, so it has to live inside
// `runs.keeping` or `runs.scope`. It's unique because a copy would run each of them again.
pub unique type Desk {
  pub readonly window: Window,
  book: book.Book,
  queue: Heap<Pending>,
  unposted: Deque<AppealId>,      // The refunds that are owed, in the order that they'll be sent.
  untold: Deque<AppealId>,        // The statements still to be given, in the order of deciding.
  resumed_with: StoredDecision?,  // The appeals that came from a save all share this.
}
  claim is_heap(@queue.items(), goes_first)
  // The queue holds each waiting appeal once, and nothing else.
  claim every pending in @queue.items() {
    @book.cases.get(pending.id) is some(case)
      and case.review_ends == pending.due
      and @book.cases.keys().get(pending.place) == pending.id
  }
  claim every id, case in @book.cases {
    @queue.items().count(pending => pending.id == id) == if case.status is :waiting { 1 } else { 0 }
  }
  claim every pending in @queue.items() {
    pending.decision is not none or @resumed_with is not none
  }
  claim every id: AppealId {
    @unposted.items().count(other => other == id) == if @book.is_owed(id) { 1 } else { 0 }
  }
  claim @unposted.size == @book.owed_count()
  claim every id in @untold.items() { @book.has_review(id) }
  claim every method except [clear_finished] { @book.continues(old @book) }
  claim every method { @window == old @window }

pub fn Desk.new(window: Window) -> Desk uses nothing {
  claim result.window == window and result.book.cases.is_empty()

  Desk {
    window,
    book: book.Book.new(),
    queue: Heap(),
    unposted: Deque(),
    untold: Deque(),
    resumed_with: none,
  }
}

// Everything that a restart needs, apart from the decisions, which can't be saved. Store it after
// filing, and after `decide_next` but before `tell_drivers` or `post_refunds`. A decision that
// wasn't stored runs again after a crash, so its driver could be told something else, and its
// segments could be granted twice. Store it once more after telling, posting and clearing, or the
// next desk repeats those.
pub fn Desk.save(self) -> List<u8> uses nothing {
  claim is_save_of(result, @book, @untold.items())

  saves.encode(@book, @untold.into_list())
}

// The bytes aren't from `Desk.save`, they've been damaged, or what they hold breaks a rule.
pub data Unreadable {}

// Carries on from what `save` returned. Each appeal that was waiting keeps the end of its window,
// and gets `decision`. `window` is for the appeals that are filed from now on.
pub fn Desk.resume(saved: [u8], window: Window, take decision: Decision) -> Desk fails Unreadable
    uses nothing {
  claim if succeeds { result.window == window }
  claim if succeeds {
    saves.decode(saved) is some(was)
      and identical(result.book.cases.values(), was.cases)
      and identical(result.book.cleared.values(), was.cleared)
      and result.untold.items() == was.untold
  }

  // A save doesn't hold the line of refunds, so they go in the order of filing.
  claim if succeeds {
    result.unposted.items() == result.book.cases.keys().filter(id => result.book.is_owed(id))
  }

  claim if checksum.has_one_wrong_byte(saved) { fails }

  // What a desk saved is never refused, and no appeal or outcome in it is lost, moved or altered.
  claim every earlier: book.Book, was_untold: List<AppealId> {
    if is_save_of(saved, earlier, was_untold) {
      succeeds
        and identical(result.book.cases.values(), earlier.cases.values())
        and identical(result.book.cleared.values(), earlier.cleared.values())
        and result.untold.items() == was_untold
    }
  }

  Saved { cases, cleared, untold } = saves.decode(saved) else fail Unreadable {}
  prove every earlier: book.Book, was_untold: List<AppealId> {
    if is_save_of(saved, earlier, was_untold) {
      identical(cases, earlier.cases.values())
        and identical(cleared, earlier.cleared.values())
        and untold == was_untold
        and book.keep_rules(cases, cleared)
    }
  } by {
    book.every_book_keeps_rules(earlier)
  }

  rebuilt = book.Book.of(cases, cleared) else fail Unreadable {}
  Desk.for_book(rebuilt, untold, window, StoredDecision.of(decision))
}

fn Desk.for_book(
  take rebuilt: book.Book,
  take untold: List<AppealId>,
  window: Window,
  take decision: StoredDecision,
) -> Desk fails Unreadable {
  claim succeeds == every id in untold { rebuilt.has_review(id) }
  claim if succeeds {
    identical(result.book, rebuilt)
      and result.window == window
      and result.unposted.items() == rebuilt.cases.keys().filter(id => rebuilt.is_owed(id))
      and result.untold.items() == untold
  }

  if not untold.all(id => rebuilt.has_review(id)) { fail Unreadable {} }

  spec cases = rebuilt.cases.values()
  var queue = Heap<Pending>(), unposted = Deque<AppealId>()
  for place in 0..rebuilt.cases.size {
    invariant is_heap(queue.items(), goes_first)
    invariant every pending in queue.items() {
      pending.place < place
        and cases[pending.place].appeal.id == pending.id
        and cases[pending.place].review_ends == pending.due
    }

    invariant every at, case in cases {
      queue.items().count(pending => pending.id == case.appeal.id)
        == if at < place and case.status is :waiting { 1 } else { 0 }
    }

    invariant every id in unposted.items() { rebuilt.cases.has(id) }
    invariant every at, case in cases {
      unposted.items().count(id => id == case.appeal.id)
        == if at < place and case.status is :owed(_) { 1 } else { 0 }
    }

    invariant unposted.items() == rebuilt.cases.keys()[..place].filter(id => rebuilt.is_owed(id))

    invariant unposted.size == cases[..place].count(case => case.status is :owed(_))

    case = rebuilt.cases.value_at(place)
    id = case.appeal.id
    match case.status {
      :waiting =>
        queue.push(Pending { id, due: case.review_ends, place, decision: none }, goes_first)
      :owed(_) => unposted.push_back(id)
      :closed(_) | :paid(_) => {}
    }
  }

  Desk { window, book: rebuilt, queue, unposted, untold: Deque.of(untold), resumed_with: decision }
}

// The appeal that was filed with this id, the end of its review window, and what came of it.
pub fn Desk.case(self, id: AppealId) -> read Case? uses nothing { @book.cases.get(id) }

pub fn Desk.status(self, id: AppealId) -> Status? uses nothing { @book.status(id) }

// What to tell the driver. Returns none if the appeal is unknown, waiting or cleared, or was closed
// before there were statements.
pub fn Desk.statement(self, id: AppealId) -> Statement? uses nothing {
  claim (result is not none) == (@case(id) is some(case) and case.review is not none)
  claim if result is some(told) {
    @case(id) is some(case)
      and case.review is some(kept)
      and told.reports(case.appeal, kept, case.cents())
  }

  // It adds up, and has an adjustment only for a sum below zero or a charge that has been used up.
  claim if result is some(told) and @case(id) is some(case) {
    told.sum() + told.adjustment == (case.status.refund()?.cents else 0)
      and if told.sum() <= 0 { told.refund == 0 } else { told.adjustment <= 0 }
      and if told.adjustment < 0 {
        @book.refunded_on(case.appeal.trip) >= case.appeal.trip_charge
      }
  }

  case = try @case(id)
  statement.write(case.appeal, try case.review, case.cents())
}

// The harm itself: no later appeal, payment or restart changes a statement. Each of a desk's
// methods continues its book, and a resumed desk has the cases that were saved. The exception is
// `clear_finished`, which claims the same of every statement that it leaves.
pub proof fn a_statement_never_changes(earlier: Desk, later: Desk, id: AppealId) {
  require later.book.continues(earlier.book)
    or identical(later.book.cases.values(), earlier.book.cases.values())
  claim if earlier.statement(id) is some(told) { later.statement(id) == told }
}

// Queues the appeal, and stores its decision. Returns when its review window will end.
pub fn Desk.file(edit self, take appeal: Appeal, take decision: Decision) -> Moment fails Refusal
    uses Clock.now {
  claim succeeds == (appeal.is_well_formed() and not (old @book).has_filed(appeal.id))
  claim if succeeds {
    last Clock.now returned now
      and result == now + @window
      and identical(@case(appeal.id), Case { appeal, review_ends: result, status: :waiting })
  } else {
    identical(@book, old @book)
  }

  claim @book.differs_only_at(old @book, appeal.id) and identical(@unposted, old @unposted)
  claim identical(@untold, old @untold)
  claim if succeeds { @book.cases.keys() == (old @book).cases.keys() + [appeal.id] }

  due = Clock.now() + @window
  pending = Pending {
    id: appeal.id,
    due,
    place: @book.cases.size,
    decision: StoredDecision.of(decision),
  }

  @book.file(appeal, due)
  @queue.push(pending, goes_first)
  due
}

// When the next review window ends, or none if no appeal is waiting.
pub fn Desk.next_due(self) -> Moment? uses nothing {
  claim every _, case in @book.cases {
    if case.status is :waiting { result is some(due) and due <= case.review_ends }
  }

  claim if result is some(due) {
    any _, case in @book.cases { case.status is :waiting and case.review_ends == due }
  }

  @queue.peek()?.due
}

// Sleeps until the next review window has ended. Returns false if no appeal is waiting, or if the
// task is canceled or runs out of time first.
pub fn Desk.wait_until_due(self) -> Bool uses Clock.now, tasks, Timer {
  claim if result {
    @next_due() is some(due) and last Clock.now returned now and now >= due
  }

  claim if not result and @next_due() is some(due) {
    is_canceled returned true
      or any clock.sleep_until(until, _) returned woken { until == due and woken is not :woke }
  }

  due = @next_due() else return false
  clock.sleep_until(due) is :woke and not is_canceled()
}

// Runs the decision of the appeal whose window ended first, and returns its id. Any refund that it
// brings is then owed. Returns none if no window has ended, or if the task has been canceled.
// Panics, and closes no appeal, if the decision is stopped because the program is short of memory.
pub fn Desk.decide_next(edit self) -> AppealId? uses Clock.now, tasks {
  // One decision runs at most, and only for a waiting appeal whose window has ended.
  claim StoredDecision.run.calls.size <= 1
  claim before StoredDecision.run(_, appeal) {
    last Clock.now returned now and (old @book).is_due(appeal.id, now)
  }

  // No appeal is passed over, so a shared segment goes to the one whose window ended first.
  claim if result is some(id) { (old @book).is_next(id) }

  // That appeal gets the verdict's outcome, so it's never waiting again.
  claim every StoredDecision.run(_, appeal) returned verdict {
    result == appeal.id
      and identical((old self).case(appeal.id)?.appeal, appeal)
      and @case(appeal.id) is some(case)
      and case.status is not :waiting
      and (old @book).is_outcome(case, verdict)
  }

  claim match result {
    some(id) => StoredDecision.run called and @book.differs_only_at(old @book, id)
    none => identical(@book, old @book)
  }

  // A new refund joins the back of the line.
  claim if result is some(id) and @book.is_owed(id) {
    @unposted.items() == (old @unposted).items() + [id]
  } else {
    identical(@unposted, old @unposted)
  }

  // Its driver is then still to be told, and so is each who was before.
  claim @untold.items() == (old @untold).items() + if result is some(id) { [id] } else { [] }

  // No appeal is held up once its window has ended.
  claim if result is none {
    is_canceled returned true
      or (last Clock.now returned now and every id, _ in @book.cases { not @book.is_due(id, now) })
  }

  // A canceled task can't reach the images, so it would waste each decision's only try.
  if is_canceled() { return none }

  now = Clock.now()
  if now < try @next_due() { return none }

  proof front_of_queue_is_next(self)
  pending = @queue.pop(goes_first) else panic("the queue has an appeal that is due")
  case = @book.cases.get(pending.id) else panic("each appeal in the queue is in the book")
  decision =
    pending.decision else @resumed_with else panic("each appeal in the queue has a decision")
  verdict = decision.run(case.appeal)
  @book.decide(pending.id, verdict)
  if @book.is_owed(pending.id) { @unposted.push_back(pending.id) }
  @untold.push_back(pending.id)
  pending.id
}

proof fn front_of_queue_is_next(desk: Desk) {
  claim if desk.queue.peek() is some(front) { desk.book.is_next(front.id) }

  if desk.queue.peek() is some(front) {
    // Nothing in the queue goes before its front, and each waiting appeal is in it.
    heap_root_is_minimum(desk.queue.items(), goes_first)
    cases = desk.book.cases.values()
    prove every at, other in cases {
      if other.status is :waiting {
        front.due < other.review_ends or (front.due == other.review_ends and front.place <= at)
      }
    } by {
      if desk.queue.items().first_where(pending => pending.id == other.appeal.id) is some(queued) {
        prove queued.place == at
      }
    }
  }
}

// Calls `tell` with each statement that hasn't been given yet, in the order of deciding. One counts
// as given once `tell` returns. If that fails, so does this, and the rest are left for a later
// call. Call it after storing the decisions, and before `clear_finished`.
pub fn Desk.tell_drivers<E>(edit self, tell: fn(Statement) fails E) fails E uses nothing {
  spec line = (old @untold).items()

  claim before tell_driver(told, _) {
    line.get(tell_driver.calls.size) is some(id) and (old self).statement(id) == told
  }

  // The harm itself: no driver counts as told who hasn't been given their statement.
  claim every id in line {
    @untold.items().has(id) or any tell_driver(told, _) returned _ { told.appeal == id }
  }

  // And none who has is left to be told again.
  claim if succeeds {
    @untold.is_empty() and tell_driver.calls.size == line.size
  } else {
    0 < tell_driver.calls.size <= line.size
      and @untold.items() == line[tell_driver.calls.size - 1..]
  }

  claim identical(@book, old @book) and identical(@unposted, old @unposted)

  for turn in 0..@untold.size {
    invariant tell_driver.calls.size == turn and @untold.items() == line[turn..]
    invariant every i in 0..turn {
      any tell_driver(told, _) returned _ { told.appeal == line[i] }
    }

    tell_driver(@statement(@untold[0]) else panic("each untold appeal has a statement"), tell)
    @untold.pop_front()
  }
}

// Sends each refund that is owed, in turn, until the task is canceled or runs out of time. One that
// isn't confirmed goes to the back of the line, for a later call. Returns how many are still owed.
// Pass `refund => Payments.post(host, refund)`.
pub fn Desk.post_refunds(edit self, send: fn(Refund) -> Payments.post) -> Size uses tasks {
  spec line = (old @unposted).items()

  // Only what's owed is sent, and a refund is paid exactly when its posting is confirmed.
  claim before send_refund(refund, _) { (old @book).status(refund.appeal) == :owed(refund) }
  claim before send_refund(refund, _) {
    every send_refund(earlier, _) returned _ { earlier.appeal != refund.appeal }
  }

  claim every id, was in old @book.cases {
    if was.status is :owed(_) {
      (@status(id) is some(:paid(_)))
        == any send_refund(refund, _) returned :posted { refund.appeal == id }
    } else {
      identical(@case(id), was)
    }
  }

  // None is left out, unless the task is canceled.
  claim is_canceled returned true or every id in line {
    any send_refund(refund, _) returned _ { refund.appeal == id }
  }

  // They're sent from the front of the line. Those that weren't reached then keep their places,
  // ahead of those that weren't confirmed.
  claim before send_refund(refund, _) { line.get(send_refund.calls.size) == refund.appeal }
  claim send_refund.calls.size <= line.size
    and @unposted.items()
      == line[send_refund.calls.size..]
        + line[..send_refund.calls.size].filter(id => @book.is_owed(id))

  // No refund loses its turn to a send whose time has already run out.
  claim before send_refund(_, _) {
    after send_refund(_, _) returned _ { is_canceled called } and last is_canceled returned false
  }

  // So a result of 0 means that no driver is still owed anything.
  claim result == @book.owed_count()
  claim identical(@untold, old @untold)

  prove line.all_distinct(id => id)
  for turn in 0..@unposted.size {
    invariant send_refund.calls.size == turn
    invariant @unposted.items() == line[turn..] + line[..turn].filter(id => @book.is_owed(id))
    invariant every i in turn..line.size { identical(@case(line[i]), (old self).case(line[i])) }
    invariant every send_refund(sent, _) returned _ { line[..turn].has(sent.appeal) }
    invariant every i in 0..turn {
      any send_refund(sent, _) returned _ { sent.appeal == line[i] }
    }

    // This keeps the proof of which refunds are paid quick.
    invariant every i in 0..turn {
      @book.is_owed(line[i]) != any send_refund(sent, _) returned :posted { sent.appeal == line[i] }
    }

    // Ask the task, since a send that has a time limit of its own can answer `:canceled` too.
    if is_canceled() { break }

    id = @unposted.pop_front() else panic("each turn takes one refund from the line")
    some(:owed(refund)) = @book.status(id) else panic("each unposted refund is owed")
    prove id == line[turn]
    spec earlier = @book
    match send_refund(refund, send) {
      :posted => @book.mark_paid(id)
      :canceled | :failed | :timed_out | :malformed | :cut_short(_) => @unposted.push_back(id)
    }

    proof turn_leaves_the_rest(line, turn, earlier, @book)
  }

  // These keep the proof of which refunds are paid quick, too.
  spec sent_count = send_refund.calls.size
  prove every id, was in old @book.cases {
    if was.status is :owed(_) { line.has(id) and @status(id) is some(:owed(_) | :paid(_)) }
  } by {
    prove line.count(other => other == id) == 1
  }

  prove every id in line[sent_count..] { @book.is_owed(id) and not line[..sent_count].has(id) }
  prove every id in line {
    @book.is_owed(id) != any send_refund(sent, _) returned :posted { sent.appeal == id }
  }

  @unposted.size
}

// A turn changes only its own refund, so the ones that had theirs are still owed or paid as before.
proof fn turn_leaves_the_rest(line: [AppealId], turn: Int, earlier: book.Book, now: book.Book) {
  require 0 <= turn < line.size, line.all_distinct(id => id)
  require now.differs_only_at(earlier, line[turn])
  claim line[..turn + 1].filter(id => now.is_owed(id))
    == line[..turn].filter(id => earlier.is_owed(id))
      + if now.is_owed(line[turn]) { [line[turn]] } else { [] }

  prove every id in line[..turn] { now.is_owed(id) == earlier.is_owed(id) }
  prove line[..turn].filter(id => now.is_owed(id)) == line[..turn].filter(id => earlier.is_owed(id))
  prove line[..turn + 1] == line[..turn] + [line[turn]]
}

// Clears each appeal that is closed or paid, and whose review window ended before that moment.
// Returns how many. They then have no case, status or statement. Their ids stay used, and their
// refunds still count against later appeals for the same trips. Call `tell_drivers` first, since a
// statement that hasn't been given goes too.
pub fn Desk.clear_finished(edit self, ended_before: Moment) -> Size uses nothing {
  spec was = (old @book).cases.values()

  // It takes exactly those appeals, and counts them. The rest are as they were, in the same order.
  claim result == was.count(case => case.is_old(ended_before))
  claim identical(@book.cases.values(), was.filter(case => not case.is_old(ended_before)))
  claim every id, case in old @book.cases {
    if case.is_old(ended_before) {
      @case(id) is none and @status(id) is none and @statement(id) is none
    } else {
      identical(@case(id), case) and @statement(id) == (old self).statement(id)
    }
  }

  claim identical(@unposted, old @unposted)
  claim @untold.items() == (old @untold).items().filter(id => @book.cases.has(id))

  // The harm itself: no driver who is waiting or still owed is forgotten,
  claim every id: AppealId {
    if (old self).status(id) is some(:waiting | :owed(_)) { @status(id) == (old self).status(id) }
  }

  // and no id, segment or part of a trip's charge can be used again.
  claim every id: AppealId {
    @book.has_filed(id) == (old @book).has_filed(id)
      and @book.refund_of(id) == (old @book).refund_of(id)
  }

  claim identical(@book.accounts, old @book.accounts)

  count = @book.clear(ended_before)
  @untold.retain(id => @book.cases.has(id))

  // The waiting appeals have moved up, and the next one to be filed has to come after them.
  var waiting = replace(edit @queue, Heap()).into_list()
  for edit pending in waiting {
    pending.place = @book.cases.position(pending.id) else panic("a waiting appeal isn't cleared")
  }

  @queue = Heap.of(waiting, goes_first)
  count
}

// These three are here for the claims, which can't name a caller's function or one from `tasks`.
fn send_refund(refund: Refund, send: fn(Refund) -> Payments.post) -> Payments.post { send(refund) }
fn tell_driver<E>(told: Statement, tell: fn(Statement) fails E) fails E { tell(told) }
fn is_canceled() -> Bool { tasks.is_canceled() }
