# appeals

A Stet package for a toll operator's back office. A driver who was charged as the wrong vehicle
class appeals. The package holds the appeal for a review window, runs your decision once, refunds
the class difference on the segments that were misread, and gives the driver a statement.

## Using it

Run these in an empty folder, with this package's folder in place of PATH.

```sh
stet new . tool empty --name office
stet add PATH tolls/appeals
echo '  may use Clock, Timer, tasks, clock.sleep_until' >> package.stet
```

Save this as src/main.stet. It finds a car on the bridge, and can't check the tunnel. So it refunds
2.5 km at 150 - 49 cents, which is 252.5 and rounds to 253.

```stet file=src/main.stet
// A back office's own part: its appeals, its decision, its bank and how it tells drivers.

import tolls/appeals { Appeal, Class, Payments, Rate, Refund, Segment, Statement, Verdict }
import io
import net
import runs
import tasks
import ./office

// Rates are cents per kilometre, to two places, and distances are kilometres, to three.
pub fn new_appeal() -> Appeal {
  rates = Map.of_pairs([(Class("truck"), Rate(150)), (Class("car"), Rate(49))])
  bridge = Segment { id: "bridge", distance: 2.5, charged_as: "truck", rates }
  segments = [bridge, Segment { ..bridge, id: "tunnel", distance: 1.5 }]
  Appeal { id: "A-1", trip: "T-17", trip_charge: 600, segments, claimed: "car" }
}

// Look at the roadside images here. This may use your ports, and may wait.
pub fn check_images(_appeal: Appeal) -> Verdict {
  var found = appeals.Findings()
  found["bridge"] = "car"
  :findings(found)
}

// A statement counts as given once this returns. `Console.print` would hide a write that failed.
pub fn print_statement(statement: Statement) {
  tasks.uncanceled(forever, () => io.write_stdout("{statement}\n"))
}

pub data Bank {}

pub Bank is Payments {
  // A refund is sent until you answer :posted, so use refund.appeal as an idempotency key.
  fn post(self, host: net.Host, refund: Refund) -> Payments.post {
    Console.print("{host}: pay {refund.cents} cents for appeal {refund.appeal}")
    :posted
  }
}

fn main() -> u8 {
  office.start(() => with Payments = Bank {} {
    // A desk stores functions, so it lives inside this scope. Their providers go outside it.
    runs.keeping(() => office.handle_appeals([new_appeal()], check_images, print_statement))
  })
}
```

Save this as src/office.stet. Both files are in demo/, where the tests run them.

```stet file=src/office.stet
// Runs a desk that is saved in desk.bytes, so that it can be stopped or crash at any point.

import tolls/appeals { Appeal, Decision, Desk, Payments, Statement, Window }
import io
import sockets
import tasks

pub data Settings {
  window: Window = 1s,
  keep_for: Duration = 24h * 90,  // How long a finished appeal stays, from the end of its window.
}

// Reads the command line, and then runs `work` until it ends or a signal cancels it.
pub fn start<E>(work: fn() fails E) -> u8 {
  match Env.args() {
    [] => {}
    [flag] if flag == "--new" => save_new_desk()
    else => return io.report(2, "the only option is --new, which begins a new desk")
  }

  // A shorter grace period could end the program before it has saved.
  _ = sockets.until_signal([:term, :int], grace: forever, work)
  0
}

// Files the new appeals, and carries on until no appeal is waiting and no refund is owed.
pub fn handle_appeals<E>(
  new_appeals: [Appeal],
  take decision: Decision,
  tell: fn(Statement) fails E,
  settings: Settings = Settings {},
  store: fn(Desk) fails io.Error = save_desk,
) {
  var desk = Desk.resume(io.read("desk.bytes"), settings.window, decision)
  for appeal in new_appeals {
    _ = desk.file(appeal, decision) catch refusal { Console.print("refused: {refusal}") }
  }

  store(desk)

  loop {
    desk.tell_drivers(tell)  // This has to come before clearing.
    still_owed = desk.post_refunds(refund => Payments.post("pay.example", refund))
    cleared = desk.clear_finished(ended_before: Clock.now() - settings.keep_for)
    if cleared > 0 { Log.line("cleared {cleared} old appeals") }
    store(desk)  // Save what was told and paid before the wait,

    has_work = if still_owed > 0 { tasks.sleep(1m) is :woke } else { desk.wait_until_due() }
    if not has_work { break }

    decide_due(edit desk)
    store(desk)  // and each decision before the driver is told or its money moves.
  }
}

// Only `--new` calls this. A desk that began whenever its save was out of reach would pay again.
fn save_new_desk() {
  io.update("desk.bytes", saved => {
    if saved is not none { fail io.error("desk.bytes", :exists) }
    Desk.new(0s).save()  // A save doesn't hold the window.
  })
}

// A decision that isn't saved runs again, and `as_cleanup` only works until 5 s after a shutdown.
pub fn save_desk(desk: Desk) {
  tasks.uncanceled(forever, () => io.save("desk.bytes", desk.save()))
}

// A shutdown waits for the decision that is running, which has a minute in all. No other starts,
// since the sleep notices a signal. A sleep of 0s can miss one, and so can `tasks.yield_now`.
fn decide_due(edit desk: Desk) {
  while tasks.sleep(1us) is :woke {
    if tasks.uncanceled(1m, () => desk.decide_next()) is none { break }
  }
}
```

Then build and start it:

```sh
stet needs --fix
stet build -o office
./office --new
```

`--new` begins a new desk, and is an error if there's a save. Without it, the program resumes the
save, and it's an error if that's missing.
Either error names desk.bytes, and nothing is filed, decided, sent or written. Keep `--new` out of
whatever restarts the program. The first start prints this:

```text
Statement for appeal A-1
  bridge: misread, found to be car, 253 cents
  tunnel: not checked
Adjustment: 0 cents
Refund: 253 cents
pay.example: pay 253 cents for appeal A-1
```

| Call | What it does |
|-|-|
| `Desk.new(window)` | Makes an empty desk. One task owns it, so other tasks pass their appeals to that one. |
| `file(appeal, decision)` | Queues an appeal and returns when its window ends, or fails with a `Refusal`. |
| `next_due()`, `wait_until_due()` | Say when the next window ends, or sleep until then. |
| `decide_next()` | Runs one decision that is due. The appeal is then closed, or its refund is owed. |
| `tell_drivers(tell)` | Calls `tell` with each statement that hasn't been given yet. If that fails, the rest are left for the next call. |
| `post_refunds(send)` | Sends what's owed, in turn, and returns how many are still owed. Call it again for those. |
| `status(id)`, `case(id)` | Say what has come of an appeal. |
| `statement(id)` | Gives a decided appeal's `Statement`. A waiting, unknown or cleared appeal has none. |
| `clear_finished(ended_before)` | Clears each closed or paid appeal whose window ended before that moment, and returns how many. |
| `save()`, `Desk.resume(…)` | Carry the appeals, refunds and statements over a restart, and which statements have been given. A damaged save fails with `Unreadable`. |

NOTES.md has the rules.

### Verdicts, findings and statements

| A decision returns | What each segment counts as |
|-|-|
| `:upheld` | Misread, at the claimed class. |
| `:rejected` | Charged correctly. |
| `:inconclusive` | Not checked. |
| `:findings(found)` | Not checked if `found` has no class for it, charged correctly if it has the one that was charged, and otherwise misread at the one that it has. |

Only misread segments are refunded and used up, so the others can be appealed again. Findings that
name a segment which the appeal doesn't, or a class which its segment can't be priced at, close the
appeal as `:invalid_findings`.

To word a statement yourself, read its `lines`, `adjustment` and `refund`. A line's `ruling` is
`:already_refunded(by)`, `:not_checked`, `:charged_correctly` or `:misread(found, cents)`. The
adjustment is negative if the trip's charge cut the lines' sum, and positive if that was below zero.

Older saves still resume. A refunded appeal in one has an upheld appeal's statement, and a closed
one has none. Each appeal that was decided in a save from before `tell_drivers` counts as told.

### Keeping a table of findings

Reviewers find things during the window, so a decision has to read your table when it runs. Put this
in findings.stet. Each decision then sees all that was recorded before it runs, even across a
restart, and memory grows only in step with the number of appeals.

```stet file=src/findings.stet
// What reviewers have found so far. It's behind a port, so no decision has a copy of it.

import tolls/appeals { Appeal, AppealId, Class, Findings, SegmentId, Verdict }
import io
import json { Json }

pub data Finding { appeal: AppealId, segment: SegmentId, class: Class }
Finding is Json { is_saved = true }

pub shared port Reviews = Table { add, found_for }
pub type Table { found: Map<AppealId, Findings> = Map() }

fn Table.add(edit self, finding: Finding) {
  @found.get_or_insert(finding.appeal, Findings())[finding.segment] = finding.class
}

fn Table.found_for(self, id: AppealId) -> Findings { @found.get(id) else Findings() }

// Reviewers call this. It replaces any earlier finding for that segment of that appeal.
pub fn record(finding: Finding) {
  io.append_lines("findings.jsonl", "{json.encode(finding)}\n")
  Reviews.add(finding)
}

// This is the decision. It reads the table when it runs.
pub fn look_up(appeal: Appeal) -> Verdict { :findings(Reviews.found_for(appeal.id)) }

// A missing file is an error, since an empty table would close each appeal that is waiting.
pub fn load() -> Table {
  var table = Table {}
  for at, line in io.read("findings.jsonl").utf8_lossy().lines() {
    finding = json.decode_saved<Finding>(line) catch _ {
      Log.line("skipping line {at + 1} of findings.jsonl")  // A crash can cut a `record` short.
      continue
    }

    table.add(finding)
  }

  table
}
```

Create an empty findings.jsonl once, make these edits to src/main.stet, and build it as before.
Reviewers call `findings.record` from any task inside that `with`. What another program adds to the
file isn't seen until a restart.

```diff
+import ./findings { Reviews }
 import ./office

-pub fn check_images(_appeal: Appeal) -> Verdict {
-  var found = appeals.Findings()
-  found["bridge"] = "car"
-  :findings(found)
-}
+pub fn check_images(appeal: Appeal) -> Verdict { findings.look_up(appeal) }

-  office.start(() => with Payments = Bank {} {
+  office.start(() => with Payments = Bank {}, Reviews = findings.load() {
```

**Don't hand the table itself to a decision.** A stored decision copies what it's given when it's
filed. The package can't see or change that, and both of these compile with no warning:

- **`desk.file(appeal, look_up(table, _))` misses what's recorded later.** It sees the table as it
  was at filing, so an appeal that a reviewer upholds during its window is closed as inconclusive.
  The same goes for a decision that you give `resume`, and for a table in a `Frozen`.
- **`desk.file(appeal, filed => look_up(table, filed))` copies the table for each appeal,** as the
  first way does too. With findings for each, 4,000 appeals take 3.4 GB.

### Clearing old appeals

Nothing is cleared until you call `clear_finished`, as the loop above does with
`Clock.now() - 24h * 90`. An appeal that is waiting or still owed its refund stays, whatever moment
you give. A cleared one has no status, case or statement, even if that was never given, so call
`tell_drivers` first.

The desk still keeps a cleared appeal's id, and the trip, charge, segment ids and cents of its
refund. So filing that id again fails with `:already_filed`, even though it has no status, and a
later appeal for the trip can't get the same segments or money. For 100,000 paid appeals of three
segments each, clearing takes a save from 28.7 MB to 5.2 MB.

A build from before there was `tell_drivers` can't read a newer save, even if you never call it.

### Running short of memory

When the program's memory limit (`STET_MEMORY`, or else the container's or the machine's) stops a
decision, one rule says whose fault that was. **If the rest of the program held three fifths of the
limit or more, the program is short of memory.** `decide_next` then panics with a message that says
so, and closes no appeal. That's a real crash, so start again with a higher limit, and the decisions
that weren't saved run again. Otherwise the decision is to blame, and its appeal alone is closed as
inconclusive.

The rule can be wrong in both directions:

- A decision that needs more than about a third of the limit can be blamed, though it would have fit
  beside a smaller desk. So set the limit to at least five times what your largest decision needs.
- A decision that takes memory without end isn't blamed if the rest of the program already holds
  three fifths, or if it puts that memory in `Frozen` or shared values, which count as the
  program's. It then ends the program at each start, until you raise the limit or mend the decision.

The desk sees only the program's limit, and only stops that reach it. So don't run it inside a
`tasks.isolated` that limits memory. If a decision catches a `tasks.StopReport` of its own whose
`out_of_shared_memory` is true, have it call `tasks.quit`, since whatever it returns is final.

## What's proved

A task that has run out of time counts as canceled here.

- A refund covers its appeal's misread segments that haven't been refunded yet. Each is worth the
  rate difference at the class found times the distance, rounded separately with halves going up.
  The refund uses up just those segments, and never one that wasn't checked.
- A refund is the sum of those amounts, but never negative. It's cut to what the trip's earlier
  refunds have left of the charge that its appeal names.
- An appeal is closed as invalid findings exactly when its findings are invalid. Any other that gets
  no refund is closed as nothing to refund if a segment was misread, or else as rejected if each was
  checked, or else as inconclusive.
- An appeal has a statement once `decide_next` has decided it, and none while it waits. Each segment
  has a line, in order, which names the appeal that had already refunded it, or else what was found.
- A decided appeal's driver is still to be told until `tell_drivers` has given their statement to a
  `tell` that returned, or the appeal is cleared. A call that succeeds gives every such statement,
  in the order of deciding, and leaves none to be given again.
- Until its appeal is cleared, no later call changes a statement, and nor does a save and a resume.
- An appeal is accepted exactly when its id is new and it has segments, all different, that can be
  priced. It's then never altered, and only `clear_finished` removes it.
- `clear_finished` takes exactly the closed and paid appeals whose windows ended before the moment
  given, and returns how many. So it never takes one that is waiting or owed. It runs no decision
  and uses no port. The other appeals, their order and the line of refunds stay as they were.
- A cleared appeal has no status, case or statement, and never comes back. Its id stays used, and
  its refund still counts against its trip's segments and charge.
- A stored decision is run only by `decide_next`, and only for a waiting appeal whose window has
  ended, by the wall clock. That appeal never waits again, and its outcome never changes, except
  that an owed refund becomes paid.
- `decide_next` decides an appeal whenever one is due, unless its task is canceled. It takes the one
  whose window ended first, and of those that tie, the one that was filed first.
- `next_due` is the end of the earliest waiting appeal's window, and is none only if nothing waits.
  `wait_until_due` returns true only once that moment has come. While an appeal waits, it returns
  false only if its task is canceled or its sleep is cut short.
- Only an owed refund is sent, and it counts as paid exactly when the answer is `:posted`.
  `post_refunds` sends each owed refund once, unless its task is canceled, and returns exactly how
  many are still owed.
- Refunds take turns. One joins the back of the line when it becomes owed, and they're sent from the
  front. One that isn't confirmed goes to the back, and one that a call didn't reach keeps its
  place. None is sent once the task is canceled. `resume` lines them up in the order of filing.
- `resume` accepts whatever `save` wrote. It has the same appeals in the same order, with the same
  window ends, outcomes and findings, the same cleared ids and refunds, and the same drivers still
  to be told.
- `resume` refuses what `save` wrote if any one byte of it has changed.

These five hold for every desk, whatever bytes it was resumed from. They count the refunds of
cleared appeals too, except where they say otherwise.

- No two appeals for a trip hold refunds for the same segment.
- A trip's refunds add up to no more than the highest charge that its refunded appeals name.
- A refund covers exactly its appeal's misread segments, apart from those that another refund has.
  It's what they're worth at the classes found, or less only if the charge that its appeal names is
  used up. This isn't checked once the appeal is cleared, since its rates and findings are gone.
- A statement's lines and adjustment add up exactly to the appeal's refund, or to zero if it has
  none. The adjustment is positive only if the lines' sum is below zero, and negative only if the
  charge that the appeal names is used up.
- If a statement says that another appeal has already refunded a segment, that appeal really has.

### Where the proofs stop

- The proofs are about one desk and one save. A crash undoes what wasn't saved, so a decision can
  run again and a cleared appeal can come back. That no money moves twice then also rests on what's
  up to you, below.
- `tell_drivers` is proved for a `tell` that only returns or fails. That it's called after a save
  and before clearing is up to the back office, and is only tested.
- A save can't hold decisions. After a restart, every appeal that was waiting gets the one decision
  that you give `resume`, in place of its own.
- An appeal that is decided may never have been checked. If its decision panics or uses up the
  memory by itself, it's closed as inconclusive.
- Trips and segments go by their exact ids, so "T-17" and "t-17" are refunded separately. Nothing
  checks that the appeals for one trip name the same charge.
- The checksum is a CRC-32. It can miss damage to several bytes, about once in four billion times,
  and anyone who edits a save on purpose can work out a new one.
- A save from before there was a checksum is held only to the five rules above, and to the rules of
  filing. They can't show that a waiting appeal's id, trip, segments, charge or window have changed,
  whether a refund was paid, or how a charge was shared among the refunds that it cut. Saving the
  desk again gives it a checksum.
- The proof that `resume` reads back a save assumes that a Map is just its entries, in order.

## What's only tested

- That an appeal gets the decision that you last gave `file` or `resume` for it, even after others
  are cleared, and that those two calls never run it.
- That a decision which panics counts as inconclusive, and ends nothing else.
- That a program which is short of memory ends, and closes no appeal. test/memory.sh runs the back
  office above under real limits.
- The one-line helpers that call your decision, your `send` and your `tell`, whose calls the proofs
  count, and that the last two are called in no other way.
- The helpers that look up an appeal or ask whether the task is canceled.
- That over several calls, a refund is sent before any other is sent twice more.
- That `wait_until_due` sleeps no longer than it has to.
- That a save which is cut short is refused.
- That a save with no checksum or no statements still resumes, and which statements it then has.
- That the appeals which were decided in an older save count as told.
- How a statement is printed.
- How much clearing shrinks a save.
- That the table of findings above gives a decision all that was recorded, in memory that goes by
  the number of appeals. demo/findings.stet is that code, and test/readme.sh checks that it is.
- That the back office above begins a desk only when it's asked to, and never over a save.
- That the back office above prints each statement after saving its decision and before clearing its
  appeal, wherever it crashes, and that a shutdown repeats none. test/telling.sh tries each step.
- That the back office above refunds a segment once, through crashes and lost payments,
  and that a shutdown neither spoils a decision nor has it run twice. test/running.sh sends it
  real signals.

The tests also compare a desk with a plain model, run 200,000 appeals, clear 100,000, and time
backlogs of ten shapes, with verdicts and with findings.

## What's up to you

- **Fill in each appeal from your own records, and never from the driver's form.** Its segments,
  rates and trip charge are trusted. Name every segment that was misread, and report all that
  was found, since leaving out one on which the real class costs more raises the refund.
- **Pay once for each `refund.appeal`.** If an answer is lost, the same refund is sent again,
  however much later, so the key mustn't expire.
- **Save before you post or give out a statement, and resume only the latest save, in one desk.** A
  desk knows only what was saved, so a decision that a crash kept from being saved runs again after
  the restart.
- **Archive a statement before its appeal is cleared.** The desk can't give it again. So clear only
  once `tell_drivers` has succeeded, and have `tell` fail unless the statement is safely out. The
  program above stops if it can't write one, but what reads its output has to keep them.
- **Expect repeats after a crash.** Only a save makes telling and clearing last, so the same
  statement may be given again, and the same appeals may be cleared and counted again.
- **Guard a decision's one try, as `decide_due` does.** The package sets no time limit. A cancel or
  a deadline reaches a decision that is running, and whatever it returns then is final. A decision
  may shield itself instead, with one call of `tasks.uncanceled` around all of its work.
- **Give a shutdown over a minute.** SIGKILL, or a second Ctrl-C, is a crash. The minute only ends a
  decision's waits, so one that computes for long has to check `tasks.yield_now`.
- **Read standard error.** A decision that panics closes its appeal as inconclusive, and the runtime
  reports the panic there. Past 20 in a second, it only counts them in its next report.
- **Keep work that may panic out of a shared value's `edit` methods, and out of `atomic`.** Nothing
  can contain a panic there, so it's a real crash even in a decision.
- **Don't let your `send` panic.** That's a real crash too. The refund stays owed in the last save,
  and is sent again after the restart.
- **Don't count on a restart to unblock refunds.** They take turns only on a running desk. A save
  doesn't hold the line, so a resumed desk starts again in the order of filing. If each run calls
  `post_refunds` just once, under a deadline, a refund that always hangs still keeps the later ones
  unpaid. Put the time limit on each send there, as `Payments.post` does.
