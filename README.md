# appeals

This Stet package handles toll appeals for an operator's back office. A gantry sometimes misreads a
vehicle, and charges a car as a truck. The driver then appeals, and the package works out what
they're owed, sees that it's paid once, and writes them a statement.

An *appeal* names a trip, the segments of road that were charged, and the class that the driver
claims. A *desk* holds all of your appeals. You file each with a *decision*, which is your function
for checking the roadside images. The desk waits out a *review window*, and then runs the decision.
That either closes the appeal, or leaves it owed a refund until your bank confirms the payment.

## Running a back office

Run these commands in an empty folder, with this package's folder in place of PATH. `stet add` ends
by saying that the package needs a grant, which the next command gives it.

```sh
stet new . tool empty --name office
stet add PATH tolls/appeals
echo '  may use Clock, Timer, tasks, clock.sleep_until' >> package.stet
sed 's|^import appeals|import tolls/appeals|' PATH/demo/office.stet > src/office.stet
```

The last one copies [demo/office.stet](demo/office.stet), which keeps a desk in desk.bytes and does
its jobs in a safe order. It files your appeals and saves. Then it repeatedly decides what's due,
saves, tells the drivers, posts the refunds, clears finished appeals after 90 days, and saves again.

Save this as src/main.stet. It's the part that you'll change. Its decision finds a car on the bridge
and can't check the tunnel, so the refund is 2.5 km at 150 - 49 cents, which rounds to 253.

```stet file=src/main.stet
// A back office's own part: its appeals, its decision, its bank and how it tells drivers.

import tolls/appeals { Appeal, Class, Payments, Rate, Refund, Segment, Statement, Verdict }
import io
import net
import runs
import tasks
import ./office

// Rates are cents per kilometre, to two places, and distances are kilometres, to three.
pub fn new_appeal() -> Appeal {
  rates = Map.of_pairs([(Class("truck"), Rate(150)), (Class("car"), Rate(49))])
  bridge = Segment { id: "bridge", distance: 2.5, charged_as: "truck", rates }
  segments = [bridge, Segment { ..bridge, id: "tunnel", distance: 1.5 }]
  Appeal { id: "A-1", trip: "T-17", trip_charge: 600, segments, claimed: "car" }
}

// Look at the roadside images here. This may use your ports, and may wait.
pub fn check_images(_appeal: Appeal) -> Verdict {
  var found = appeals.Findings()
  found["bridge"] = "car"
  :findings(found)
}

// A statement counts as given once this returns. `Console.print` would hide a write that failed.
pub fn print_statement(statement: Statement) {
  tasks.uncanceled(forever, () => io.write_stdout("{statement}\n"))
}

pub data Bank {}

pub Bank is Payments {
  // A refund is sent until you answer :posted, so use refund.appeal as an idempotency key.
  fn post(self, host: net.Host, refund: Refund) -> Payments.post {
    Console.print("{host}: pay {refund.cents} cents for appeal {refund.appeal}")
    :posted
  }
}

fn main() -> u8 {
  office.start(() => with Payments = Bank {} {
    // A desk stores functions, so it lives inside this scope. Their providers go outside it.
    runs.keeping(() => office.handle_appeals([new_appeal()], check_images, print_statement))
  })
}
```

Now let the program use its files, build it and start it.

```sh
stet needs --fix
stet build -o office
./office --new
```

After a second, it prints this and ends.

```text
Statement for appeal A-1
  bridge: misread, found to be car, 253 cents
  tunnel: not checked
Adjustment: 0 cents
Refund: 253 cents
pay.example: pay 253 cents for appeal A-1
```

Give `--new` only the first time, and keep it out of whatever restarts the program. It's an error to
give it when there's a save, or to leave it out when there's none. Either error names desk.bytes,
and nothing is filed, decided, sent or written.

On SIGTERM, an interrupt or a cancel, the back office lets the running decision finish, starts no
other, saves and ends. A refund that is still owed is paid after the restart. If it can't write a
statement, it ends with an error before it pays or clears anything more. It also has two limits:

- **It takes no lock,** so two copies in one folder both decide and send.
- **A bank that hangs holds up its decisions,** by 30 s for each owed refund.

## Using a desk

One task owns a desk, so other tasks pass their appeals to that one. NOTES.md has the finer rules.

| Call | What it does |
|-|-|
| `Desk.new(window)` | It makes an empty desk. |
| `file(appeal, decision)` | It queues an appeal and returns when its window ends, or fails with a `Refusal`. |
| `next_due()`, `wait_until_due()` | They say when the next window ends, or sleep until then. |
| `decide_next()` | It runs one decision that is due. |
| `tell_drivers(tell)` | It calls `tell` with each statement that hasn't been given yet. If that fails, the rest are left for the next call. |
| `post_refunds(send)` | It sends what's owed, and returns how many refunds are left for a later call. |
| `status(id)`, `case(id)`, `statement(id)` | They say what has come of an appeal. Reading a statement doesn't count as giving it. |
| `clear_finished(ended_before)` | It clears old appeals, which nothing else does, and returns how many. |
| `save()`, `Desk.resume(…)` | They carry a desk over a restart. A damaged save fails with `Unreadable`. |

### Decisions and statements

| A decision returns | What each segment counts as |
|-|-|
| `:upheld` | It was misread, and is the claimed class. |
| `:rejected` | It was charged correctly. |
| `:inconclusive` | It wasn't checked. |
| `:findings(found)` | It wasn't checked if `found` has no class for it, was charged correctly if that's the class that was charged, and otherwise was misread, and is the class found. |

Findings are invalid if they name a segment which the appeal doesn't, or a class which its segment
can't be priced at.

To word a statement yourself, read its `lines`, `adjustment` and `refund`. A line's `ruling` is
`:already_refunded(by)`, `:not_checked`, `:charged_correctly` or `:misread(found, cents)`.

- **You can't store a `Statement` as JSON or bytes,** so keep its text or copy its fields.
- **Ids are printed as they are,** so a newline in one adds a line to a statement.

### Keeping a table of findings

Reviewers find things during the window, so a decision has to read your table when it runs. Save
this as src/findings.stet. Each decision then sees all that was recorded before it runs, even across
a restart, and memory grows only in step with the number of appeals.

```stet file=src/findings.stet
// What reviewers have found so far. It's behind a port, so no decision has a copy of it.

import tolls/appeals { Appeal, AppealId, Class, Findings, SegmentId, Verdict }
import io
import json { Json }

pub data Finding { appeal: AppealId, segment: SegmentId, class: Class }
Finding is Json { is_saved = true }

pub shared port Reviews = Table { add, found_for }
pub type Table { found: Map<AppealId, Findings> = Map() }

fn Table.add(edit self, finding: Finding) {
  @found.get_or_insert(finding.appeal, Findings())[finding.segment] = finding.class
}

fn Table.found_for(self, id: AppealId) -> Findings { @found.get(id) else Findings() }

// Reviewers call this. It replaces any earlier finding for that segment of that appeal.
pub fn record(finding: Finding) {
  io.append_lines("findings.jsonl", "{json.encode(finding)}\n")
  Reviews.add(finding)
}

// This is the decision. It reads the table when it runs.
pub fn look_up(appeal: Appeal) -> Verdict { :findings(Reviews.found_for(appeal.id)) }

// A missing file is an error, since an empty table would close each appeal that is waiting.
pub fn load() -> Table {
  var table = Table {}
  for at, line in io.read("findings.jsonl").utf8_lossy().lines() {
    finding = json.decode_saved<Finding>(line) catch _ {
      Log.line("skipping line {at + 1} of findings.jsonl")  // A crash can cut a `record` short.
      continue
    }

    table.add(finding)
  }

  table
}
```

Create an empty findings.jsonl once, make these edits to src/main.stet, and build it as before.

```diff
+import ./findings { Reviews }
 import ./office

-pub fn check_images(_appeal: Appeal) -> Verdict {
-  var found = appeals.Findings()
-  found["bridge"] = "car"
-  :findings(found)
-}
+pub fn check_images(appeal: Appeal) -> Verdict { findings.look_up(appeal) }

-  office.start(() => with Payments = Bank {} {
+  office.start(() => with Payments = Bank {}, Reviews = findings.load() {
```

Reviewers call `findings.record` from any task inside that `with`. What another program adds to the
file isn't seen until a restart.

**Don't hand the table itself to a decision.** A stored decision copies what it's given when it's
filed. The package can't see or change that, and both of these compile with no warning:

- **`desk.file(appeal, look_up(table, _))` misses what's recorded later,** so an appeal that a
  reviewer upholds during its window is closed as inconclusive. The same goes for a decision that
  you give `resume`, and for a table in a `Frozen`.
- **`desk.file(appeal, filed => look_up(table, filed))` copies the table for each appeal,** as the
  first way does too. With findings for each, 4,000 appeals take 3.4 GB.

### Saves

Clearing keeps a save small, though each cleared appeal leaves a few facts in it for good. For
100,000 paid appeals of three segments each, it takes a save from 29 MB to 5.2 MB.

Saves from every earlier release still resume, and core/saves.stet lists their formats. A build from
before there was `tell_drivers` can't read today's, even if you never call it.

- In a save from before `tell_drivers`, each decided appeal counts as told.
- In one from before statements, a refunded appeal has an upheld appeal's statement, and a closed
  one has none.
- One from before checksums is held only to the rules of filing, and to those below that hold for
  every desk. They can't show that a waiting appeal's id, trip, segments, charge or window have
  changed, whether a refund was paid, or how a charge was shared among the refunds that it cut.
  Saving the desk again gives it a checksum.

### Running short of memory

When the program's memory limit (`STET_MEMORY`, or else the container's or the machine's) stops a
decision, one rule says whose fault that was. **If the rest of the program held three fifths of the
limit or more, the program is short of memory.** `decide_next` then panics with a message that says
so, and closes no appeal. That's a crash, so start again with a higher limit. Otherwise the decision
is to blame, and its appeal alone is closed as inconclusive.

The rule can be wrong in both directions:

- A decision that needs more than about a third of the limit can be blamed, though it would have fit
  beside a smaller desk. So set the limit to at least five times what your largest decision needs.
- A decision that takes memory without end isn't blamed if the rest of the program already holds
  three fifths, or if it puts that memory in `Frozen` or shared values, which count as the
  program's. It then ends the program at each start, until you raise the limit or mend the decision.

The desk sees only the program's limit, and only stops that reach it. So don't run it inside a
`tasks.isolated` that limits memory. If a decision catches a `tasks.StopReport` of its own whose
`out_of_shared_memory` is true, have it call `tasks.quit`, since whatever it returns is final.

## What's up to you

- **Fill in each appeal from your own records, and never from the driver's form.** Its segments,
  rates and trip charge are trusted, and nothing checks that a trip's appeals name the same charge.
  Ids have to match exactly, so "T-17" and "t-17" are refunded separately.
- **Name every segment that was misread, and report all that was found.** Leaving out one on which
  the real class costs more raises the refund.
- **Pay once for each `refund.appeal`.** If an answer is lost, the same refund is sent again,
  however much later, so the key mustn't expire.
- **Save before you post or give out a statement, and resume only the latest save, in one desk.** A
  crash undoes whatever wasn't saved. So a decision may run again, a statement may be given again,
  and a cleared appeal may come back and be counted again.
- **Give `resume` a decision that suits every appeal.** A save can't hold decisions, so each appeal
  that was waiting gets that one in place of its own.
- **Archive a statement before its appeal is cleared,** since it goes even if it was never given. So
  clear only once `tell_drivers` has succeeded, and have `tell` fail unless the statement is safely
  out. Whatever reads the back office's output has to keep it.
- **Guard a decision's one try.** The package sets no time limit. A cancel or a deadline reaches a
  decision that is running, and whatever it returns then is final. The back office shields each one
  for a minute in all, or a decision may put one `tasks.uncanceled` around all of its own work.
- **Give a shutdown over a minute.** SIGKILL, or a second Ctrl-C, is a crash. The minute only ends a
  decision's waits, so one that computes for long has to check `tasks.yield_now`.
- **Read standard error.** A decision that panics closes its appeal as inconclusive, unchecked, and
  the runtime reports the panic there. Past 20 in a second, it only counts them in its next report.
- **Don't panic in `send`, in a shared value's `edit` methods or in `atomic`.** Each of those is a
  crash, even inside a decision. A refund whose `send` panicked is sent again after the restart.
- **Don't count on a restart to unblock refunds,** since a save doesn't hold their turns. If each
  run calls `post_refunds` just once, under a deadline, a refund that always hangs keeps the later
  ones unpaid. Put the time limit on each send there, as `Payments.post` does.

## What's proved

The proofs are about one desk and one save. Across a crash, paying only once also depends on the
section above. A task that has run out of time counts as canceled here.

**Filing and deciding**

- An appeal is accepted exactly when its id is new and it has segments, all different, that can be
  priced at the claimed class. It's then never altered, and only clearing removes it.
- A decision is run only by `decide_next`, and only for a waiting appeal whose window has ended, by
  the wall clock. That appeal never waits again, and its outcome never changes, except that an owed
  refund becomes paid.
- `decide_next` decides an appeal whenever one is due, unless its task is canceled. It takes the one
  whose window ended first, and of those that tie, the one that was filed first.
- `next_due` is the end of the earliest waiting appeal's window, and is none only if nothing waits.
  `wait_until_due` returns true only once that moment has come. While an appeal waits, it returns
  false only if its task is canceled or its sleep is cut short.
- An appeal is closed as invalid findings exactly when its findings are invalid. Any other that gets
  no refund is closed as nothing to refund if a segment was misread, or else as rejected if each was
  checked, or else as inconclusive.

**Refunds**

- A refund covers its appeal's misread segments that haven't been refunded yet, and uses up no
  others. Each is worth the rate difference at the class found times the distance, rounded
  separately with halves going up.
- It's the sum of those amounts, but never negative, and is cut to what the trip's earlier refunds
  have left of the charge that its appeal names.
- Only an owed refund is sent, and it counts as paid exactly when the answer is `:posted`.
  `post_refunds` sends each once, but none after its task is canceled, and returns exactly how many
  are still owed.
- Refunds are sent from the front of a line. A new or unconfirmed one goes to the back, and one that
  a call didn't reach keeps its place. `resume` lines them up in the order of filing.

**Statements**

- An appeal has a statement once `decide_next` has decided it, and none while it waits. Each segment
  has a line, in order, which names the appeal that had already refunded it, or else what was found.
- Until its appeal is cleared, no later call changes a statement, and nor does a save and a resume.
- A driver is still to be told until a `tell` has returned from their statement, or their appeal is
  cleared. A `tell_drivers` that succeeds gives each such statement once, in the order of deciding.
  This is proved for a `tell` that only returns or fails.

**Clearing and saving**

- `clear_finished` takes exactly the closed and paid appeals whose windows ended before the moment
  given, and counts them. It runs no decision and uses no port. The other appeals, their order and
  the line of refunds stay as they were.
- A cleared appeal has no status, case or statement, and never comes back. Filing its id again is
  refused, and its refund still counts against its trip's segments and charge.
- `resume` accepts whatever `save` wrote, and has the same appeals in the same order, with the same
  window ends, outcomes and findings, the same cleared ids and refunds, and the same drivers still
  to be told. The proof assumes that a Map is just its entries, in order.
- `resume` refuses what `save` wrote if any one byte of it has changed. The checksum is a CRC-32, so
  it misses damage to several bytes about once in four billion times, and anyone who edits a save on
  purpose can work out a new one.

**Every desk, whatever bytes it was resumed from**

- No two appeals for a trip hold refunds for the same segment, and a trip's refunds add up to no
  more than the highest charge that its refunded appeals name. Both count cleared appeals too.
- A refund covers exactly its appeal's misread segments, apart from those that another refund has.
  It's what they're worth, or less only if the charge that its appeal names is used up. This isn't
  checked once the appeal is cleared, since its rates and findings are gone.
- A statement's lines and adjustment add up exactly to the appeal's refund, or to zero if it has
  none. The adjustment is positive only if the lines' sum is below zero, and negative only if the
  charge that the appeal names is used up.
- If a statement says that another appeal has already refunded a segment, that appeal really has.

## What's only tested

- An appeal gets the decision that you last gave `file` or `resume` for it, even after others are
  cleared, and those two calls never run it.
- A decision's panic ends nothing else, and the memory rule holds under real limits.
- The one-line helpers that the proofs go through do what they say. They call your decision, your
  `send` and your `tell`, look up an appeal, and ask whether the task is canceled. `send` and `tell`
  are called in no other way.
- Over several calls, a refund is sent before any other is sent twice more.
- `wait_until_due` sleeps no longer than it has to, and a statement is printed as shown.
- A save that is cut short is refused, and the section on saves is right about their sizes and about
  older ones.
- The table of findings gives a decision all that was recorded, in the memory that is promised.
- The back office begins a desk only when it's asked to. Through crashes and lost payments, it
  refunds a segment once, and prints each statement after saving its decision and before clearing
  its appeal. A shutdown spoils no decision, and repeats no decision or statement.

The tests also compare a desk with a plain model, run 200,000 appeals, clear 100,000, and time
backlogs of ten shapes. They run the back office in demo/, and test/readme.sh follows this page from
an empty folder and checks that its code is the same. To run every check, use
`stet prove --thorough` and then `stet test --thorough --scripts`.
