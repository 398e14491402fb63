# Notes

## Rules that must always hold
These hold whether a decision gives a verdict or findings, and whatever has been cleared.

1. I get back the class rate difference times the distance, at the class that my review found. Each
   segment is rounded to the cent separately, and halves go up.
2. A refund is never negative, and a trip's refunds never add up to more than it was charged.
3. No segment of a trip is refunded by two appeals, and one that wasn't checked can still be
   appealed.
4. My appeal isn't decided before its review window has ended.
5. My appeal is decided at most once, and its outcome never changes. No panic or orderly shutdown
   makes a decision run twice.
6. A refund that I'm owed is neither forgotten nor paid twice. On a running desk, it's sent before
   any other is sent twice more.
7. Whatever another appeal's decision does, short of never returning, mine is still decided.
8. My appeal is never closed because the back office as a whole ran short of memory. This outranks
   rule 7, so a decision that fills the memory with `Frozen` values ends the program, and closes no
   appeal.
9. My statement's lines and adjustment add up exactly to my refund, and no later appeal, payment or
   restart changes it.
10. Clearing takes exactly the closed and paid appeals whose windows ended before the moment given,
    and says how many. So mine is never cleared while it's waiting, or while I'm owed its refund.
11. I'm given my statement before my appeal is cleared, whatever crashes. It's the back office that
    keeps this rule, by telling first. `clear_finished` takes a finished appeal even if its driver
    is untold.

## Other rules
Neither SPEC.md nor README.md gives these.

### Refunds
- Each appeal is judged by the rates and the trip charge that were filed with it, even if an earlier
  appeal for that trip named others.
- A segment can be priced at a class if it has rates for that class and for the one charged, and the
  difference fits in 64 bits of cents. A statement's adjustment is exact even if it doesn't fit.
- The class found may be cheaper than the claimed one, or dearer than the charged one. "Never below
  zero" is about a refund's sum, so a segment on which the claimed or found class costs more lowers
  the refund. A negative half cent goes up: -2.5 becomes -2.
- A refund uses up every segment that it covers, even if one is worth nothing or less, or the trip's
  charge cut the sum. A closed appeal uses up none, so the driver can appeal again under a new id.
- A refund that can't be posted stays owed for as long as that lasts. It delays the others only by
  the time that its send takes.

### Decisions
- A window has ended at its last instant, so an appeal with a window of zero is due at once.
- Upheld counts a segment as misread even if it was charged as the claimed class.
- What was found on a segment that is already refunded doesn't show in the statement. It still
  counts toward whether the findings are valid, and toward the reason that the appeal is closed.
- Invalid findings aren't kept, and count each segment as not checked.
- `Verdict` has no `all`, since its findings hold a value. A caller lists the three plain verdicts.
- A decision that the runtime stops for a reason other than memory counts as one that panicked, and
  each of its segments as not checked. The package logs nothing, and the runtime's report doesn't
  name the appeal.
- Outside a call of `tasks.uncanceled`, from 5 s after a cancel, a decision is stopped once it has
  tried to wait or shield 1,000 more times.

### Clearing and saves
- Of a cleared appeal, a save keeps only the id, and if it was paid, the trip, the trip's charge,
  the refunded segments' ids and the cents. For a paid appeal of three segments that's about 50
  bytes, and at most a third of its size before. A running desk keeps the same, and also the trip of
  one that wasn't paid. Statements, old and new, still name a cleared appeal as the one that
  refunded a segment.
- Besides a save that is damaged or breaks a rule in README.md, `resume` refuses one in which an id
  is used twice, counting the cleared ones, or a closed appeal's reason doesn't follow from what was
  found.

### README.md's back office
- It saves a new desk before it files anything, so the start after a crash is an ordinary one. A
  link that leads to nothing counts as no save, and `--new` saves through it.
- Its table of findings never forgets one, even when its appeal is cleared. A finding counts once
  `record` has returned.
