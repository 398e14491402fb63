# Notes

## Open questions for the owner
- **Should `clear_finished` itself leave an appeal whose driver hasn't been told?** It doesn't,
  since rule 14 says that it takes every finished one, and a caller that only uses `statement` would
  never clear anything again. So rule 16 rests on the back office, which tells before it clears.
- **Is it acceptable that a decision which fills the memory with `Frozen` values ends the program?**
  The runtime counts those as the whole program's, so rules 8 and 15 clash there. Rule 15 is kept,
  since an error loses nothing, and a closed appeal is closed for good. Telling the two apart would
  take a limit on each decision's memory, which the owner would have to choose.

## Rules that must always hold
1. I get back the class rate difference times the distance, with each segment rounded to the cent
   separately and halves going up.
2. An appeal never costs me money: a refund is never negative.
3. A trip's refunds never add up to more than it was charged.
4. My appeal isn't decided before its review window has ended.
5. My appeal is decided at most once, and its outcome never changes.
6. No segment of a trip is refunded by two appeals.
7. A refund that I'm owed is neither forgotten nor paid twice.
8. Whatever another appeal's decision does, short of never returning, mine is still decided.
9. No panic or orderly shutdown makes a decision run twice.
10. On a running desk, a refund that I'm owed is sent before any other is sent twice more.
11. I'm refunded for a segment only at the class that its review found, and one that wasn't checked
    can still be appealed.
12. My statement's lines and adjustment add up exactly to my refund, and no later appeal, payment or
    restart changes it.
13. My appeal is never cleared while it's waiting, or while I'm still owed its refund.
14. Clearing takes exactly the finished appeals whose windows ended before the moment given, and
    says how many.
15. My appeal is never closed because the back office as a whole ran short of memory.
16. I'm given my statement before my appeal is cleared, whatever crashes.

These hold whether a decision gives a verdict or findings, and whatever has been cleared.

## Other rules
- "Never below zero" is about a refund's sum, so a segment on which the claimed or found class costs
  more lowers the refund. A negative half cent goes up: -2.5 becomes -2.
- A trip's charge limits all of its refunds together.
- An appeal's segments, rates and trip charge are trusted. Only the segments that it names count.
- Findings are a fourth case of `Verdict`, so there's no `Verdict.all`. Callers list the three plain
  verdicts themselves, and handle findings as a fourth.
- The class found may be cheaper than the claimed one, or dearer than the charged one.
- Upheld counts a segment as misread even if it was charged as the claimed class. A panic and
  invalid findings count each segment as not checked.
- A refund covers the misread segments that no other appeal has refunded, and uses up only those. It
  uses up all of them, even if one is worth nothing or less, or the trip's charge cut the sum.
- If no segment is misread, the appeal is closed as rejected when all were checked, and otherwise as
  inconclusive. If one is, and the refund comes to nothing, it's closed as nothing to refund. This
  goes by what was found on all of the appeal's segments, even those that were already refunded.
- Findings are invalid if they name a segment that the appeal doesn't, a class that has no rate on
  its segment, or a difference that doesn't fit in 64 bits of cents, even on a segment that was
  already refunded. The appeal is then closed as invalid findings, and they aren't kept.
- If another appeal had refunded a segment when this one was decided, its line in the statement
  names that one, whatever was found now.
- A statement's adjustment is exact, even if it doesn't fit in 64 bits.
- A decision that panics has had its one try, and its appeal is inconclusive. So is one that the
  runtime stops for another reason, such as using up the memory by itself. But a panic in a shared
  value's `edit` method, or in `atomic`, always ends the program, and counts as a real crash. So
  does a `send` that panics, and a program that is short of memory, by README.md's rule.
- The package logs nothing. The runtime's report of a decision's panic doesn't name the appeal.
- The package sets no time limit on a decision. A cancel or a deadline reaches it, unless it's
  shielded, and what it returns then is final.
- A decision keeps its time if it shields itself in one call of `tasks.uncanceled`. Outside such a
  call, from 5 s after a cancel, it's stopped once it has tried to wait or shield 1,000 more times.
- On SIGTERM, an interrupt or a cancel, README.md's back office lets the running decision finish,
  starts no other, saves and ends. Each decision has a minute in all, shutdown or not. A refund that
  is still owed is paid after the restart.
- README.md's back office saves a new desk before it files anything, so the start after a crash is
  an ordinary one. A link that leads to nothing counts as no save, and `--new` saves through it.
- Statements are given in the order of deciding, and reading one with `statement` doesn't count as
  giving it. If README.md's back office can't write one, it ends with an error before it pays or
  clears anything more.
- README.md's table of findings never forgets one, even when its appeal is cleared. A finding counts
  once `record` has returned. A line of its file that can't be read is logged and skipped.
- A closed appeal uses up no segment. The driver can appeal again, under a new id.
- Each appeal is judged by the rates and the trip charge that were filed with it, even if an earlier
  appeal for that trip named others.
- A window has ended at its last instant, so an appeal with a window of zero is due at once.
- Appeals are decided in the order that their windows end, and then in the order of filing.
- An appeal is refused if its id has been used, if it has no segments or repeats one, if a segment
  lacks the rate for either class, or if a segment's difference doesn't fit in 64 bits of cents.
- A refund that can't be posted stays owed for as long as that lasts. It delays the others only by
  the time that its send takes. A call of `post_refunds` that is already canceled or out of time
  sends nothing, so no refund loses its turn.
- After a real crash, a decision that wasn't saved may run again. No money has moved for it, since
  the back office saves before it posts.
- An appeal is finished once it's closed, for any reason, or paid, even in an older save. Nothing is
  cleared unless the back office asks, and it may give any moment. An appeal whose window ended
  exactly then stays. Clearing runs no decision, sends no payment, and changes no appeal's turn.
- A cleared appeal has no status, details or statement, and no later call counts it again.
- A cleared appeal's id stays used, so filing it again is refused as already filed.
- A cleared appeal's refund still uses up its segments, and its share of the trip's charge. Other
  appeals' statements, old and new, still name it as the one that refunded them.
- A cleared appeal's id and refund are kept for good, since rules 3, 5, 6 and 7 need them. So saves
  still grow, by about 50 bytes for each paid appeal of three segments.
- Of a cleared appeal, a save keeps only the id, and if it was paid, the trip, the trip's charge,
  the refunded segments' ids and the cents. For an appeal of three segments, that's at most a third
  of the size. A running desk keeps the same, and also remembers the trip of one that wasn't paid.
- A save carries a CRC-32, and `resume` refuses it if that's wrong. A save from before there was one
  is accepted for good, but a build from before then can't read a newer save.
- An appeal that was closed before there were statements never gets one. A build from before then
  can't read a newer save.
- `resume` refuses a refund that isn't for exactly its appeal's misread segments, apart from those
  that another refund has, or that isn't what they're worth at the classes found. It may be less
  only if the charge that its appeal names has been used up.
- `resume` also refuses a closed appeal whose reason doesn't follow from what was found, and a
  statement which says that an appeal refunded a segment that it didn't.
- A cleared refund's rates are gone, so `resume` can't check its price. It still refuses a save in
  which, counting what was cleared, an id is used twice, a segment is refunded twice, or a trip's
  refunds exceed its charge.
