# Notes

## Open questions for the owner
- **Is it enough that a decision keeps its time if it shields itself in one call?** Containing a
  panic puts the decision under one of the runtime's rules, which a package can't lift. From 5 s
  after a cancel, it's stopped once it has tried to wait, or called `tasks.uncanceled`, 1,000 more
  times. What's inside one `tasks.uncanceled` doesn't count, however long it takes.
- **Should the package log each appeal whose decision panics?** The runtime's report has the message
  and the line but not the appeal, and past 20 in a second it only counts them. A line of the
  package's own would have every back office add `Log` to its grant, so there's none.

## Rules that must always hold
1. I get back the class rate difference times the distance, with each segment rounded to the cent
   separately and halves going up.
2. An appeal never costs me money: a refund is never negative.
3. A trip's refunds never add up to more than it was charged.
4. My appeal isn't decided before its review window has ended.
5. My appeal is decided at most once, and its outcome never changes.
6. No segment of a trip is refunded by two appeals.
7. A refund that I'm owed is neither forgotten nor paid twice.
8. Whatever another appeal's decision does, short of never returning, mine is still decided.
9. No panic or orderly shutdown makes a decision run twice.
10. On a running desk, a refund that I'm owed is sent before any other is sent twice more.

## Other rules
- "Never below zero" is about a refund's sum, so a segment on which the claimed class costs more
  lowers the refund. A negative half cent goes up: -2.5 becomes -2.
- A trip's charge limits all of its refunds together.
- An appeal's segments, rates and trip charge are trusted. Only the segments that it names count.
- Appeals may overlap. The first to be refunded takes the shared segments, and a later one gets only
  the rest. A refund that was cut by the trip's charge still uses up all of its segments.
- A decision that panics has had its one try, and its appeal is inconclusive. So is one that the
  runtime stops for another reason, such as running out of memory. But a panic in a shared value's
  `edit` method, or in `atomic`, always ends the program, and counts as a real crash.
- The package sets no time limit on a decision. A cancel or a deadline reaches it, unless it's
  shielded, and what it returns then is final.
- On SIGTERM, an interrupt or a cancel, README.md's back office lets the running decision finish,
  starts no other, saves and ends. Each decision has a minute in all, shutdown or not. A refund that
  is still owed is paid after the restart.
- An appeal that is rejected, is inconclusive or comes to nothing is closed, and uses up no segment.
  The driver can appeal again, under a new id.
- Each appeal is judged by the rates and the trip charge that were filed with it, even if an earlier
  appeal for that trip named others.
- A window has ended at its last instant, so an appeal with a window of zero is due at once.
- Appeals are decided in the order that their windows end, and then in the order of filing.
- An appeal is refused if its id has been used, if it has no segments or repeats one, if a segment
  lacks the rate for either class, or if a segment's difference doesn't fit in 64 bits of cents.
- A refund that can't be posted stays owed for as long as that lasts. It delays the others only by
  the time that its send takes. A call of `post_refunds` that is already canceled or out of time
  sends nothing, so no refund loses its turn.
- After a real crash, a decision that wasn't saved may run again. No money has moved for it, since
  the back office saves before it posts.
- A desk forgets nothing, so each save writes the whole history.
- A save carries a CRC-32, and `resume` refuses it if that's wrong. A save from before there was one
  is accepted for good, but a build from before then can't read a newer save.
- `resume` refuses a refund that isn't for its own appeal's segments, that leaves out one that no
  other refund has, or that isn't what they're worth. It may be less only if the charge that its
  appeal names has been used up.
