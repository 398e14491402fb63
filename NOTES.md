# Notes

## Open questions for the owner
- **Does "never below zero" apply to each segment, or to the refund?** The spec calls a refund the
  sum over the segments, so only that sum is kept from going below zero. A segment on which the
  claimed class costs more lowers the refund. Only the segments that an appeal names are counted, so
  name all that were misread: one that leaves such a segment out gets more.
- **Which way does a negative half cent go?** Up, as the spec says, which favours the driver: -2.5
  becomes -2.
- **Is the trip's charge a limit on each refund, or on all of them together?** On all together, so
  that several appeals can't get back more than was paid.
- **Does "at most once" have to hold through a crash?** The spec doesn't mention restarts. A
  decision that ran but wasn't saved runs again after one. No money has moved for it, as long as the
  back office saves before it posts. If the decision itself panics, it does so again after each
  restart, and no later appeal is decided. The alternative is to save that a decision has begun, and
  close its appeal after a crash. That costs a save for each decision, and some drivers their
  appeal.
- **Should a shutdown close the appeal that is being decided?** At present the decision sees the
  cancel, and what it returns is final, which will usually be "inconclusive". The alternatives are
  to hold up the shutdown, or to give the decision a second try.
- **How long should a save with no checksum be accepted?** For good, at present, since refusing one
  would lose its appeals. Damage to one can go unnoticed, so stop once every desk has saved again.
- **When may a desk forget a trip?** Never, at present, since a refund has to keep later appeals
  from repeating it. So each save writes the whole history. A last day for appeals would allow it.

## Rules that must always hold
1. I get back the class rate difference times the distance, with each segment rounded to the cent
   separately and halves going up.
2. An appeal never costs me money: a refund is never negative.
3. A trip's refunds never add up to more than it was charged.
4. My appeal isn't decided before its review window has ended.
5. My appeal is decided at most once, and its outcome never changes.
6. No segment of a trip is refunded by two appeals.
7. A refund that I'm owed is neither forgotten nor paid twice.

## Other rules
- Appeals may overlap. The first to be refunded takes the shared segments, and a later one gets only
  the rest. A refund that was cut by the trip's charge still uses up all of its segments.
- An appeal that is rejected, is inconclusive or comes to nothing is closed, and uses up no segment.
  The driver can appeal again, under a new id.
- Each appeal is judged by the rates and the trip charge that were filed with it, even if an earlier
  appeal for that trip named others.
- A window has ended at its last instant, so an appeal with a window of zero is due at once.
- Appeals are decided in the order that their windows end, and then in the order of filing.
- An appeal is refused if its id has been used, if it has no segments or repeats one, if a segment
  lacks the rate for either class, or if a segment's difference doesn't fit in 64 bits of cents.
- A refund that can't be posted stays owed for as long as that lasts. It delays the others only by
  the time that its send takes.
- A save carries a CRC-32, and `resume` refuses it if that's wrong. Saves from before there was one
  still resume, but a build from before then can't read a newer save.
- `resume` refuses a refund that isn't for its own appeal's segments, that leaves out one that no
  other refund has, or that isn't what they're worth. It may be less only if the charge that its
  appeal names has been used up.
