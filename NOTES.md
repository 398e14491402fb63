# Notes

## Open questions for the owner
- **Does "never below zero" apply to each segment, or to the refund?** The spec calls a refund the
  sum over the segments, so only that sum is kept from going below zero. A segment on which the
  claimed class costs more lowers the refund. Only the segments that an appeal names are counted, so
  name all that were misread.
- **Which way does a negative half cent go?** Up, as the spec says, which favours the driver: -2.5
  becomes -2.
- **Is the trip's charge a limit on each refund, or on all of them together?** On all together, so
  that several appeals can't get back more than was paid.

## Rules that must always hold
1. I get back the class rate difference times the distance, with each segment rounded to the cent
   separately and halves going up.
2. An appeal never costs me money: a refund is never negative.
3. A trip's refunds never add up to more than it was charged.
4. My appeal isn't decided before its review window has ended.
5. My appeal is decided at most once, and its outcome never changes.
6. No segment of a trip is refunded by two appeals.
7. A refund that I'm owed is neither forgotten nor paid twice.
