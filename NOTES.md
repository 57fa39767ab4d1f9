# Notes

## Open questions
- **Does a garment that fits for only part of a month count for that month?** Here it does, if it
  fits on any day of the month that's still to come. That can hide a gap, as when every sleepsuit
  is outgrown on the 2nd. So the program also warns of the month's leanest day, whenever that day
  is worse than the shortage says.
- **What happens after the growth estimate ends?** Nothing is guessed. A garment that hasn't been
  outgrown by then is kept, since its remaining fitting dates aren't all known.
- **And before it starts?** Its first row is taken as the birth or the due date, so nothing is worn
  or wanted before that.
- **Where do seasons and wanted counts come from?** SPEC.md doesn't say. Both depend on the family
  and where it lives, so the parents list them too.
- **Which bag is "next"?** The unopened one with something to wear soonest, whether or not that kind
  of garment is short. The parents mark bags as opened.

## Rules that must always hold
1. Whether a garment fits depends on its maker's length range, and never on the age on its label.
2. We're never told to pass along something that the baby could still wear in its season, even
   after our estimate ends.
3. A month's shortage is what we want minus the garments that suit that month, and never below zero.
4. Nothing that we're told to pass along is counted on for any month.
5. The bag to open next is one we haven't opened, and no other unopened bag is needed sooner.
6. A mistake in our lists is pointed out by file and line. No row is skipped or guessed at, and the
   lists are never changed.

## Other rules
