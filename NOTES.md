# Notes

## Open questions
None.

## Rules that must always hold
1. Whether a garment fits depends on its maker's length range, and never on the age on its label.
2. We're never told to pass along something that the baby could still wear in its season, even
   after our estimate ends.
3. A month's shortage is what we want minus the garments that suit that month, and never below zero.
4. Nothing that we're told to pass along is counted on for any month.
5. The bag to open next is one we haven't opened, and no other unopened bag is needed sooner.
6. A mistake in our lists is pointed out by file and line. No row is skipped or guessed at, and the
   five lists are never changed.
7. No plan is ever made from a length with no unit that's above 0 and below 40, or from two kinds
   that differ only by a last "s" or "es".
8. After a reload, `o` marks the bag that we were on before it, so long as that bag is still listed
   and isn't Bought, which is always opened.
9. If we buy the whole shopping list, no day is short unless no listed size fits it, and no list of
   fewer garments would do that.
10. A tick that's shown as saved is never lost, even if we both tick at once.
11. A whole bag's line counts every garment in that bag, and none of them has a line of its own
    under "Pass along".
12. The Next page, the bag's page and the printed plan agree on which bags go whole.
13. No plan is ever made from a size with a blank `from` and a `to` above 62 cm.
14. However many times `x` is pressed in a row, at most one tick is shown as saved, and nothing is
    saved after it.
15. A month's page never shows part of a number as if it were a count or a shortage.

## Other rules
- A garment that suits any remaining day of a month counts for that month. There's a warning of the
  month's leanest day, whenever that day is worse than the shortage says.
- Nothing is guessed before or after the estimate. Nothing is worn or wanted before its first date,
  and a garment that isn't outgrown by its last is kept. A very long estimate is accepted.
- The parents list the seasons and the wanted counts.
- The next bag is the unopened one with something to wear soonest, whether or not that kind is
  short. Of two that are needed on the same day, the one listed first in garments.csv is next. A bag
  with nothing to wear is never next.
- A bag goes whole when it's unopened and every garment in it is to be passed along. It keeps its
  place among the bags under "Pass along". A bag with anything to keep for later never goes whole.
  If it has nothing to wear, its page says "Nothing in it to wear by" and the estimate's last date.
- Garments count toward a month whether or not their bag has been opened.
- A day is short of a kind when fewer garments suit it than are wanted in its month. For each kind,
  the shopping list goes through the days in order, and buys what's still missing in the size that
  fits that day and has the largest `to`. Of equals, it takes the first in sizes.csv.
- A purchase counts on every day that it fits in a month when its kind is wanted. Those of one kind
  and size make one line, dated by the first. Its days are those on which it suits and the lines
  above it would leave us short of its kind.
- A size is never guessed. Each unbroken run of a kind's short days that no size fits has a line.
- Lines to buy go by date, and then by each kind's first row in wanted.csv.
- A tick adds one row to bought.csv, in that file's own separator, columns and line ends, and leaves
  the rest as it is. Its season is those of the kind's wanted rows with a count above 0, as they're
  typed there, joined by `+`.
- A tick saves the line as it's shown, even if the lists have changed since. Nothing is saved if a
  reload would be refused, with or without the new row.
- After a saved tick, even one whose reload is refused, `x` works again after any other key in
  README.md's table, Home, End, Page Up or Page Down, a click on any line, or a turn of the wheel
  that moves the selection. A key that the program doesn't use only clears the notice.
- If we both tick the same line, it counts twice, until one row is deleted.
- If the disk fails in the last moment of a tick, its row may be in bought.csv. It's left there, and
  the notice says that it may have got through, and to press `r` first.
- bought.csv is read as garments.csv is, just after it, so an empty one is a mistake. A bag column in
  it is ignored.
- Bought garments are in a bag called "Bought", after the others. A bag of that name in garments.csv
  is the same bag, and keeps its place. It's always opened, even with no bought.csv.
- A kind with no row in wanted.csv for a month is wanted 0 times. Two rows for one kind can't share
  a month.
- Names match whatever their case, their kind or number of spaces, or characters that can't be seen,
  in opened.txt too. İ, I, ı and i are one letter, and other accents count. A bag or a kind keeps
  its first spelling.
- Of two kinds that differ by a last "s" or "es", the later one's first row is blamed, going through
  wanted.csv, garments.csv and then bought.csv.
- A length is at most 250 cm, with at most two decimals, and a comma in it is a decimal mark. A
  count is at most 9999. Lengths are always shown in centimeters.
- Rows of growth.csv may come in any order, but it needs two dates, none twice, and the baby can't
  shrink. An estimate that ended before today is refused.
- Lists may be separated by commas, semicolons, tabs or bars, as their headings are. Other columns,
  blank rows and byte-order marks are ignored.
- Files have to be UTF-8. Any other is refused, at its first line that isn't.
- A row with separators on more than one of its lines is refused, since a stray quote could be
  hiding a row. So is a list or an opened.txt whose lines end in CR alone.
- A quote that's left open is blamed on the line where its row starts.
- A mistake that's in no one line, such as an empty file or an estimate that has ended, is given by
  its file alone.
- Only the first mistake is reported. At the start it ends the program with exit code 1. On a
  reload, the last good plan stays.
- A reload selects the page's first garment or line again. A month's name includes its year.
- Coming to the page of bags from another page chooses the bag to open next, if there is one.
- Today is the local date when the lists were last loaded.
- A bag shows as opened only once that's saved. A line in opened.txt for an unknown bag is kept.
- Neither opened.txt nor bought.csv is written while it's one file with a list or with the other,
  through a link, whether or not that file is there yet, or while any of them is a link that can't
  be followed. The notice says to remove the link. A file that's a link to somewhere outside the
  folder can't be read.
- A month's page has the worst shortages first, and shows each kind whole. The first that doesn't
  fit is left out with all those after it, and the panel ends in …. At 80 by 24 there's room for 14
  that take a line each. If even the worst doesn't fit its column, it gets the panel to itself, and
  is cut only if it overfills that.
- The shopping page wraps its lines, and gives the selected one's date under them.
- Under the table, the selected garment's bag and note are given in full, up to three lines.
