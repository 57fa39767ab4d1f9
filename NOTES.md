# Notes

## Open questions
None.

## Rules that must always hold
1. **Fit.** Whether a garment fits depends on its maker's length range, and never on the age on its
   label.
2. **Passing along.** We're never told to pass along something that the baby could still wear in its
   season, even after our estimate ends, or that's counted on for any month.
3. **Whole bags.** A whole bag's line counts every garment in that bag, and none of them has a line
   of its own under "Pass along". The Next page, the bag's page and the printed plan agree on which
   bags go whole.
4. **Shortages.** A month's shortage is what we want minus the garments that suit that month, and
   never below zero.
5. **The next bag.** It's one we haven't opened, and no other unopened bag is needed sooner.
6. **Shopping.** If we buy the whole shopping list, no day is short unless no listed size fits it,
   and no list of fewer garments would do that.
7. **Mistakes.** A mistake in our lists is pointed out by file and line. No row is skipped or guessed
   at, and the five lists are never changed. No plan is ever made from a length with no unit that's
   above 0 and below 40, from a size with a blank `from` and a `to` above 62 cm, or from two kinds
   that differ only by a last "s" or "es".
8. **Marking.** After a reload, `o` marks the bag that we were on before it, so long as that bag is
   still listed and isn't Bought, which is always opened.
9. **Ticks.** A tick that's shown as saved is never lost, even if we both tick at once. However many
   times `x` is pressed in a row, at most one tick is shown as saved, and nothing is saved after it.
10. **Whole numbers.** A month's page never shows part of a number as if it were a count or a
    shortage.

## Other rules

### The plan
- Nothing is worn or wanted before the estimate's first date.
- Today is the local date when the lists were last loaded.
- A bag is needed once something in it can be worn, whether or not that kind is short, so one with
  nothing to wear is never next. Of two that are needed on the same day, the one listed first in
  garments.csv is next.
- A bag that goes whole keeps its place among the bags under "Pass along".
- Garments count toward a month whether or not their bag has been opened.

### The shopping list
- A day is short of a kind when fewer garments suit it than are wanted in its month. For each kind,
  the list goes through the days in order, and buys what's still missing in the size that fits that
  day and has the largest `to`. Of equals, it takes the first in sizes.csv.
- A purchase counts on every day that it fits in a month when its kind is wanted. Those of one kind
  and size make one line, and so does each unbroken run of a kind's short days that no size fits.
- Lines go by date, and then by each kind's first row in wanted.csv.

### Reading the lists
- Only the first mistake is reported, going through seasons.csv, wanted.csv, sizes.csv, garments.csv,
  bought.csv and growth.csv. At the start it ends the program with exit code 1, and on a reload the
  last good plan stays. A quote that's left open is blamed on the line where its row starts, and two
  kinds that differ by a last "s" or "es" on the later one's first row. A mistake that's in no one
  line, such as an empty file or an estimate that has ended, is given by its file alone.
- Bought comes after the other bags. A bag of that name in garments.csv is the same bag, keeps its
  place, and is opened even with no bought.csv. An empty bought.csv is a mistake, and a bag column in
  it is ignored.
- A kind with no row in wanted.csv for a month is wanted 0 times. Two rows for one kind can't share
  a month.
- Names match whatever their case, their kind or number of spaces, or characters that can't be seen,
  in opened.txt too. İ, I, ı and i are one letter, and other accents count. A bag or a kind keeps
  its first spelling.
- A length is at most 250 cm, with at most two decimals, and a comma in it is a decimal mark. A
  count is at most 9999.
- Rows of growth.csv may come in any order, but it needs two dates, none twice, and the baby can't
  shrink. An estimate that ended before today is refused, and a very long one is accepted.
- Lists may be separated by commas, semicolons, tabs or bars, as their headings are. Other columns,
  blank rows and byte-order marks are ignored.
- A file that isn't UTF-8 is refused, at its first line that isn't. So is a list or an opened.txt
  whose lines end in CR alone, and a row with separators on more than one of its lines, since a
  stray quote could be hiding a row.

### Saving
- A tick adds the line as it's shown to bought.csv, even if the lists have changed since, but saves
  nothing if a reload would be refused, with or without the new row. The row has that file's own
  separator, columns and line ends, and the rest of the file is left as it is. Its season is those of
  the kind's wanted rows with a count above 0, as they're typed there, joined by `+`. If we both tick
  the same line, it counts twice until one row is deleted. If the disk fails in the last moment, the
  row may be there, and is left: the notice says that it may have got through, and to press `r` first.
- A bag shows as opened only once that's saved. A line in opened.txt for an unknown bag is kept.
- Neither opened.txt nor bought.csv is written while it's one file with a list or with the other,
  through a link, whether or not that file is there yet, or while any of them is a link that can't
  be followed. The notice says to remove the link. A file that's a link to somewhere outside the
  folder can't be read.

### The screen
- After a saved tick, even one whose reload is refused, `x` works again after any other key in
  README.md's table, Home, End, Page Up or Page Down, a click on any line, or a turn of the wheel
  that moves the selection. A key that the program doesn't use only clears the notice.
- A reload selects the page's first garment or line again. A month's name includes its year.
- Coming to the page of bags from another page chooses the bag to open next, if there is one.
- If an unopened bag has something to keep for later but nothing to wear, its page says "Nothing in
  it to wear by" and the estimate's last date.
- A month's page has the worst shortages first, and shows each kind whole. The first that doesn't
  fit is left out with all those after it, and the panel ends in …. At 80 by 24 there's room for 14
  that take a line each. If even the worst doesn't fit its column, it gets the panel to itself, and
  is cut only if it overfills that.
- The shopping page wraps its lines, and gives the selected one's date under them.
- Under the table, the selected garment's bag and note are given in full, up to three lines.
- Lengths are always shown in centimeters.
