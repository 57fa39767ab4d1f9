# The Next Box of Clothes

Browses bags of handed-down baby clothes by when they should fit, and whether they'll suit the
season by then. It tells you which bag to open next, what's still needed, what to buy and what to
pass along.

```
 Garment                         Bag          JFMAMJJASOND… To wear
 6 × bodysuit, white             Priya        ■···········  now
 3 × bodysuit, wrap front        Priya        ············  outgrown
 1 × cardigan, yellow            Priya        ■■■·········  from 15 Jan 2027
 2 × romper, lemons              Priya        □□□·········  wrong season
 ■ fits and suits   □ fits, out of season   · doesn't fit
```

A timeline has up to 12 months, and a kind's counts have as many as fit. The heading of each ends in
`…` if the plan has later months. The month pages have them all.

## Running it

    stet build
    tmp/main example --today 2027-01-07            # browse the eight example bags
    tmp/main example --today 2027-01-07 --print    # just print the plan

For your own bags, copy example/, edit its lists, and leave out `--today`. The screen is laid out
for 80 by 24 or more.

| Key | Does |
|-|-|
| `n` | shows the next bag, what's needed and what to pass along |
| `m`, `k`, `b` | browses by month, kind of garment or bag |
| `s` | shows the shopping list |
| ← → | chooses the month, kind, bag or panel |
| ↑ ↓ | moves through the list |
| `o` | marks the bag you're browsing as opened, or unmarks it |
| `x` | ticks off the selected line of the shopping list as bought, and reloads |
| `r` | reloads the lists after you've edited them |
| `p` | quits, and prints the plan |
| `q` | quits |

A reload keeps the page and the chosen month, kind and bag, even if they've moved. One that's gone
falls back to the first, and you're told so if it's the one on the page.

`p` prints the plan as it was last loaded. Press `r` first if a list has changed since, or if the
other parent may have ticked something off.

## The lists

They're five CSV files in one folder, saved as UTF-8. The program writes only opened.txt and
bought.csv, beside them.

| File | Columns | Notes |
|-|-|-|
| garments.csv | bag, kind, count, maker, label, season, note | A blank count is 1. The note is optional. |
| sizes.csv | maker, label, from, to | The body lengths that a label fits, both ends included. For a first size that's "up to" 62 cm or less, you can leave `from` blank. |
| growth.csv | date, length | Your estimate, starting at the birth or the due date. The baby is taken to grow evenly between rows. |
| seasons.csv | season, from, to | The months of each season where you live, as in `winter,Dec,Feb`. |
| wanted.csv | kind, count, season | How many of a kind you want in each month of that season. |

Write a length as `62`, `62.5 cm` or `24 in`. A number with no unit is centimeters if it's 40 or
more. One that's above 0 and below 40 could be inches, so it's refused until you add `in` or `cm`.

A size that goes above 62 cm is refused until its `from` has the shortest length that it fits, even
if its label just says "up to 92 cm". A `from` of 0 is accepted, and then the size fits a newborn.

Write a date as `2027-03-25`. A garment's or a count's season is `any`, one from seasons.csv, or
several, as in `spring+autumn`.

Spell each kind one way. If one kind is another with "s" or "es" added, as with "Bodysuits" and
"bodysuit", the lists are refused, whether the two are in one list or one in each. No other likeness
is looked for, so "scarf" and "scarves" are two kinds, and so are "bodysuit" and "body suit". A
wanted kind that no garment has is just short.

Spell each bag's name one way too, apostrophes included. Capitals make no difference, but "Jo's bag"
and "Jo’s bag" are two bags, and one could go whole while the other is needed. If you rename a bag,
mark it as opened again, since opened.txt still has its old name.

A garment counts for a month if it fits, in season, on any day that's left of it. If you'd still run
low for part of that month, the plan adds a warning such as `(no warm hat on 26 Mar)`. The last month
is judged only up to the end of your estimate, and a garment that isn't outgrown by then is always
kept.

## Passing along

If a bag is unopened and everything in it can go, "Pass along" has one line for it, and its own page
says "Pass the whole bag along, unopened."

    Jo   the whole bag, unopened (5 garments)
    Sam  1 × vest (Lune 1m): outgrown

What can go from any other bag is listed row by row. That includes an opened bag, and one that has
nothing to wear yet but something to keep for after your estimate ends.

## Shopping

The shopping list has the fewest garments that give you enough on every day, each in the size that
lasts longest. The printed plan has it under "To buy".

    from 1 Jul 2027   3 × romper, Nordvik 74 (68–74 cm), for 61 days

The date is when you first need them. The days are those on which they suit, and the lines above
would leave you short. Sizes come only from sizes.csv, so where none fits, a line reads
`vest, no size listed, for 9 days` until you add one.

`x` adds the selected line to bought.csv, whose columns are kind, count, maker, label and season.
To undo or correct a tick, edit that file and press `r`. It's read as garments.csv is, and what's in
it counts like any other garment. It's all in a bag called "Bought", which is always opened.

Once a tick is saved, `x` saves nothing more until you choose a line or press another of the
program's keys, so holding it down ticks just one line. To tick the top line next, press ↑ first.

## What's proved, and what's tested

The proofs are about the answers that the program works out. That the screen and the printed plan
show those answers is only tested.

Proved of the plan, taking your lists and your opened bags as they were read:

- The plan has every day from today, or from a later birth, to the end of your estimate, in order.
  Each day's length is on the straight line between your figures, so the baby never shrinks. The
  plan is refused only if the estimate has ended.
- Each of those days is in exactly one month, each garment is in just its own bag, and every kind
  that's wanted or listed is counted in every month.
- A garment suits a day exactly when the length is in its range and the month is in its season. Its
  label makes no difference. It's marked to wear from the first such day.
- A garment is passed along exactly when it suits none of those days and is outgrown by the last.
  It couldn't be worn after that either, however the baby grows, and no month counts on it.
- A month's shortage is the wanted count minus the garments that suit it, and never below zero.
- There's a warning exactly when some day is worse than the shortage says, and it gives a worst day.
  So with no shortage and no warning, you have enough on each of the plan's days in that month.
- The next bag is unopened, and nothing in another unopened bag can be worn sooner. One is named
  whenever an unopened bag has anything to wear.
- If a bag is unopened and has nothing to wear or to keep for later, nothing in it could ever be worn
  again. "Pass along" has just one line for it, which counts all its garments. That no other bag gets
  a "whole bag" line is only tested.
- If you buy the whole shopping list, you have enough on every day that a size in sizes.csv fits. It
  uses only those sizes, and no fewer garments in them would do. This takes what you buy to suit
  every month in which its kind is wanted.

Proved of reading the lists, once a file has been split into rows:

- If the lists are accepted, each row of garments.csv and bought.csv is one garment, with the range
  that's listed for its own maker and label, and no kind has two wanted counts for one month. That
  each size is filed under its own row's maker and label is only tested.
- Each row of sizes.csv is then one size, whose ends are the lengths that were read from that row.
  None has a blank `from` and a `to` above 62 cm. That a first size is accepted is only tested.
- They're never accepted while sizes.csv or growth.csv has a length with no unit that's above 0 and
  below 40, or while one kind is another with "s" or "es" added. That other lengths and kinds are
  accepted is only tested.

Proved of reloading, marking and ticking:

- After a reload, the same bag is chosen, so long as it's still listed.
- Marking only ever tries to save the chosen bag, and never Bought. Bought is read as opened,
  whatever opened.txt says.
- A tick makes at most one try at saving, with the selected line's kind, size and count. It reloads
  only if that worked.
- Of ticks in a row, none tries to save after one has been saved, and one that isn't saved doesn't
  hold up the next. Which keys and clicks let `x` work again is only tested.

Only working out each day's length is proved never to crash.

The compiler checks that only marking a bag and ticking write to a file, and at run time any write
but to opened.txt or bought.csv is denied. Also checked at run time: that the estimate which was
read is in order, that each month's days are an unbroken run, and that the lists can still be read
with a tick's row, before it's saved.

Only tested:

- Splitting files into rows with none skipped, the file and line of a mistake, matching names, and
  reading lengths, dates, counts and seasons. So is that a garment gets its own row's bag, kind,
  count and season, and that every row of the other four lists is used.
- Reading which bags are opened from opened.txt.
- Which rows "Pass along" lists, and whether each says "outgrown" or "wrong season".
- Ties between bags or between worst days.
- The shopping list's dates, days and order, which size is chosen where several would do, and its
  "no size listed" lines.
- What each key does. So is that a reload keeps the page, month and kind, and what happens to a
  choice that's gone.
- Today's date.
- What's written to opened.txt and bought.csv, and that no mark or tick is lost, even after a crash
  or if you both save at once.
- That nothing is saved through a link between opened.txt and bought.csv, or between either and a
  list, whether or not the file is there yet.
- All that's shown or printed. On generated lists, an independent model is compared with the plan,
  with the printed plan, the shopping page and the Next page's "Pass along" word for word, and with
  the counts, timelines and advice on the month, kind and bag pages. That's how the pages and the
  printed plan are tested to agree on which bags go whole. The `…` for later months is tested on
  generated plans, at 80 to 200 columns. That a month's page shows whole kinds and whole numbers is
  tested on generated names, counts and screen sizes. The rest of the screen is tested by examples.
