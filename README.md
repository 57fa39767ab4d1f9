# The Next Box of Clothes

This is a terminal program for new parents who've been given bags of baby clothes, with size labels
that all mean different things. You list the garments, each maker's lengths and your own estimate of
the baby's growth. It works out when each garment should fit, and whether it'll suit the season by
then. It tells you which bag to open next, what's still needed, what to buy and what to pass along.

## Printing the plan

Run these from the top of the project, to build the program and plan for the eight bags in example/.

    stet build
    tmp/main example --today 2027-01-07 --print

```
Baby clothes from 7 Jan 2027 to 29 Feb 2028

Open next
  Priya  needed now, for 6 × bodysuit, 5 × sleepsuit

Still needed
  Jan 2027  1 × cardigan
            (no trousers on 7 Jan)
            (no cardigan on 7 Jan)
            (no warm hat on 7 Jan)
            (no snowsuit on 7 Jan)
  Feb 2027  1 × cardigan
  Mar 2027  (only 5 × bodysuit on 1 Mar)
            (no warm hat on 26 Mar)
  Jul 2027  3 × romper
  Aug 2027  (no romper on 1 Aug)
  Oct 2027  (only 4 × bodysuit on 15 Oct)
  Nov 2027  (only 4 × bodysuit on 1 Nov)
            (only 4 × sleepsuit on 29 Nov)
  Dec 2027  1 × sleepsuit
  Jan 2028  1 × sleepsuit
  Feb 2028  1 × sleepsuit

To buy
  now               3 × trousers, Petit Lune 3 months (54–60 cm), for 17 days
                    2 × cardigan, Petit Lune 3 months (54–60 cm), for 53 days
                    1 × warm hat, Petit Lune 3 months (54–60 cm), for 8 days
                    1 × snowsuit, Petit Lune 3 months (54–60 cm), for 17 days
  from 1 Mar 2027   2 × bodysuit, Petit Lune 6 months (60–67 cm), for 9 days
  from 26 Mar 2027  1 × warm hat, Little Wren 3-6 months (61–68 cm), for 6 days
  from 1 Jul 2027   3 × romper, Nordvik 74 (68–74 cm), for 61 days
  from 15 Oct 2027  3 × bodysuit, Little Wren 9-12 months (72–80 cm), for 22 days
  from 29 Nov 2027  1 × sleepsuit, Little Wren 9-12 months (72–80 cm), for 93 days

Pass along
  Priya        3 × bodysuit, wrap front (Petit Lune 1 month): outgrown
               2 × romper, lemons (Little Wren 0-3 months): wrong season
  Tom and Ana  1 × sun hat (Petit Lune 3 months): wrong season
  Cousin Jo    1 × snowsuit, red (Maple 6 months): wrong season
  Next door    2 × warm hat, fleece (Maple 6 months): wrong season
```

For your own bags, copy example/, edit its lists, and leave out `--today`.

## Browsing

Leave out `--print` to browse the same plan. The screen is laid out for 80 by 24 or more. This is the
example after you press `b`.

```
 The Next Box of Clothes                              7 Jan 2027, about 54.1 cm
 [n] Next   [m] Months   [k] Kinds   [b] Bags   [s] Shopping
   Priya  Tom and Ana  Cousin Jo  Next door  Marek  Book club  Aunt Bea       ▶
╭ Priya ───────────────────────────────────────────────────────────────────────╮
│ Open this one next. It's needed now.                                         │
│ 13 to wear, 0 to keep for later, 5 to pass along.                            │
╰──────────────────────────────────────────────────────────────────────────────╯
╭ Garments ────────────────────────────────────────────────────────────────────╮
│ Garment                         Bag          JFMAMJJASOND… To wear           │
│ 6 × bodysuit, white             Priya        ■···········  now               │
│ 5 × sleepsuit                   Priya        ■···········  now               │
│ 3 × bodysuit, wrap front        Priya        ············  outgrown          │
│ 1 × warm hat, knitted           Priya        ■■■·········  from 15 Jan 2027  │
│ 1 × cardigan, yellow            Priya        ■■■·········  from 15 Jan 2027  │
│ 2 × romper, lemons              Priya        □□□·········  wrong season      │
│                                                                              │
│                                                                              │
│                                                                              │
│ ■ fits and suits   □ fits, out of season   · doesn't fit                     │
╰──────────────────────────────────────────────────────────────────────────────╯
 Little Wren newborn is up to 56 cm. Fits now until 23 Jan 2027.
 For any season. Wear it now.
 Bag: Priya. Note: white
 ←→ choose  ↑↓ scroll  o opened or not  r reload  p print and quit  q quit
```

A garment's timeline has up to 12 months, and a kind's counts have as many as fit. The heading of
each ends in `…` if the plan has later months. The month pages have them all.

| Key | Does |
|-|-|
| `n` | shows the next bag, what's needed and what to pass along |
| `m`, `k`, `b` | browses by month, kind of garment or bag |
| `s` | shows the shopping list |
| ← → | chooses the month, kind, bag or panel |
| ↑ ↓ | moves through the list |
| `o` | marks the bag you're browsing as opened, or unmarks it |
| `x` | ticks off the selected line of the shopping list as bought, and reloads |
| `r` | reloads the lists after you've edited them |
| `p` | quits, and prints the plan |
| `q` | quits |

A reload keeps the page and the chosen month, kind and bag, even if they've moved. One that's gone
falls back to the first, and you're told so if it's the one on the page.

`p` prints the plan as it was last loaded. Press `r` first if a list has changed since, or if the
other parent may have ticked something off.

## The lists

Your lists are five CSV files in one folder, saved as UTF-8. The program writes only opened.txt and
bought.csv, beside them.

| File | Columns | Notes |
|-|-|-|
| garments.csv | bag, kind, count, maker, label, season, note | A blank count is 1. The note is optional. |
| sizes.csv | maker, label, from, to | The body lengths that a label fits, both ends included. For a first size that's "up to" 62 cm or less, you can leave `from` blank. |
| growth.csv | date, length | Your estimate, starting at the birth or the due date. The baby is taken to grow evenly between rows. |
| seasons.csv | season, from, to | The months of each season where you live, as in `winter,Dec,Feb`. |
| wanted.csv | kind, count, season | How many of a kind you want in each month of that season. |

Write a length as `62`, `62.5 cm` or `24 in`. A number with no unit is centimeters if it's 40 or
more. One that's above 0 and below 40 could be inches, so it's refused until you add `in` or `cm`.

A size that goes above 62 cm is refused until its `from` has the shortest length that it fits, even
if its label just says "up to 92 cm". A `from` of 0 is accepted, and then the size fits a newborn.

Write a date as `2027-03-25`. A garment's or a count's season is `any`, one from seasons.csv, or
several, as in `spring+autumn`.

Spell each kind one way. If one kind is another with "s" or "es" added, as with "Bodysuits" and
"bodysuit", the lists are refused, whether the two are in one list or one in each. No other likeness
is looked for, so "scarf" and "scarves" are two kinds, and so are "bodysuit" and "body suit". A
wanted kind that no garment has is just short.

Spell each bag's name one way too, apostrophes included. Capitals make no difference, but "Jo's bag"
and "Jo’s bag" are two bags, and one could go whole while the other is needed. If you rename a bag,
mark it as opened again, since opened.txt still has its old name.

## What's still needed

A month's shortage is the count that you want, minus the garments that fit, in season, on any day
that's left of it. If some day is worse than that says, the plan warns of the month's worst day, as
in `(no warm hat on 26 Mar)`. Nothing is guessed past the end of your estimate, so the last month is
judged only up to there.

## Passing along

A garment can go if it has no day left on which it fits in its season. One that isn't outgrown by
the end of your estimate is always kept.

If a bag is unopened and everything in it can go, "Pass along" has one line for it, and its own page
says "Pass the whole bag along, unopened."

    Jo   the whole bag, unopened (5 garments)
    Sam  1 × vest (Lune 1m): outgrown

What can go from any other bag is listed row by row. That includes an opened bag, and one that has
anything to keep for after your estimate ends, even if it has nothing to wear yet.

## Shopping

The shopping list has the fewest garments that give you enough on every day, each in the size that
lasts longest. The printed plan has it under "To buy".

    from 1 Jul 2027   3 × romper, Nordvik 74 (68–74 cm), for 61 days

The date is when you first need them. The days are those on which they suit, and the lines above
would leave you short. Sizes come only from sizes.csv, so where none fits, a line reads
`vest, no size listed, for 9 days` until you add one.

`x` adds the selected line to bought.csv, whose columns are kind, count, maker, label and season.
To undo or correct a tick, edit that file and press `r`. It's read as garments.csv is, and what's in
it counts like any other garment. It's all in a bag called "Bought", which is always opened.

Once a tick is saved, `x` saves nothing more until you choose a line or press another of the
program's keys, so holding it down ticks just one line. To tick the top line next, press ↑ first.

## What's proved

These hold of the answers that the program works out, taking your lists and opened bags as they were
read.

- The plan has every garment, and every day from today, or a later birth, to the end of your
  estimate. Each day's length is on the straight line between your figures.
- A garment suits a day exactly when the length is in its range and the month is in its season. It's
  passed along exactly when it suits none of the plan's days and is outgrown by the last. Nothing
  that's passed along, even in a whole bag, could be worn later or is counted on for a month.
- A month's shortage is the wanted count minus the garments that suit it, and never below zero. With
  no shortage and no warning, you have enough on each of the plan's days in that month.
- A next bag is named whenever an unopened one has anything to wear. It's unopened, and no other
  unopened bag is needed sooner.
- The whole shopping list gives you enough on every day that a listed size fits, and no fewer
  garments in those sizes would do. This takes what you buy to suit every month in which its kind is
  wanted.
- Of lists that are accepted, each row that was read from garments.csv or bought.csv is one garment.
  No length above 0 and below 40 lacks a unit, no size above 62 cm has a blank `from`, and no kind is
  another with "s" or "es" added.
- After a reload, the same bag is chosen if it's still listed. Marking tries to save only the chosen
  bag, and never Bought.
- A tick makes at most one try at saving, with the selected line's kind, size and count. Of ticks in
  a row, none tries to save after one has been saved.

The compiler also checks that only marking and ticking write to a file. At run time, any write but
to opened.txt or bought.csv is denied, and a tick's row is checked against the lists before it's
saved.

## What's only tested

These are tested, and not proved.

- Good lists are accepted with no row skipped, and a mistake is blamed on the right file and line.
  Cells, names, sizes, opened.txt and today's date are all read and matched correctly.
- The screen and the printed plan show the right answers, including the rows and whole bags under
  "Pass along". The answers are compared with an independent model, on generated lists.
- Ties are settled as NOTES.md says. The shopping list has the right dates, days, order and "no size
  listed" lines, and the right size where several would do.
- Each key and click does its job, and only the right ones let `x` work again.
- Marks and ticks are written correctly, and never through a link to another of the files. None is
  lost, even after a crash or if you both save at once.

Only working out each day's length is proved never to crash.
