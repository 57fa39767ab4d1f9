# The Next Box of Clothes

Browses bags of handed-down baby clothes by when they should fit, and whether they'll suit the
season by then. It tells you which bag to open next, what's still needed and what to pass along.

```
 Garment                          Bag          JFMAMJJASOND To wear
 6 × bodysuit, white              Priya        ■··········· now
 3 × bodysuit, wrap front         Priya        ············ outgrown
 1 × cardigan, yellow             Priya        ■■■········· from 15 Jan 2027
 2 × romper, lemons               Priya        □□□········· wrong season
 ■ fits and suits   □ fits, out of season   · doesn't fit
```

## Running it

    stet build
    tmp/main example --today 2027-01-07            # browse the eight example bags
    tmp/main example --today 2027-01-07 --print    # just print the plan

For your own bags, copy example/, edit its lists, and leave out `--today`. The screen is laid out
for 80 by 24 or more.

| Key | Does |
|-|-|
| `n` | shows the next bag, what's needed and what to pass along |
| `m`, `k`, `b` | browses by month, kind of garment or bag |
| ← → | chooses the month, kind, bag or panel |
| ↑ ↓ | moves through the list |
| `o` | marks the bag you're browsing as opened, or unmarks it |
| `r` | reloads the lists after you've edited them |
| `p` | quits, and prints the plan |
| `q` | quits |

## The lists

They're five CSV files in one folder. The program writes only opened.txt, beside them.

| File | Columns | Notes |
|-|-|-|
| garments.csv | bag, kind, count, maker, label, season, note | A blank count is 1. The note is optional. |
| sizes.csv | maker, label, from, to | The body lengths that a label fits, both ends included. Leave `from` blank for "up to". |
| growth.csv | date, length | Your estimate, starting at the birth or the due date. The baby is taken to grow evenly between rows. |
| seasons.csv | season, from, to | The months of each season where you live, as in `winter,Dec,Feb`. |
| wanted.csv | kind, count, season | How many of a kind you want in each month of that season. |

Write a length as `62`, `62.5 cm` or `24 in`, and a date as `2027-03-25`. A garment's or a count's
season is `any`, one from seasons.csv, or several, as in `spring+autumn`.

A garment counts for a month if it fits, in season, on any day that's left of it. If you'd still run
low for part of that month, the plan adds a warning such as `(no warm hat on 26 Mar)`. A garment that
isn't outgrown when your estimate ends is always kept.

## What's proved, and what's tested

Proved, given each garment's length range and season, and the baby's length on each remaining day:

- A garment suits a day exactly when the length is in its range and the month is in its season. Its
  label makes no difference.
- A garment is passed along exactly when it suits none of those days and is outgrown by the last.
  Such a garment suits no month, so no month's count relies on it.
- A month's shortage is the wanted count minus the garments that suit it, and never below zero.
- The next bag is unopened, and nothing in another unopened bag can be worn sooner.

Only tested: reading the lists, looking up each maker's range, working out the daily lengths,
grouping days into months and garments into bags, the warnings, saving opened bags (also with
crashes and several writers), and all that's shown or printed. Whole plans are compared with an
independent model on generated lists.
