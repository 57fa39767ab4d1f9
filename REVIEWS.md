# Reviews

## 2027-01-08, at 26d4c0a

One small bug, on a month's page. I found no wrong plan from correct lists, no lost data and no panic.

### What I tried
- The printed plan against a new model in exact fractions, on 1,500 random sets of lists with ties,
  flat growth, gaps between sizes and dates before the birth. All agreed word for word, and 672 bags
  went whole.
- The built program on a terminal: every page, `o` and `x` from two copies, long lists, pasted text,
  resizing from 1 by 1 to 300 by 80, a list cut short and the folder replaced while it ran.
- Stray quotes, ditto marks, a list pasted in twice, odd counts, lengths and dates, links and time
  zones. Ticks with quotes and separators in every name, in each of the four separators.
- Printing 100,000 rows (1 s), and an estimate that runs to the year 9999 (2 s).

### Bug: a month's page cuts a shortage of 10 to "need 1…", and drops its warning
- **Input.** In a copy of the example, add `Priya,short-sleeved bodysuit,2,Little Wren,newborn,any,`
  to garments.csv. To wanted.csv add `short-sleeved bodysuit,12,any`, and a row such as `socks,1,any`
  for each of socks, bib, mittens, jacket, tights and vest. Run it at 80 by 24 with
  `--today 2027-01-07`, and press `m`.
- **Right answer.** "short-sleeved bodysuit 2/12, need 10 (0 on 24 Jan)", as it reads without tights
  and vest. January wants 13 kinds, and NOTES.md says that the page has room for 14.
- **What it did.** It showed "short-sleeved bodysuit 2/12, need 1…", and the panel doesn't scroll.
  The printed plan is right. Shorter names are cut too: with 14 kinds, another list gave
  "sleeping bag 2/3, need 1 (0 on 22  …".

### For the owner to decide
I saw each of these. You could fairly want them as they are, but each could hurt, worst first. Unless
it says otherwise, today is 2027-02-01, the sizes are `Lune,1m,50,54` and `Wren,3m,55,62`, and the
estimate is `2027-01-01,50` and `2027-03-22,66`.

1. **Should a row with more cells than headings be refused, even if the last is blank?** A comma for
   the `+` in `Jo,cardigan,2,Wren,3m,autumn,winter,` makes "winter" the note. The cardigans fit on
   this winter day, but "Pass along" has "the whole bag, unopened (2 garments)", which doesn't show
   the note. The same row with a real note is refused. Likewise, if sizes.csv has a fifth column of
   your own, an unquoted decimal comma in `Lune,1m,50,54,9` is read as 54 without a word.
2. **Should a second `x` need the line to be chosen again?** In the example on 2027-01-07, select the
   rompers and press `x` twice. The first press selects the top line, so the second saves 3 × trousers,
   which nobody chose, and they leave the list. The notice names them, but only editing bought.csv
   undoes it.
3. **Should the Next page wrap a long bag name?** With "Sarah and Tom from antenatal class bag 1"
   outgrown and "… bag 2" needed now, "the whole bag" stands under "Sarah and Tom from antenatal
   class…" at 80 columns, which could be either. The bag's page and the printed plan have it in full.
4. **Should straight and curly apostrophes match?** `Jo's bag,vest,2,Lune,1m,any,` and
   `Jo’s bag,vest,3,Wren,3m,any,` make two bags. One goes whole while the other is to be opened next,
   though there's one bag in the hall. Any misspelled bag name does the same.
5. **Should an unlikely estimate be questioned?** With 2026 mistyped for 2027 in its first row, the
   baby is taken to be 64 cm, and bags of Wren 3m that fit today go whole. The screen shows the
   length, but the printed plan doesn't.

I also tried two gaps that NOTES.md names, and both are as it says. A bag with only things to keep
for later doesn't go whole, which is the safe answer to its open question. A line that you both tick
counts twice, which you've settled.

## 2027-01-08, at b998ffa

A second look at the same code, where the review above didn't go. Two small bugs, each of which needs
unusual input. I found no lost data and no panic.

### What I tried
- The month, kind and bag pages of the built program, at 80 by 24, against a new model. On 300 random
  sets of lists I went through every row, and compared the counts, warnings, timelines, fitting dates
  and seasons. All 13,993 screens agreed.
- Killing it 150 times while it ticked. Each time the earlier row was kept, and the next tick worked.
  Also a hangup, and `q`, `p` or Ctrl-C straight after `x`.
- The mouse, paging keys, Alt and Ctrl with `x`, and a bag whose rows are taller than their panel.
- Odd folder names, options before the folder, links to files that aren't there, blank cells between
  tabs, doubled columns, and names in Japanese, Greek, German and Turkish.

### Bug: a name with a Turkish capital doesn't match its lower case
- **Input.** In a copy of the example, add `Priya,içlik,3,Little Wren,0-3 months,any,` to garments.csv
  and `İçlik,3,any` to wanted.csv. Run it with `--today 2027-02-01 --print`.
- **Right answer.** None is short in February, and none is to be bought now, as when both rows say
  `içlik`. NOTES.md says that names match whatever their case.
- **What it did.** It said to open Priya's bag for "3 × içlik", and also that February still needs
  "3 × İçlik", and to buy three now in the same size. `zıbın` and `ZIBIN` are two kinds as well.
  `İpek` and `ipek` are two bags, and one went whole while the other was next.

### Bug: opened.txt and bought.csv are written through a link to each other, if neither is there yet
- **Input.** In a copy of the example, run `ln -s bought.csv opened.txt`. Start it with
  `--today 2027-01-07`, and press `b` and `o`.
- **Right answer.** Nothing is saved, and the notice says to remove the link. NOTES.md says that
  neither file is written while it's one file with the other.
- **What it did.** It showed "Opened.", and made a bought.csv of the one line "Priya". The next start
  was refused, with `bought.csv, line 1: it needs one column called "kind"`. With the link the other
  way, `x` writes its CSV into opened.txt. Nothing is lost, and few would make such a link.

### For the owner to decide
I saw each of these in a copy of the example, on 2027-01-07 unless it says otherwise. The first is
likelier to hurt than either bug.

1. **Should a blank `from` be allowed only for a first size?** README.md says to leave it blank for
   "up to", and some makers give every size that way. Adding just `Nordvik,92,,92` to sizes.csv puts
   every line of the shopping list in that size, as in "now, 3 × trousers, Nordvik 92 (up to 92 cm)"
   for a baby of 54 cm. A snowsuit in that size counts as fitting today, and removes January's
   "(no snowsuit on 7 Jan)".
2. **Should `p` reload first, or say that the lists have changed?** If one of you ticks off the
   trousers and the other then presses `p` in a copy that was already open, the printed plan still
   says to buy them. After a refused reload, it prints the old plan with no word of the mistake.
3. **Should a line in opened.txt that matches no bag be pointed out?** On 2027-04-01, mark Priya's
   bag, rename it "Priya K" in garments.csv, and reload on the Next page. The notice is just
   "Reloaded.", and its rows become "the whole bag, unopened (18 garments)", though they're in the
   drawers.
4. **Should two columns called "note" be refused, as two called "kind" are?** With
   `return to Jo` in the first and `blue` in the second, the garment is passed along with only "blue".
5. **Should a save stop waiting for the other copy?** I suspended one copy in the middle of a tick.
   `x` in the other then froze it with no notice, and Ctrl-C didn't end it until the first was killed.
   Its tick was then saved.

I also tried two more gaps that NOTES.md names, and both are as it says. If a size's range has been
changed since the last reload, a tick is saved all the same and its notice gives the old range, but
the list then asks for what's still missing. Inches of 40 or more with no unit are centimeters, as
you've settled, so a bag with just a coat in `Maple,5T,41,44` goes whole.
