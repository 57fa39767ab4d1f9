# Reviews

## 2027-01-08, at 26d4c0a

One small bug, on a month's page. I found no wrong plan from correct lists, no lost data and no panic.

### What I tried
- The printed plan against a new model in exact fractions, on 1,500 random sets of lists with ties,
  flat growth, gaps between sizes and dates before the birth. All agreed word for word, and 672 bags
  went whole.
- The built program on a terminal: every page, `o` and `x` from two copies, long lists, pasted text,
  resizing from 1 by 1 to 300 by 80, a list cut short and the folder replaced while it ran.
- Stray quotes, ditto marks, a list pasted in twice, odd counts, lengths and dates, links and time
  zones. Ticks with quotes and separators in every name, in each of the four separators.
- Printing 100,000 rows (1 s), and an estimate that runs to the year 9999 (2 s).

### Bug: a month's page cuts a shortage of 10 to "need 1…", and drops its warning
- **Input.** In a copy of the example, add `Priya,short-sleeved bodysuit,2,Little Wren,newborn,any,`
  to garments.csv. To wanted.csv add `short-sleeved bodysuit,12,any`, and a row such as `socks,1,any`
  for each of socks, bib, mittens, jacket, tights and vest. Run it at 80 by 24 with
  `--today 2027-01-07`, and press `m`.
- **Right answer.** "short-sleeved bodysuit 2/12, need 10 (0 on 24 Jan)", as it reads without tights
  and vest. January wants 13 kinds, and NOTES.md says that the page has room for 14.
- **What it did.** It showed "short-sleeved bodysuit 2/12, need 1…", and the panel doesn't scroll.
  The printed plan is right. Shorter names are cut too: with 14 kinds, another list gave
  "sleeping bag 2/3, need 1 (0 on 22  …".

### For the owner to decide
I saw each of these. You could fairly want them as they are, but each could hurt, worst first. Unless
it says otherwise, today is 2027-02-01, the sizes are `Lune,1m,50,54` and `Wren,3m,55,62`, and the
estimate is `2027-01-01,50` and `2027-03-22,66`.

1. **Should a row with more cells than headings be refused, even if the last is blank?** A comma for
   the `+` in `Jo,cardigan,2,Wren,3m,autumn,winter,` makes "winter" the note. The cardigans fit on
   this winter day, but "Pass along" has "the whole bag, unopened (2 garments)", which doesn't show
   the note. The same row with a real note is refused. Likewise, if sizes.csv has a fifth column of
   your own, an unquoted decimal comma in `Lune,1m,50,54,9` is read as 54 without a word.
2. **Should a second `x` need the line to be chosen again?** In the example on 2027-01-07, select the
   rompers and press `x` twice. The first press selects the top line, so the second saves 3 × trousers,
   which nobody chose, and they leave the list. The notice names them, but only editing bought.csv
   undoes it.
3. **Should the Next page wrap a long bag name?** With "Sarah and Tom from antenatal class bag 1"
   outgrown and "… bag 2" needed now, "the whole bag" stands under "Sarah and Tom from antenatal
   class…" at 80 columns, which could be either. The bag's page and the printed plan have it in full.
4. **Should straight and curly apostrophes match?** `Jo's bag,vest,2,Lune,1m,any,` and
   `Jo’s bag,vest,3,Wren,3m,any,` make two bags. One goes whole while the other is to be opened next,
   though there's one bag in the hall. Any misspelled bag name does the same.
5. **Should an unlikely estimate be questioned?** With 2026 mistyped for 2027 in its first row, the
   baby is taken to be 64 cm, and bags of Wren 3m that fit today go whole. The screen shows the
   length, but the printed plan doesn't.

I also tried two gaps that NOTES.md names, and both are as it says. A bag with only things to keep
for later doesn't go whole, which is the safe answer to its open question. A line that you both tick
counts twice, which you've settled.
