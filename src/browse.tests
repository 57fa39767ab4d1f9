// The pages of months, kinds and bags. supply_grid.tests has how a month's counts are laid out.
import file_details
import io
import system { FakeDisk }
import ./fixtures { example, late_bags, late_bags_with_coats, no_bags, three_bags, two_vests }
import ./lists { Sources }
import ./model { Family, Model, Row, month_of }
import ./report
import ./screen { Screen, down, left, right }

with Fs, Disk, FileInfo, FileControl = FakeDisk.new()

const year = "Jan Feb Mar Apr May Jun Jul Aug Sep Oct Nov Dec"

type MonthCount = Int where 1 <= it <= 48
type Columns = Int where 80 <= it <= 200

// The lines of the table of garments, from the top.
fn table_rows(shown: Str) -> List<Text> {
  shown.lines().filter(line => line.contains(" × ")).map(line => "{line}")
}

// The heading of the timelines, without its spaces.
fn timeline_heading(shown: Str) -> Text {
  headings = shown.cut_text("│ Garment Bag ").1 else panic("there's no table")
  headings.cut_text(" To wear").0.replace(" ", "")
}

// The row of months over a kind's counts.
fn counted_months(shown: Str) -> Text {
  lines = shown.lines()
  wanted = lines.find_where(line => line.starts_with("│ Wanted ")) else panic("there are no counts")
  lines[wanted - 1].trim_prefix("│ ").trim_suffix(" │")
}

// A size with room for every month and every garment.
fn room_for(family: Family) -> (Int, Int) { (130, 24 + family.pieces.size) }

// Lists for this many months from January 2027. Crowded ones have a table that scrolls, and
// counts of six digits.
fn lists_lasting(months: MonthCount, is_crowded: Bool) -> Sources {
  last = "{2027 + (months - 1) / 12}-{((months - 1) % 12 + 1).zero_pad(2)}-20"
  rows = if is_crowded { "Jo,bib,9999,Wren,3m,any\n".repeat(20) } else { "Jo,bib,1,Wren,3m,any" }
  Sources {
    ..no_bags(),
    garments: "bag,kind,count,maker,label,season\n{rows}",
    sizes: "maker,label,from,to\nWren,3m,0,99",
    growth: "date,length\n2027-01-01,50\n{last},80",
  }
}

// Each of `starts` is a row's garment and bag.
fn expect_rows_start(rows: [Text], starts: [Str]) {
  expect rows.size == starts.size
  for position, start in starts { expect rows[position].starts_with("│ {start} ") }
}

// Checks that the table has these rows and no others, with timelines from the month at `first`.
fn expect_garments(shown: Str, model: Model, rows: [Row], first: Size = 0) {
  months = model.months()[first..].first_items(12).map(month => copy month)
  expected = rows.map(row => {
    timeline = months.map(month => {
      if month.any(on => row.worn.has(on)) { return "■■" }
      if month.any(on => row.fitting.has(on)) { "□□" } else { "··" }
    })

    "│ {row.description()} {row.piece.bag.typed} {timeline.join("")} {model.verdict(row)} │"
  })

  expect table_rows(shown).sorted() == expected.sorted()
}

fn expect_later_months_marked(
  months: MonthCount,
  chosen: Size,
  columns: Columns,
  is_crowded: Bool,
) {
  var screen = Screen(lists_lasting(months, is_crowded), size: (columns, 24))
  screen.app.month = chosen
  names = List.filled_by(months, month => "{year.words().list()[month % 12]}")
  for (key, first) in [("m", chosen), ("b", 0), ("k", 0)] {
    initials = names[first..].first_items(12).map(name => "{name[..1]}").join("")
    expect timeline_heading(screen.press(key))
      == initials + if first + 12 < months { "…" } else { "" }
  }

  // The border, its padding and the word "Suitable" take 12 columns.
  room = (columns - 12) / if is_crowded { 7 } else { 4 }
  counted = counted_months(screen.text())
  if months <= room {
    expect counted == names.join(" ")
  } else {
    expect [room, room - 1].any(shown => counted == "{names[..shown].join(" ")} …")
  }
}

// Months

test "a month shows what suits it, and what it's short of" {
  var screen = Screen(three_bags(), "2027-02-20")
  february = screen.press("m")
  expect february.contains("at 55–55.8 cm")
  expect february.contains("bodysuit 3/4, need 1 coat 0/1, need 1")
  expect february.contains("3 × bodysuit Ann ■■······· now") and not february.contains("striped")

  march = screen.press(right)
  expect march.contains("bodysuit 7/4 (3 on 1 Mar)")
  expect march.contains("4 × bodysuit, striped Bo ■■■····· from 2 Mar 2027")
}

test "a month's garments go by kind, and then as they're listed" {
  var screen = Screen(example())
  expect_rows_start(table_rows(screen.press("m{right.repeat(6)}")), [
    "7 × bodysuit Marek",
    "3 × sleepsuit Next door",
    "2 × sleepsuit, foxes Marek",
    "1 × sun hat, neck flap Marek",
    "1 × swimsuit Next door",
    "4 × trousers Marek",
  ])
}

test "the months stop at both ends, and the chosen one is always in sight" {
  var screen = Screen(three_bags(), "2027-02-20")
  first = screen.press("m")
  expect screen.press(left) == first
  last = screen.press(right.repeat(20))
  expect last.contains("◀ Sep 2027 Oct 2027\n") and last.contains("77.3–80 cm")
  expect last.contains("None.")
}

test "a month's page shows what the model works out" (family: Family, choice: u8) {
  model = family.model()
  position = choice % model.months().size
  month = model.months()[position]
  var screen = Screen.of_family(family, room_for(family))
  shown = screen.press("m{right.repeat(position)}")
  for kind in model.kinds() {
    counts = model.counts(kind, month)
    var line = " {kind.name} {counts.suitable}/{counts.wanted}"
    if counts.short > 0 { line += ", need {counts.short}" }
    if counts.warning is some((on, count)) { line += " ({count} on {on.day} {month_of(on)})" }
    expect shown.contains("{line} ") == (counts.wanted > 0)
  }

  suiting = model.rows.filter(row => month.any(on => row.worn.has(on)))
  expect_garments(shown, model, suiting, position)
}

// Kinds

test "a kind shows its counts for each month, and its garments from every bag" {
  var screen = Screen(three_bags(), "2027-02-20")
  bodysuits = screen.press("k")
  expect bodysuits.contains("│ Feb Mar Apr May Jun Jul Aug Sep Oct │")
  expect bodysuits.contains("Wanted 4 4 4 4 4 4 4 4 4")
  expect bodysuits.contains("Suitable 3 7 4 4 0 0 0 0 0")
  expect bodysuits.contains("Short 1 0 0 0 4 4 4 4 4")

  coats = screen.press("{down}{right}")
  expect coats.contains("1 × coat, red Ann ···□□···· wrong season")
  expect coats.contains("1 × coat Cy ········· keep for later")
  expect coats.contains("For Dec–Feb. Pass it along: its fitting dates miss its season.")
}

test "a kind's garments go by the shortest length that they fit" {
  var screen = Screen(example())
  expect_rows_start(table_rows(screen.press("k"))[..4], [
    "6 × bodysuit, white Priya",
    "3 × bodysuit, wrap front Priya",
    "2 × bodysuit Tom and Ana",
    "5 × bodysuit, stripes Tom and Ana",
  ])
}

test "the largest counts are shown whole, and apart" {
  garments = "bag,kind,count,maker,label,season\n" + "Ann,bib,9999,Wren,newborn,any\n".repeat(2)
  sources = Sources { ..three_bags(), garments, wanted: "kind,count,season\nbib,9999,any" }
  var screen = Screen(sources, "2027-02-20")
  shown = screen.press("k")
  expect shown.contains("Wanted 9999 9999 9999 ") and shown.contains("Suitable 19998 19998 0 ")
}

test "a kind's page shows what the model works out" (family: Family) {
  model = family.model()
  var screen = Screen.of_family(family, room_for(family))
  for position, kind in model.kinds() {
    shown = screen.press(if position == 0 { "k" } else { right })
    months = model.months().map(month => model.counts(kind, month))
    expect shown.contains("│ Wanted {months.map(one => "{one.wanted}").join(" ")} │")
    expect shown.contains("│ Suitable {months.map(one => "{one.suitable}").join(" ")} │")
    expect shown.contains("│ Short {months.map(one => "{one.short}").join(" ")} │")
    expect_garments(shown, model, model.rows.filter(row => row.piece.kind == kind))
  }
}

// Bags

test "a bag shows when it's needed and what's in it" {
  var screen = Screen(three_bags(), "2027-02-20")
  ann = screen.press("b")
  expect ann.contains("Open this one next. It's needed now.")
  expect ann.contains("3 to wear, 0 to keep for later, 1 to pass along.")

  cy = screen.press("{right}{right}")
  expect cy.contains("│ It's needed from 1 May 2027.") and not cy.contains("bodysuit")
  expect cy.contains("1 to wear, 1 to keep for later, 0 to pass along.")
}

test "a bag's page says when it goes whole, over its counts and its garments" {
  var screen = Screen(late_bags(), "2027-02-01")
  expect screen.press("b").contains("│ Open this one next. It's needed now. │")

  jo = screen.press(left)
  expect jo.contains("│ Pass the whole bag along, unopened. │") and not jo.contains("Nothing in it")
  expect jo.contains("│ 0 to wear, 0 to keep for later, 5 to pass along. │")
  expect jo.contains("│ 2 × vest Jo ·· outgrown │")
  expect jo.contains("│ 3 × romper, lemons Jo □□ wrong season │")
}

test "the page of a bag with nothing to wear but something to keep gives the estimate's end" {
  var screen = Screen(late_bags_with_coats(), "2027-02-01")
  jo_or_lou = screen.press(each("b{left}", "b{right}{right}"))
  expect jo_or_lou.contains("│ Nothing in it to wear by 22 Mar 2027. │")
}

test "a bag's page shows what the model works out" (family: Family) {
  model = family.model()
  var screen = Screen.of_family(family, room_for(family))
  for position, bag in model.bags() {
    shown = screen.press(if position == 0 { "b{left.repeat(3)}" } else { right })
    rows = model.rows.filter(row => row.piece.bag == bag)
    to_wear = rows.filter(row => row.verdict == :wear).sum(row => row.piece.count)
    to_keep = rows.filter(row => row.verdict == :keep).sum(row => row.piece.count)
    to_pass = rows.sum(row => row.piece.count) - to_wear - to_keep
    expect shown.contains("│ {to_wear} to wear, {to_keep} to keep for later, {to_pass} to pass")
    expect shown.contains("Open this one next.") == (model.next_bag()?.0 == bag)
    expect shown.contains("│ Opened.") == model.opened.has(bag)
    expect shown.contains("│ Pass the whole bag along, unopened. │") == model.goes_whole(bag)
    expect shown.contains("│ Nothing in it to wear by ")
      == (not model.opened.has(bag) and to_wear == 0 and to_keep > 0)
    expect_garments(shown, model, rows)
  }
}

// Marking a bag as opened

test "opening a bag moves the plan on to the next, and can be undone" {
  var screen = Screen(three_bags(), "2027-02-20")
  expect screen.press("bo").contains("✓ Ann Bo Cy")

  screen.restart()
  expect screen.text().contains("Bo, needed from 2 Mar 2027")
  expect screen.press("b").contains("Open this one next. It's needed from 2 Mar 2027.")
  expect screen.press("{left}on").contains("Ann, needed now")

  screen.restart()
  expect screen.text().contains("Ann, needed now")
}

test "a renamed bag is unopened, and marking it keeps the line with its old name" {
  var screen =
    Screen(Sources { ..example(), garments: example().garments.replace("Priya,", "Priya S,") })
  io.save("baby/opened.txt", "Priya\n")
  screen.restart()
  expect report.text(screen.app.plan, screen.app.opened)
    .contains("\n  Priya S  needed now, for 6 × bodysuit, 5 × sleepsuit\n")

  _ = screen.press("bo")
  expect io.read_text("baby/opened.txt") == "Priya\nPriya S\n"
}

test "Bought is always opened, so it's never next, and o only says so" {
  var sources = two_vests()
  sources.garments = "bag,kind,count,maker,label,season\nJo,vest,2,Wren,3m,any"
  name = each("Bought", "BOUGHT")
  if name == "Bought" {
    sources.bought = "kind,count,maker,label,season\nvest,1,Lune,1m,any"
  } else {
    sources.garments += "\n{name},vest,1,Lune,1m,any"
  }

  var screen = Screen(sources)
  expect screen.text().contains("Jo, needed from 26 Jan 2027")
  before = copy Fs.files
  shown = screen.press("b{right}o")
  expect shown.contains("\nJo ✓ {name}\n") and shown.contains("│ Opened. │")
  expect shown.ends_with("\n{name} is always opened.") and Fs.files == before
}

test "a mark that can't be saved isn't shown, and the next key clears the message" {
  Fs.free_bytes = 0
  var screen = Screen(three_bags(), "2027-02-20")
  shown = screen.press("bo")
  expect shown.contains("Not saved: ") and shown.contains("Open this one next.")
  expect not screen.press(down).contains("Not saved: ")
}

test "o and x save nothing through a link to the other's file, though it isn't there yet" {
  (name, target) = each(("opened.txt", "bought.csv"), ("bought.csv", "opened.txt"))
  var screen = Screen(example())
  file_details.make_symlink_below(io.Folder.open_to_edit("baby"), name, target)
  files = copy Fs.files
  for keys in ["bo", "sx"] {
    shown = screen.press(keys)
    expect shown.contains("\nNot saved: ") and shown.ends_with("so remove the link")
  }

  expect screen.app.opened.is_empty() and Fs.files == files and not io.exists("baby/{target}")
  expect App.load(screen.app.folder).opened.is_empty()
}

// The … that stands for later months

test "a timeline that stops before the plan does ends in …" {
  (keys, heading) = each(
    ("b", "JFMAMJJASOND…"),
    ("k", "JFMAMJJASOND…"),
    ("m{right}", "FMAMJJASONDJ…"),
    ("m{right}{right}", "MAMJJASONDJF"),
  )
  var screen = Screen(example())
  expect timeline_heading(screen.press(keys)) == heading
}

test "a kind's counts end in … if they stop before the plan does" {
  var screen = Screen(example())
  expect counted_months(screen.press("k")) == "{year} Jan Feb"
  io.append_lines("baby/growth.csv", "2028-12-10,87\n")
  expect counted_months(screen.press("r")) == "{year} Jan Feb Mar Apr …"
}

test "at any width, each row of months ends in … exactly when the plan has later ones" (
  months: MonthCount,
  choice: u8,
  columns: Columns,
  is_crowded: Bool,
) {
  expect_later_months_marked(months, choice % months, columns, is_crowded)
}

test "months that only just fit have no …, and those that only just don't have one" {
  expect_later_months_marked(each(12, 13, 17, 18, 22, 23), 0, each(80, 81, 82, 83, 99, 100), false)
}
