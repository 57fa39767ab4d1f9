// The shopping page, and ticking off its lines.
import file_details
import io
import system { FakeDisk }
import ./fixtures { WordCount, example, no_bags, two_vests }
import ./lists { Sources }
import ./model { Family, written }
import ./screen { Screen, down, left, right, up }

with Fs, Disk, FileInfo, FileControl = FakeDisk.new()

const bought_headings = "kind,count,maker,label,season\n"
const ticked_notice = "\nAlready ticked. Choose the next line with ↑ or ↓."
const trousers_row = "trousers,3,Petit Lune,3 months,any\n"

fn to_buy(screen: Screen) -> List<Text> {
  screen.app.plan.shopping.map(line => words.shopping_line(line))
}

// What's highlighted after these keys, as one line. A row may wrap after a range's dash.
fn selected_after(edit screen: Screen, keys: Str) -> Text {
  _ = screen.press(keys)
  ui.highlighted_text(screen.frame()).words().list().join(" ").replace("– ", "–")
}

type Obstacle = mistake | full_disk | link

// What may come between two presses of x, and whether x works again after it.
table Between     | typed: Str                 | frees_x: Bool {
  nothing         | ""                         | false
  stray_letter    | "z"                        | false
  capital_x       | "X"                        | false
  alt_s           | "\x1bs"                    | false
  paste           | "\x1b[200~s\x1b[201~"      | false
  click_on_title  | "\x1b[<0;9;1M\x1b[<0;9;1m" | false
  click_on_border | "\x1b[<0;9;3M\x1b[<0;9;3m" | false
  click_on_line   | "\x1b[<0;9;5M\x1b[<0;9;5m" | true
  up_arrow        | up                         | true
  down_arrow      | down                       | true
  left_arrow      | left                       | true
  right_arrow     | right                      | true
  home            | "\x1b[H"                   | true
  end             | "\x1b[F"                   | true
  page_up         | "\x1b[5~"                  | true
  page_down       | "\x1b[6~"                  | true
  same_page       | "s"                        | true
  other_page      | "ms"                       | true
  mark            | "o"                        | true
  reload          | "r"                        | true
}

// One press of x. If `is_refused`, wanted.csv has a mistake just then.
data Attempt { after: Between, is_refused: Bool = false }

fn expect_only_chosen_lines_saved(attempts: [Attempt]) {
  var screen = Screen(example())
  _ = screen.press("s")
  var chosen = List<Text>(), is_free = true
  for attempt in attempts {
    before = screen.press(attempt.after.typed)
    if attempt.after.frees_x { is_free = true }
    expect not (is_free and before.ends_with(ticked_notice))

    selected = copy to_buy(screen)[screen.app.row]
    if attempt.is_refused { io.append_lines("baby/wanted.csv", "bib,lots,any\n") }
    shown = screen.press("x")
    io.save("baby/wanted.csv", example().wanted)

    is_saved = is_free and not attempt.is_refused
    if is_saved { chosen.push(selected.cut_text(" (").0) }
    bought = screen.app.folder.read_plan().items
      .map(item => item.garment)
      .filter(one => one.bag == "Bought")
    expect bought.map(one => "{one.count} × {one.kind}, {one.maker} {one.label}") == chosen
    expect shown.contains("\nBought ") == is_saved
    expect shown.ends_with(ticked_notice) == not is_free
    if is_saved { is_free = false }
  }
}

test "the shopping page has the model's dates and lines, in order" (family: Family) {
  model = family.model()
  var expected = model.to_buy()
    .flat_map(((heading, lines)) => { ["│ {heading} │"] + lines.map(line => "│ · {line} │") })

  end = written(model.dates[model.dates.size - 1])
  if expected.is_empty() { expected.push("│ Nothing, up to {end}. │") }

  var screen = Screen.of_family(family, (80, 24 + expected.size))
  shown = screen.press("s").lines().map(line => "{line}")
  expect shown.filter(line => line.starts_with("│") and line != "│ │") == expected
}

test "the arrows select a line to buy, and stop at both ends" {
  var screen = Screen(example())
  shown = screen.press("s")
  expect shown.contains("[s] Shopping") and shown.contains("\nNeeded now.\n")
  expect selected_after(edit screen, "{up}{down}")
    == "· 2 × cardigan, Petit Lune 3 months (54–60 cm), for 53 days"
  expect selected_after(edit screen, down.repeat(20))
    == "from 29 Nov 2027 · 1 × sleepsuit, Little Wren 9-12 months (72–80 cm), for 93 days"
}

test "the selected line and its date can be read in full, however far down it is" (
  kind_words: WordCount,
  maker_words: WordCount,
  choice: u8,
) {
  kind = "very ".repeat(kind_words) + "soft"
  maker = "wren ".repeat(maker_words) + "Ltd"
  wanted = List.filled_by(30, number => "{kind} {number},2,spring\n").join("")
  var screen = Screen(Sources {
    ..two_vests(),
    sizes: "maker,label,from,to\nLune,1m,50,54\n{maker},3m,55,62",
    wanted: "kind,count,season\n{wanted}",
  })

  expect selected_after(edit screen, "s{down.repeat(choice % 30)}")
    .ends_with("· 2 × {kind} {choice % 30}, {maker} 3m (55–62 cm), for 2 days")
  expect screen.text().contains("\nNeeded from 1 Mar 2027.\n")
}

test "x saves the selected line as bought, and the plan counts it" {
  var screen = Screen(example())
  before = copy screen.app
  expect screen.press("s").contains("x tick as bought")
  shown = screen.press("{down.repeat(6)}x")
  expect shown.ends_with("\nBought 3 × romper, Nordvik 74 (68–74 cm). Reloaded.")
  expect io.read_text("baby/bought.csv") == "{bought_headings}romper,3,Nordvik,74,summer\n"
  expect screen.app.plan.shopping == before.plan.shopping.filter(line => line.kind != "romper")
  expect report.still_needed(screen.app.plan).entries
    .all(entry => entry.heading != "Jul 2027" and entry.heading != "Aug 2027")
  expect screen.press("b{right.repeat(9)}").contains("✓ Bought\n")

  expect screen.press("s" + "{up}x".repeat(8)).contains("│ Nothing, up to 29 Feb 2028. │")
  printed = report.text(screen.app.plan, screen.app.opened)
  for title in ["Still needed", "To buy"] {
    expect printed.contains("{title}\n  Nothing, up to 29 Feb 2028.\n")
  }

  expect report.open_next(screen.app.plan, screen.app.opened)
    == report.open_next(before.plan, before.opened)
  expect report.pass_along(screen.app.plan, screen.app.opened)
    == report.pass_along(before.plan, before.opened)
}

test "x saves nothing on a line with no size, with no lines, or on another page" {
  var no_size = two_vests()
  no_size.sizes = no_size.sizes.replace("55,62", "58,62")
  (sources, keys, footer) = each(
    (no_size, "s{down}x", "Add a size to sizes.csv that fits these days, and then press r."),
    (no_bags(), "sx", "q quit"),
    (two_vests(), "xmxkxbx", "q quit"),
  )
  var screen = Screen(sources)
  expect screen.press(keys).ends_with(footer) and not io.exists("baby/bought.csv")
}

test "a tick has each season in which its kind is wanted" {
  var sources = two_vests()
  sources.sizes += "\nOak,62,56,62"
  sources.seasons += "\nsummer,Jun,Aug"
  sources.wanted = "kind,count,season\nvest,3,winter\nvest,0,summer\nvest,4,spring"
  var screen = Screen(sources)
  _ = screen.press("s{down}x")
  expect io.read_text("baby/bought.csv") == "{bought_headings}vest,4,Wren,3m,winter+spring\n"
}

test "a tick keeps a bought.csv that a spreadsheet has changed" {
  bought = "season;kind;count;maker;label;shop\nany;vest;1;Wren;newborn;market"
  var screen = Screen(Sources { ..two_vests(), bought }, "2027-02-01")
  expect report.text(screen.app.plan, screen.app.opened).ends_with("""
    To buy
      now  3 × vest, Wren 3m (55–62 cm), for 30 days

    Pass along
      Jo      the whole bag, unopened (2 garments)
      Bought  1 × vest (Wren newborn): outgrown

    """)

  _ = screen.press("sx")
  screen.restart()
  expect to_buy(screen).is_empty() and screen.app.next_opening() is none
  expect io.read_text("baby/bought.csv") == "{bought}\nany;vest;3;Wren;3m;\n"
}

test "a tick from a copy that hasn't reloaded keeps the other parent's" {
  var one = Screen(two_vests()), other = Screen(two_vests())
  _ = one.press("sx")
  _ = other.press("s{down}x")
  expect io.read_text("baby/bought.csv")
    == "{bought_headings}vest,3,Wren,newborn,any\nvest,3,Wren,3m,any\n"
  expect to_buy(other).is_empty()
}

test "if a tick can't be saved, the plan stays and the notice says why" {
  var screen = Screen(two_vests())
  why = match each(Obstacle.all) {
    :mistake => {
      io.save("baby/growth.csv", "date,length\nsoon,50")
      "growth.csv, line 2: "
    }
    :full_disk => {
      Fs.free_bytes = 0
      `"baby/bought.csv": `
    }
    :link => {
      file_details.make_symlink("garments.csv", "baby/bought.csv")
      "bought.csv: it's linked with garments.csv"
    }
  }

  (files, lines) = (copy Fs.files, to_buy(screen))
  expect screen.press("s{down}x").contains("\nNot saved: {why}")
  expect Fs.files == files and to_buy(screen) == lines and screen.app.row == 1
}

test "a second x saves nothing, until a line is chosen" {
  var screen = Screen(example())
  rompers = "{bought_headings}romper,3,Nordvik,74,summer\n"
  shown = screen.press("s{down.repeat(6)}xxx")
  expect io.read_text("baby/bought.csv") == rompers
  expect shown.contains("· 3 × trousers") and shown.ends_with(ticked_notice)

  _ = screen.press("{up}x")
  expect io.read_text("baby/bought.csv") == rompers + trousers_row
}

test "a tick that wasn't saved can be tried again at once" {
  var screen = Screen(example())
  io.append_lines("baby/wanted.csv", "bib,lots,any\n")
  expect screen.press("sx").contains("Not saved: ") and not io.exists("baby/bought.csv")

  io.save("baby/wanted.csv", example().wanted)
  _ = screen.press("x")
  expect io.read_text("baby/bought.csv") == bought_headings + trousers_row
}

test "whatever is pressed, x saves the selected line, and just once for each choice" (
  attempts: [Attempt; 4],
) {
  run_as_written()
  expect_only_chosen_lines_saved(attempts)
}

test "after a tick, x works again only once a line is chosen or another of our keys is pressed" {
  expect_only_chosen_lines_saved([
    Attempt { after: :nothing },
    Attempt { after: each(Between.all) },
  ])
}

test "after a tick, choosing a line with the wheel lets x work again" {
  var screen = Screen(example())
  expect screen.press("s{down.repeat(6)}x\x1b[<65;9;5Mxx").ends_with(ticked_notice)
  expect io.read_text("baby/bought.csv").lines().size == 3
}

test "a reload refuses a large size with a blank from, and the last good plan stays" {
  var screen = Screen(example())
  before = to_buy(screen)
  io.append_lines("baby/sizes.csv", "Nordvik,92,,92\n")
  expect screen.press("sr").contains(`Not reloaded: sizes.csv, line 20: "from" can be blank`)
  expect to_buy(screen) == before
}
