// The Next page, and what all the pages share.
import io
import system { FakeDisk }
import ./fixtures { example, late_bags, no_bags, plan_on, three_bags }
import ./model { Family }
import ./screen { Screen, down, left, right }

with Fs, Disk, FileInfo, FileControl = FakeDisk.new()

type Cells = Int where 1 <= it <= 130

// What the Next page has under "Pass along", as one line, since the panel wraps what's long.
fn passed_along(shown: Str) -> Text {
  rows = shown.cut_text("Pass along").1 else panic("it isn't the Next page")
  cells = rows.lines().filter_map(row => row.cut_text("│ ").1?.cut_text("│ ").1)
  cells.map(cell => cell.trim_suffix("│")).join(" ").words().list().join(" ")
}

// The Next page

test "the first screen has the three answers" {
  var screen = Screen(three_bags(), "2027-02-20")
  shown = screen.text()
  expect shown.contains("20 Feb 2027, about 55 cm")
  expect shown.contains("Ann, needed now, for 3 × bodysuit")
  expect shown.contains("│ Feb 2027 ┃") and shown.contains("│ · 1 × bodysuit ┃")
  expect shown.contains("1 × hat (Lune 3m): wrong season")
}

test "the Next page passes along what the model does" (family: Family) {
  var expected = family.model().pass_along().map(((bag, lines)) => "{bag} · {lines.join(" · ")}")
  if expected.is_empty() { expected.push("Nothing yet.") }

  var screen = Screen.of_family(family, (80, 24 + 2 * family.pieces.size))
  expect passed_along(screen.text()) == expected.join(" ")
}

test "o changes at once between a whole bag and its rows" {
  var screen = Screen(late_bags(), "2027-02-01")
  others = "Sam · 1 × vest (Lune 1m): outgrown Kit · the whole bag, unopened (1 garment)"
  whole = "Jo · the whole bag, unopened (5 garments) {others}"
  expect passed_along(screen.text()) == whole

  jo = screen.press("b{left}o")
  expect jo.contains("│ Opened. │") and not jo.contains("whole bag")
  expect passed_along(screen.press("n"))
    == "Jo · 2 × vest (Lune 1m): outgrown · 3 × romper, lemons (Wren 3m): wrong season {others}"

  expect screen.press("b{left}o").contains("│ Pass the whole bag along, unopened. │")
  expect passed_along(screen.press("n")) == whole
}

test "a whole bag's line is in sight, even if we had scrolled far down its rows" {
  var sources = late_bags()
  sources.garments += "\nJo,vest,30,Lune,1m,any,".repeat(40)
  var screen = Screen(sources, "2027-02-01")
  expect not passed_along(screen.press("b{left}on{right}{down.repeat(20)}")).contains("Jo")

  expect passed_along(screen.press("b{left}on"))
    .starts_with("Jo · the whole bag, unopened (1205 garments) Sam")
}

// Every page

test "before the birth, the due date is shown" {
  expect baby_today(plan_on("2026-11-01", three_bags())) == "Due 1 Jan 2027"
}

test "empty lists can be browsed" {
  var screen = Screen(no_bags(), "2027-02-20")
  expect screen.press("m{down}").contains("Nothing is wanted this month.")
  expect screen.press("{each("k", "b")}{right}{down}").contains("nothing in garments.csv")
  expect screen.press("s{down}").contains("│ Nothing, up to 28 Oct 2027. │")
}

test "any keys work at any size" (choices: List<u8>, columns: Cells, rows: Cells) {
  var screen = Screen(three_bags(), "2027-02-20", (columns, rows))
  _ = screen.text()
  for choice in choices.first_items(40) {
    events = screen.session.active_events()
    screen.session.send_event(events[choice % events.size])
    _ = screen.text()
    expect screen.app.month < 9 and screen.app.kind < 3 and screen.app.bag < 3
  }
}

// Reloading

test "r picks up a change to the lists, even if the chosen bag is gone" {
  var screen = Screen(three_bags(), "2027-02-20")
  io.save("baby/garments.csv", "bag,kind,count,maker,label,season\nGran,bib,2,Wren,3m,any")
  shown = screen.press("b{right}{right}r")
  expect shown.contains("2 × bib Gran") and shown.contains("Reloaded.")
}

test "after a mistake, the last good plan stays on the screen" {
  var screen = Screen(three_bags(), "2027-02-20")
  io.save("baby/growth.csv", "date,length\nsoon,50")
  shown = screen.press("r")
  expect shown.contains("Not reloaded: growth.csv, line 2: ") and shown.contains("Ann, needed now")
}

test "after a reload, o marks the bag that we were on, even if it has moved" {
  var screen = Screen(example())
  expect screen.press("b{right}{right}").contains("Bag: Cousin Jo")
  garments = io.read_text("baby/garments.csv")
  jos = garments.lines().filter(line => line.starts_with("Cousin Jo,")).join("\n")
  others = garments.lines().filter(line => not line.starts_with("Cousin Jo,")).join("\n")

  io.save("baby/garments.csv", "{others}\n{jos}")
  expect screen.press("ro").contains("Bag: Cousin Jo")
  expect io.read_text("baby/opened.txt") == "Cousin Jo\n"

  io.save("baby/garments.csv", others)
  shown = screen.press("r")
  expect shown.contains("Bag: Priya") and shown.ends_with("Reloaded. Cousin Jo is gone.")
}

test "a reload keeps the chosen month and kind" {
  var screen = Screen(example())
  july = screen.press("m{right.repeat(6)}")
  cardigans = screen.press("k{right.repeat(3)}r")
  expect cardigans.contains("1 × cardigan, yellow") and cardigans.ends_with("Reloaded.")
  expect screen.press("m") == july and july.contains(" JASONDJF ")
}
