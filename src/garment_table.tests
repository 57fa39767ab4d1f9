// The selected garment's details, and a narrow table. Each page's rows are tested with that page.
import system { FakeDisk }
import ./fixtures { WordCount, example, no_bags, three_bags }
import ./lists { Sources }
import ./screen { Screen, down, right }

with Fs, Disk, FileInfo, FileControl = FakeDisk.new()

fn one_garment(bag: Str, maker: Str, note: Str) -> Sources {
  Sources {
    ..three_bags(),
    garments: "bag,kind,count,maker,label,season,note\n{bag},bib,1,{maker},0-3 months,any,{note}",
    sizes: "maker,label,from,to\n{maker},0-3 months,56,62",
  }
}

// The first two lines under the table.
fn explained(shown: Str) -> List<Text> {
  lines = shown.lines()
  border = lines.find_last_where(line => line.starts_with("╰")) else panic("there's no table")
  lines[border + 1..].first_items(2).map(line => "{line}")
}

test "the selected garment is explained" {
  var screen = Screen(three_bags(), "2027-02-20")
  shown = screen.press("m{right}{down}")
  expect shown.contains("Wren 3m is 56–62 cm. Fits from 2 Mar 2027 until 1 May 2027.")
  expect shown.contains("For any season. Wear it from 2 Mar 2027.")
}

test "an outgrown garment has no fitting dates, and is to be passed along" {
  var screen = Screen(example())
  expect explained(screen.press("b{down}{down}"))
    == ["Petit Lune 1 month is up to 53 cm.", "For any season. Pass it along: it won't fit again."]
}

test "a garment that isn't outgrown when the estimate ends has no last fitting day" {
  var screen = Screen(example())
  expect explained(screen.press("b{right.repeat(6)}{down.repeat(3)}")) == [
    "Nordvik 80 is 74–80 cm. Fits from 6 Nov 2027 onward.",
    "For Dec–Feb. Wear it from 1 Dec 2027.",
  ]
  expect explained(screen.press(right)) == [
    "Maple 24 months is 81.3–86.4 cm.",
    "For Jun–Aug. Keep it: its turn may come after your estimate ends.",
  ]
}

test "everyday names don't hide a garment's last fitting day, its bag or its note" {
  (bag, note) = ("Grandma and Grandpa 2", "the striped one with yellow poppers")
  var screen = Screen(one_garment(bag, "Marks and Spencer", note), "2027-02-20")
  shown = screen.press("m{right}").replace("\n", " ")
  expect shown.contains("until 1 May 2027.")
  expect shown.contains(bag) and shown.contains(note)
}

test "a note of any length leaves room for the rest" {
  var screen = Screen(one_garment("Ann", "Marks and Spencer", "soft ".repeat(500)), "2027-02-20")
  shown = screen.press("m{right}").replace("\n", " ")
  expect shown.contains("until 1 May 2027.") and shown.contains("1 × bib, soft")
}

test "all that's known of the selected garment can be read, on every page" (
  bag_words: WordCount,
  maker_words: WordCount,
  note_words: WordCount,
) {
  bag = "gran ".repeat(bag_words - 1) + "Bea"
  maker = "wren ".repeat(maker_words - 1) + "Ltd"
  note = "very ".repeat(note_words - 1) + "soft"
  var screen = Screen(one_garment(bag, maker, note), "2027-02-20")
  shown = screen.press(each("m{right}", "k{right}{right}", "b")).replace("\n", " ")
  for detail in [bag, note, "{maker} 0-3 months is 56–62 cm.", "2 Mar 2027 until 1 May 2027."] {
    expect shown.contains(detail)
  }

  expect shown.contains("For any season. Wear it from 2 Mar 2027.") and shown.contains("q quit")
}

test "at any width, the table has all of a garment's count or none of it" {
  var sources = Sources { ..no_bags(), growth: example().growth }
  sources.wanted += "\nA,1,any"
  sources.garments += "\nJo,A,8888,Lune,3m,any"
  var screen = Screen(sources, size: (each(1..=80), 24))
  shown = screen.press("m")
  row = shown.lines().first_where(line => line.contains("■·") or line.contains("■■")) else return
  expect row.count("8") == 0 or row.contains("8888 ")
}
