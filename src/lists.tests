import ./fixtures { day, example, no_bags, three_bags }
import ./garment { Range }
import ./length { Length }
import ./sheet { Mistake }

type Source = garments | bought | sizes | growth | seasons | wanted

// What's said of the three bags' lists, once one of them has another row.
fn complaint(file: Source, row: Str) -> Text {
  var sources = three_bags()
  match file {
    :garments => sources.garments += "\n{row}"
    :bought => sources.bought = "kind,count,maker,label,season\n{row}"
    :sizes => sources.sizes += "\n{row}"
    :growth => sources.growth += "\n{row}"
    :seasons => sources.seasons += "\n{row}"
    :wanted => sources.wanted += "\n{row}"
  }

  first_mistake(sources)
}

fn first_mistake(sources: Sources) -> Text {
  _ = parse(sources) catch mistake { return mistake.text() }
  "none"
}

test "a label means what its own maker says" {
  ranges = parse(three_bags()).garments.map(one => (one.range.shortest, one.range.longest))
  expect ranges[..3] == [(0, 560_000), (560_000, 620_000), (540_000, 600_000)]
  expect ranges[5] == (863_600, 914_400)
}

test "names match whatever their case, and a blank count is one" {
  rows = parse(three_bags()).garments.map(one => "{one.bag} {one.count} {one.kind}")
  expect rows[..4] == ["Ann 3 bodysuit", "Bo 4 bodysuit", "Bo 1 hat", "Ann 1 coat"]
}

test "seasons are the parents' own, and can be joined" {
  garments = parse(three_bags()).garments
  expect garments[3].season.months == [1, 2, 12] and garments[4].season.months == [3, 4, 5, 6, 7, 8]
}

test "the estimate is put in date order, and needs two dates" {
  expect parse(three_bags()).estimate == [day("2027-01-01", 50), day("2027-10-28", 80)]
  one_date = growth_csv.rows_of("date,length\n2027-01-01,50")
  expect growth_csv.parse(one_date) fails Mistake { line: none, .. }
}

test "a garment that can't be judged is refused" {
  (row, message) = each(
    ("Cy,hat,1,Lune,6m,any", `sizes.csv has no lengths for Lune "6m"`),
    ("Cy,hat,1,Wren,6m,fall", `"fall" isn't one of the seasons: any, winter, spring, summer`),
    ("Cy,hat,1,Wren,6m", `"season" is blank`),
    ("Cy,hat,0,Wren,6m,any", "the count has to be from 1 to 9999"),
    ("Cy,hat,two,Wren,6m,any", `"two" isn't a whole number`),
  )
  expect complaint(:garments, row) == "garments.csv, line 8: {message}"
  expect complaint(:bought, row.trim_prefix("Cy,")) == "bought.csv, line 2: {message}"
}

test "a row with an unknown size can't hide in the note before it" {
  expect complaint(:garments, "X,hat,1,Wren,3m,any,\"open\nY,hat,1,Wren,50,any,ears 2\"")
    == "garments.csv, line 8: a quote isn't closed on this line"
      + " (if a cell has several lines, put it on one)"
}

test "a size that's unclear is refused" {
  (row, message) = each(
    ("WREN,3m,50,60", "this maker and label are listed twice"),
    ("Lune,62,62,62", `"from" has to be less than "to"`),
    ("Lune,6m,600,670", `"600" isn't a length such as 62.5 cm or 24 in`),
  )
  expect complaint(:sizes, row) == "sizes.csv, line 7: {message}"
}

test "an impossible estimate is refused" {
  (row, message) = each(
    ("2027-01-01,51", "2027-01-01 is listed twice"),
    ("2027-02-01,49", "the baby is shorter than on 2027-01-01"),
    ("2027-02-30,55", `"2027-02-30" isn't a date such as 2027-03-25`),
  )
  expect complaint(:growth, row) == "growth.csv, line 4: {message}"
}

test "a season that's unclear is refused" {
  (row, message) = each(
    ("Any,1,2", `there's already a season called "any"`),
    ("wet,Ju,Aug", `"Ju" isn't a month such as Mar or 3`),
    ("wet,1,13", `"13" isn't a month such as Mar or 3`),
    ("wet+cold,1,2", "a season's name can't have a +, which joins seasons"),
  )
  expect complaint(:seasons, row) == "seasons.csv, line 5: {message}"
}

test "a kind has one wanted count for each month" {
  (row, message) = each(
    ("Coat,2,any", `"coat" already has a count for some of these months`),
    ("hat,-1,any", "the count has to be from 0 to 9999"),
  )
  expect complaint(:wanted, row) == "wanted.csv, line 4: {message}"
  expect complaint(:wanted, "coat,2,spring") == "none"
}

test "any row is either read or blamed on its own file" (file: Source, cells: List<Text>) {
  said = complaint(file, cells.join(","))
  expect said == "none" or said.starts_with("{file.name}.csv, line ")
}

type Place = range_start | range_end | figure

// The length that the lists give for a cell that's typed in this place, on line 2 of its file.
fn read_at(place: Place, cell: Str) -> Length {
  var sources = Sources {
    ..three_bags(),
    garments: "bag,kind,count,maker,label,season\nJo,bib,1,Wren,3m,any",
  }

  match place {
    :range_start => {
      sources.sizes = "maker;label;from;to\nWren;3m;{cell};250"
      parse(sources).garments[0].range.shortest
    }
    :range_end => {
      sources.sizes = "maker;label;from;to\nWren;3m;0;{cell}"
      parse(sources).garments[0].range.longest
    }
    :figure => {
      sources.growth = "date;length\n2027-01-01;{cell}\n2027-02-01;250"
      parse(sources).estimate[0].length
    }
  }
}

type Hundredths = Int where 0 < it < 25_000

fn expect_no_guess(hundredths: Hundredths) {
  place = each(Place.all)
  number = "{hundredths / 100}{each(".", ",")}{(hundredths % 100).zero_pad(2)}"
  expect read_at(place, "{number} cm") == hundredths * 100
  if hundredths * 254 < 2_500_000 { expect read_at(place, "{number} in") == hundredths * 254 }

  bare = number + each("", " ", "\u{a0}", "\u{200b}")
  if hundredths >= 4000 {
    expect read_at(place, bare) == hundredths * 100
  } else {
    expect read_at(place, bare) fails Mistake { file, line: some(2), message }
      and file == (if place is :figure { "growth.csv" } else { "sizes.csv" })
      and message.starts_with("\"{number}\" needs a unit")
  }
}

test "wherever a length is typed, it has the unit that it's given, or is 40 cm or more" (
  hundredths: Hundredths,
) {
  expect_no_guess(hundredths)
}

test "a length needs a unit at 0.01 and at 39.99, but not at 40" {
  expect_no_guess(each(1, 3999, 4000))
}

fn expect_blank_only_if_first(hundredths: Hundredths) {
  (unit, exact) = each(("cm", hundredths * 100), ("in", hundredths * 254))
  if exact > 2_500_000 { return }  // That's refused as no length at all.
  said = complaint(:sizes, "Oak,big,,{hundredths / 100}.{(hundredths % 100).zero_pad(2)} {unit}")
  if exact <= 620_000 {
    expect said == "none"
  } else {
    expect said.starts_with("sizes.csv, line 7: ") and said.contains("the shortest length")
  }
}

test "a blank from is accepted exactly up to 62 cm" (hundredths: Hundredths) {
  expect_blank_only_if_first(hundredths)
}

test "a blank from is accepted up to 62 cm and refused just above it, in either unit" {
  expect_blank_only_if_first(each(2440, 2441, 6200, 6201))
}

table Stem     | typed: Str   | seen: Str {
  cap          | "cap"        | "cap"
  capitals     | "CAP"        | "cap"
  two_words    | "sun cap"    | "sun cap"
  accent       | "b\u{e9}r"   | "bér"
  accent_apart | "BE\u{301}R" | "bér"
}

table Ending   | typed: Str  | seen: Str {
  nothing      | ""          | ""
  s            | "s"         | "s"
  s_and_unseen | "S\u{200d}" | "s"
  es           | "es"        | "es"
  e            | "e"         | "e"
  ss           | "ss"        | "ss"
  sses         | "SSES"      | "sses"
  apart        | " s"        | " s"
}

data Kind { stem: Stem, ending: Ending }

fn Kind.typed(self) -> Text { @stem.typed + @ending.typed }

fn Kind.is_plural_of(self, other: Kind) -> Bool {
  @stem.seen == other.stem.seen
    and (@ending.seen == other.ending.seen + "s" or @ending.seen == other.ending.seen + "es")
}

// Lists the first `wanted` of the kinds in wanted.csv, each for a month of its own, and the rest in
// garments.csv.
fn with_kinds(kinds: [Kind], wanted: Size) -> Sources {
  var sources = no_bags()
  for i, kind in kinds[..wanted] {
    sources.seasons += "\nm{i},{i + 1},{i + 1}"
    sources.wanted += "\n{kind.typed()},1,m{i}"
  }

  for kind in kinds[wanted..] { sources.garments += "\nJo,{kind.typed()},1,Wren,3m,any" }

  sources
}

fn expect_first_pair_blamed(kinds: [Kind], wanted: Size) {
  sources = with_kinds(kinds, wanted)
  for i, kind in kinds {
    earlier = kinds[..i].filter(other => kind.is_plural_of(other) or other.is_plural_of(kind))
    if earlier.is_empty() { continue }
    expect parse(sources) fails Mistake { file, line, message }
      and file == (if i < wanted { "wanted.csv" } else { "garments.csv" })
      and line == (if i < wanted { i + 2 } else { i - wanted + 2 })
      and earlier.any(other => message.starts_with("\"{other.typed()}\" and \"{kind.typed()}\" "))
    return
  }

  read = parse(sources)
  expect Set.of(read.wants.map(want => want.kind) + read.garments.map(one => one.kind)).size
    == Set.of(kinds.map(kind => kind.stem.seen + kind.ending.seen)).size
}

test "the first kind that's an earlier one's plural or singular is blamed, and no other" (
  kinds: List<Kind>,
  wanted: u8,
) {
  expect_first_pair_blamed(kinds, wanted % (min(kinds.size, 12) + 1))
}

test "kinds with any two endings are refused just if one is a plural of the other, in either list" {
  kinds = [
    Kind { stem: :cap, ending: each(Ending.all) },
    Kind { stem: :capitals, ending: each(Ending.all) },
  ]
  expect_first_pair_blamed(kinds, each(0, 1, 2))
}

test "bags may differ by a last s" {
  expect complaint(:garments, "Anns,hat,1,Wren,3m,any") == "none"
}

test "what's bought comes after the other garments, in a bag of its own" {
  bought = "Season;kind;count;maker;label;note;bag\nwinter;COAT;;lune;3m;blue;Ann"
  garments = parse(Sources { ..three_bags(), bought }).garments
  expect garments[..6] == parse(three_bags()).garments
  expect garments[6..] == [
    Garment {
      bag: "Bought",
      kind: "coat",
      count: 1,
      maker: "lune",
      label: "3m",
      range: Range { shortest: 540_000, longest: 600_000 },
      season: fixtures.winter,
      note: "blue",
    },
  ]
}

test "a bag called Bought in garments.csv is the same bag, and keeps its spelling" {
  var sources = three_bags()
  sources.garments = sources.garments.replace("Bo,", "bought,")
  sources.bought = "kind,count,maker,label,season\nbib,1,Wren,3m,any"
  expect parse(sources).garments.map(one => one.bag)
    == ["Ann", "bought", "bought", "Ann", "Cy", "Cy", "bought"]
}

test "the first mistake is given, going through seasons, wanted, sizes, garments and growth" {
  mended = each(0..5)
  var sources = example()
  if mended < 1 { sources.seasons += "wet,1,13" }
  if mended < 2 { sources.wanted += "bib,lots,any" }
  if mended < 3 { sources.sizes += "Oak,big,70,60" }
  if mended < 4 { sources.garments += "Jo,bib,0,Nordvik,74,any," }
  sources.growth += "soon,50"

  places = [
    "seasons.csv, line 8: ",
    "wanted.csv, line 10: ",
    "sizes.csv, line 20: ",
    "garments.csv, line 41: ",
    "growth.csv, line 9: ",
  ]
  expect first_mistake(sources).starts_with(places[mended])
}

test "bought.csv is read just after garments.csv" {
  var sources = Sources { ..three_bags(), bought: "", growth: "" }
  expect parse(sources) fails Mistake { file: "bought.csv", message: "it's empty", .. }
  sources.garments += "\nCy,hat"
  expect parse(sources) fails Mistake { file: "garments.csv", .. }
}

test "a mistake names the seasons with the letters that they were typed with" {
  var sources = three_bags()
  sources.seasons += "\nKış,12,2"
  sources.wanted += "\nhat,1,yaz"
  expect parse(sources) fails Mistake { message, .. } and message.ends_with("summer, kış")
  expect complaint(:seasons, "KIŞ,12,2\nkış,1,2")
    == `seasons.csv, line 6: there's already a season called "kış"`
}
