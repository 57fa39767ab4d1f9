// Reads the parents' five lists and what they've bought, and checks them against each other.
import ./bags
import ./folder_files { File }
import ./garment { Count, Garment, ListedSize, Range }
import ./growth { Day, Estimate }
import ./length { Length }
import ./lists/cells { date_in, have_clear_units, length_in, month_in, number_in }
import ./lists/spellings { Kinds, Spellings, have_no_plural_pair }
import ./names
import ./season { Season }
import ./sheet { Row }
import ./shopping { Purchase }
import ./supply { Want, WantedCount }

// The text of each file. There's no bought.csv until something has been bought.
pub data Sources {
  garments: Text,
  bought: Text? = none,
  sizes: Text,
  growth: Text,
  seasons: Text,
  wanted: Text,
}

const bought_columns: List<Str> = ["kind", "count", "maker", "label", "season"]

// Only a first size may be given as "up to" some length. A larger one would seem to fit a newborn.
const longest_first_size = 62 * length.centimeter

pub data Lists {
  garments: List<Garment>,
  estimate: Estimate,
  wants: List<Want>,
  sizes: List<ListedSize>,
}

// By the name keys of the maker and the label.
type Sizes = Map<(Text, Text), ListedSize>

// By name key.
type Seasons = Map<Text, NamedSeason>

data NamedSeason { name: Text, season: Season }

// No two rows give a count for the same kind in the same month.
spec fn are_unambiguous(wants: [Want]) -> Bool {
  every j in 0..wants.size {
    every i in 0..j {
      wants[i].kind != wants[j].kind
        or every month in wants[i].season.months { not wants[j].season.months.has(month) }
    }
  }
}

pub fn parse(sources: Sources) -> Lists {
  claim if succeeds { are_unambiguous(result.wants) }
  claim if succeeds {
    are_listed(
      result.garments,
      garment_rows(sources.garments) + bought_rows(sources.bought),
      parse_sizes(sources.sizes),
    )
  }

  // No plan rests on a guess at a length's unit.
  claim if succeeds {
    have_clear_units(size_rows(sources.sizes), "from")
      and have_clear_units(size_rows(sources.sizes), "to")
      and have_clear_units(growth_rows(sources.growth), "length")
  }

  // Nor on a guess at how short a baby a size fits, unless it's a first size.
  claim if succeeds { are_as_typed(result.sizes, size_rows(sources.sizes)) }

  // No kind's garments go uncounted for being listed under its singular or its plural.
  claim if succeeds {
    have_no_plural_pair(result.wants.map(want => want.kind) + result.garments.map(one => one.kind))
  }

  seasons = parse_seasons(sources.seasons)
  var kinds = Kinds()
  wants = parse_wants(sources.wanted, seasons, edit kinds)
  sizes = parse_sizes(sources.sizes)
  var bag_names = Spellings()
  given = parse_garments(garment_rows(sources.garments), sizes, seasons, edit kinds, edit bag_names)
  bought = parse_garments(bought_rows(sources.bought), sizes, seasons, edit kinds, edit bag_names)
  estimate = parse_estimate(growth_rows(sources.growth))
  Lists { garments: given + bought, estimate, wants, sizes: sizes.values() }
}

fn garment_rows(text: Str) -> List<Row> {
  File.garments.rows(text, ["bag", "kind", "count", "maker", "label", "season"])
}

// These are like the rows of garments.csv, and are all in one bag.
fn bought_rows(text: Text?) -> List<Row> {
  rows = File.bought.rows(text else return [], bought_columns)
  rows.map(row => row.with_cell("bag", bags.bought))
}

// The text of bought.csv with one more row.
pub fn with_purchase(bought: Text?, kind: Str, one: Purchase, season_name: Str) -> Text {
  claim if succeeds and bought is some(before) { result.starts_with(before) }

  text = bought else "{bought_columns.join(",")}\n"
  cells: List<Text> = [kind, "{one.count}", one.size.maker, one.size.label, season_name]
  sheet.with_row(File.bought.file_name, text, bought_columns, cells)
}

fn size_rows(text: Str) -> List<Row> { File.sizes.rows(text, ["maker", "label", "from", "to"]) }

fn growth_rows(text: Str) -> List<Row> { File.growth.rows(text, ["date", "length"]) }

// Each row is a size, with the range that the row gives.
spec fn are_as_typed(sizes: [ListedSize], rows: [Row]) -> Bool {
  sizes.size == rows.size and every i, size in sizes { gives_range(rows[i], size.range) }
}

// Both ends are as they were typed, except that a size of at most 62 cm may leave out its first.
spec fn gives_range(row: Row, range: Range) -> Bool {
  has_length(row, "to", range.longest)
    and if row.optional("from") is none {
      range.shortest == 0 and range.longest <= 620_000
    } else {
      has_length(row, "from", range.shortest)
    }
}

spec fn has_length(row: Row, column: Str, expected: Length) -> Bool {
  row.optional(column) is some(cell) and (length.parse(cell) catch _ { return false }) == expected
}

// Each row is a garment, with the range that its own maker gives for its label.
spec fn are_listed(garments: [Garment], rows: [Row], sizes: Sizes) -> Bool {
  garments.size == rows.size and every i, one in garments { is_sized(one, rows[i], sizes) }
}

spec fn is_sized(one: Garment, row: Row, sizes: Sizes) -> Bool {
  row.optional("maker") == one.maker
    and row.optional("label") == one.label
    and sizes.get((names.key(one.maker), names.key(one.label)))?.range == one.range
}

fn parse_garments(
  rows: [Row],
  sizes: Sizes,
  seasons: Seasons,
  edit kinds: Kinds,
  edit bag_names: Spellings,
) -> List<Garment> {
  claim if succeeds { are_listed(result, rows, sizes) }
  claim if succeeds {
    every one in result { kinds.has(one.kind) }
  }

  claim kinds.has_all_of(old kinds)

  var garments = List<Garment>()
  for row in rows {
    maker = row.required("maker")
    label = row.required("label")
    size = sizes.get((names.key(maker), names.key(label)))
      else fail row.mistake("sizes.csv has no lengths for {maker} \"{label}\"")
    count = Count.of(if row.optional("count") is none { 1 } else { number_in(row, "count") })
      else fail row.mistake("the count has to be from 1 to 9999")
    garments.push(Garment {
      bag: bag_names.settle(row.required("bag")),
      kind: kinds.settle(row),
      count,
      maker,
      label,
      range: size.range,
      season: season_in(row, seasons),
      note: row.optional("note") else "",
    })
  }

  garments
}

fn parse_sizes(text: Str) -> Sizes {
  claim if succeeds {
    have_clear_units(size_rows(text), "from") and have_clear_units(size_rows(text), "to")
  }

  claim if succeeds { are_as_typed(result.values(), size_rows(text)) }

  rows = size_rows(text)
  var sizes: Sizes = Map()
  for at, row in rows {
    invariant are_as_typed(sizes.values(), rows[..at])

    (maker, label) = (row.required("maker"), row.required("label"))
    key = (names.key(maker), names.key(label))
    if sizes.has(key) { fail row.mistake("this maker and label are listed twice") }
    sizes[key] = ListedSize { maker, label, range: range_in(row) }
  }

  sizes
}

fn range_in(row: Row) -> Range {
  claim if succeeds { gives_range(row, result) }

  is_up_to = row.optional("from") is none
  shortest = if is_up_to { 0 } else { length_in(row, "from") }
  longest = length_in(row, "to")
  if is_up_to and longest > longest_first_size {
    fail row.mistake(
      "\"from\" can be blank only up to {length.in_cm(longest_first_size)} cm,"
        + " so give the shortest length that this size fits"
    )
  }

  if shortest >= longest { fail row.mistake("\"from\" has to be less than \"to\"") }
  Range { shortest, longest }
}

fn parse_estimate(rows: [Row]) -> Estimate {
  claim if succeeds { have_clear_units(rows, "length") }

  figures = rows
    .map(row => (Day { date: date_in(row), length: length_in(row, "length") }, row))
    .sorted_by(((day, _)) => day.date)
  for i in 1..figures.size {
    (earlier, _) = figures[i - 1]
    (later, row) = figures[i]
    if earlier.date == later.date { fail row.mistake("{later.date} is listed twice") }
    if earlier.length > later.length {
      fail row.mistake("the baby is shorter than on {earlier.date}")
    }
  }

  if figures.size < 2 { fail File.growth.mistake("it needs at least two dates") }

  figures.map(((day, _)) => day)
}

fn parse_seasons(text: Str) -> Seasons {
  var seasons: Seasons = Map()
  seasons["any"] = NamedSeason { name: "any", season: season.all_year }
  for row in File.seasons.rows(text, ["season", "from", "to"]) {
    typed = row.required("season")
    (key, name) = (names.key(typed), names.in_lower_case(typed))
    if seasons.has(key) {
      fail row.mistake("there's already a season called \"{name}\"")
    }

    if name.has('+') {
      fail row.mistake("a season's name can't have a +, which joins seasons")
    }

    months = season.between(month_in(row, "from"), month_in(row, "to"))
    seasons[key] = NamedSeason { name, season: months }
  }

  seasons
}

fn parse_wants(text: Str, seasons: Seasons, edit kinds: Kinds) -> List<Want> {
  claim if succeeds { are_unambiguous(result) }
  claim if succeeds {
    every one in result { kinds.has(one.kind) }
  }

  var wants = List<Want>()
  for row in File.wanted.rows(text, ["kind", "count", "season"]) {
    count = WantedCount.of(number_in(row, "count"))
      else fail row.mistake("the count has to be from 0 to 9999")
    want = Want {
      kind: kinds.settle(row),
      season: season_in(row, seasons),
      season_name: row.required("season"),
      count,
    }

    if wants.any(other => other.kind == want.kind and other.season.overlaps(want.season)) {
      fail row.mistake("\"{want.kind}\" already has a count for some of these months")
    }

    wants.push(want)
  }

  wants
}

// Reads one season, or several as in "spring+autumn".
fn season_in(row: Row, seasons: Seasons) -> Season {
  cell = row.required("season")
  var joined = Season { months: [] }
  for name in cell.split('+') {
    named = seasons.get(names.key(name)) else {
      listed = seasons.map((_, one) => copy one.name).join(", ")
      fail row.mistake("\"{name.trim()}\" isn't one of the seasons: {listed}")
    }

    joined = joined.union(named.season)
  }

  joined
}
