// Compares whole plans, read from CSV, with a model that's written from SPEC.md. The model calls
// none of the program's rules.
import ./fixtures { date, plan_on }
import ./lists { Sources }

type Name = a | b | c
type Centimeters = Int where 45 <= it <= 85
type Spread = Int where 1 <= it <= 20
type Few = Int where 1 <= it <= 6
type Age = Int where 0 <= it <= 600

type Piece {
  bag: Name,
  kind: Name,
  count: Few,
  from_cm: Centimeters,
  spread_cm: Spread,
  first_month: time.Month,
  season_months: time.Month,
}

// The baby is born at 50 cm, and grows a centimeter every 20 days.
const last_age = 600

fn date_at(age: Int) -> Date {
  date("2027-01-01").plus_days(age) else panic("it's only years away")
}

fn Piece.is_too_small(self, age: Int) -> Bool { age > (@from_cm + @spread_cm - 50) * 20 }

fn Piece.is_worn(self, age: Int) -> Bool {
  is_in_season = (date_at(age).month - @first_month).floor_mod(12) < @season_months
  age >= (@from_cm - 50) * 20 and not @is_too_small(age) and is_in_season
}

// Every piece has the same label, from a maker of its own.
fn written_out(pieces: [Piece], wanted: Few) -> Sources {
  var sources = Sources {
    garments: "bag,kind,count,maker,label,season\n",
    sizes: "maker,label,from,to\n",
    growth: "date,length\n{date_at(0)},50\n{date_at(last_age)},80",
    seasons: "season,from,to\n",
    wanted: "kind,count,season\na,{wanted},any",
  }

  for i, piece in pieces {
    last_month = (piece.first_month + piece.season_months - 2) % 12 + 1
    sources.garments += "{piece.bag.name},{piece.kind.name},{piece.count},m{i},3m,s{i}\n"
    sources.sizes += "m{i},3m,{piece.from_cm},{piece.from_cm + piece.spread_cm}\n"
    sources.seasons += "s{i},{piece.first_month},{last_month}\n"
  }

  sources
}

fn planned(pieces: [Piece], today: Age, wanted: Few = 1) -> Plan {
  plan_on("{date_at(today)}", written_out(pieces, wanted))
}

test "what's passed along matches the model" (pieces: List<Piece>, today: Age) {
  expected = pieces.map(piece => {
    piece.is_too_small(last_age) and every age in today..=last_age { not piece.is_worn(age) }
  })

  expect planned(pieces, today).items.map(item => item.advice.is_pass_along()) == expected
}

test "each month's shortage matches the model" (pieces: List<Piece>, today: Age, wanted: Few) {
  var ages_by_month = Map<Text, List<Int>>()
  for age in today..=last_age {
    ages_by_month.get_or_insert("{date_at(age).year_month()}", []).push(age)
  }

  expected = ages_by_month.map((name, ages) => {
    worn = pieces.filter(piece => piece.kind == :a and ages.any(age => piece.is_worn(age)))
    "{name} {max(wanted - worn.sum(piece => piece.count), 0)}"
  })

  months = planned(pieces, today, wanted).months
  expect months.map(one => "{one.month.name()} {one.supplies[0].shortage}") == expected
}

test "the next bag matches the model" (pieces: List<Piece>, today: Age, opened: Name) {
  plan = planned(pieces, today)
  next = plan.next_opening(Set.of(["{opened.name}"]))
  closed = pieces.filter(piece => piece.bag != opened)
  for age in today..=last_age {
    needed = closed.filter(piece => piece.is_worn(age)).map(piece => piece.bag)
    first = closed.first_where(piece => needed.has(piece.bag)) else continue
    expect next?.date == date_at(age)
    expect next is some(chosen) and plan.bags[chosen.bag].name == first.bag.name
    return
  }

  expect next is none
}

test "an estimate that has run out is refused" {
  expect plan_on("2030-01-01", written_out([], 1)) fails Mistake {
    file: "growth.csv",
    message: "it ends before 2030-01-01, so add a later date",
    ..,
  }
}
