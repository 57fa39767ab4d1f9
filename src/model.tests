// A generated family, its lists as CSV, and what SPEC.md and NOTES.md say should follow from them.
// This calls none of the program's rules.
import time { Date }
import ./fixtures { date, plan_on }
import ./lists { Sources }
import ./plan { Plan }

pub type Name = a | b | c

pub table BagName | typed: Str {
  a               | "a"
  b               | "b"
  c               | "c"
  bought          | "Bought"
}

type Few = Int where 1 <= it <= 6
type Wanted = Int where 0 <= it <= 9
type Percent = Int where -10 <= it <= 110
type Nudge = Int where -1 <= it <= 1
type Days = Int where 1 <= it <= 150
type Gain = Int where 0 <= it <= 900  // in hundredths of a centimeter
type Spurts = List<(Days, Gain)> where 1 <= it.size <= 5

pub data Spell { first: time.Month, months: time.Month }

// One end of a maker's range. It's placed by the baby's growth, so that it often matters.
pub type End =
  | at_figure(u8, Nudge)  // on one of the estimate's lengths, or 0.01 cm from it
  | in_cm(Percent)        // some of the way from the first of those to the last
  | in_inches(Percent)

pub data Piece {
  bag: BagName,
  is_ticked: Bool,  // if it's in Bought, whether it's in bought.csv
  kind: Name,
  count: Few,
  ends: (End, End),
  season: Spell,
  other_season: Spell?,
}

pub data Wish { kind: Name, count: Wanted, season: Spell }

pub data Family {
  birth: u8,  // in steps of three days, so that it comes in any month, and near a leap day too
  spurts: Spurts,
  today: Percent,  // of the way through the estimate
  pieces: List<Piece>,
  wishes: List<Wish>,
  opened: List<BagName>,
}

// A length, in micrometers and as it's typed.
data Measure { exact: Int, typed: Text }

fn measure(hundredths: Int, unit: Str) -> Measure {
  Measure {
    exact: hundredths * if unit == "in" { 254 } else { 100 },
    typed: "{hundredths / 100}.{(hundredths % 100).zero_pad(2)} {unit}",
  }
}

fn Measure.in_cm(self) -> Text {
  tenths = (@exact + 500) / 1000
  "{tenths / 10}.{tenths % 10}".trim_suffix(".0")
}

fn Spell.has(self, on: Date) -> Bool { (on.month - @first).floor_mod(12) < @months }

fn Spell.typed(self) -> Text { "{@first},{(@first + @months - 2) % 12 + 1}" }

fn Spell.meets(self, other: Spell) -> Bool {
  (other.first - @first).floor_mod(12) < @months
    or (@first - other.first).floor_mod(12) < other.months
}

fn Family.date_at(self, age: Int) -> Date {
  date("2027-01-01").plus_days(3 * Int(@birth) + age) else panic("it's only years away")
}

// The estimate's figure after this many spurts: an age, and a length in hundredths of a centimeter.
fn Family.figure(self, spurts: Int) -> (Int, Int) {
  (@spurts[..spurts].sum(spurt => spurt.0), 5000 + @spurts[..spurts].sum(spurt => spurt.1))
}

fn Family.length_at(self, age: Int) -> Int {
  var length = 500_000, left = age
  for (days, gain) in @spurts {
    length += 100 * gain * min(left, days) / days
    left -= min(left, days)
  }

  length
}

fn Family.measure(self, end: End) -> Measure {
  growth = @figure(@spurts.size).1 - 5000
  match end {
    :at_figure(which, nudge) => measure(@figure(which % (@spurts.size + 1)).1 + nudge, "cm")
    :in_cm(percent) => measure(5000 + growth * percent / 100, "cm")
    :in_inches(percent) => measure((5000 + growth * percent / 100) * 100 / 254, "in")
  }
}

// If both ends are the same, the size is "up to" that length. Above 62 cm, that takes a typed 0.
fn Family.range(self, piece: Piece) -> (Measure, Measure) {
  (one, other) = (@measure(piece.ends.0), @measure(piece.ends.1))
  if one.exact == other.exact {
    return (Measure { exact: 0, typed: if one.exact > 620_000 { "0" } else { "" } }, one)
  }

  if one.exact < other.exact { (one, other) } else { (other, one) }
}

// The wishes that can be listed, since two for one kind can't share a month.
fn Family.listed_wishes(self) -> List<Wish> {
  var listed = List<Wish>()
  for wish in @wishes {
    if not listed.any(other => other.kind == wish.kind and other.season.meets(wish.season)) {
      listed.push(wish)
    }
  }

  listed
}

// Makers share their labels, and each pair of the two has a range of its own.
fn maker_and_label(position: Int) -> (Text, Text) { ("m{position / 3}", "{position % 3}m") }

fn Piece.is_in_bought_csv(self) -> Bool { @bag == :bought and @is_ticked }

pub fn Family.sources(self) -> Sources {
  var sources = Sources {
    garments: "bag,kind,count,maker,label,season\n",
    sizes: "maker,label,from,to\n",
    growth: "date,length\n",
    seasons: "season,from,to\n",
    wanted: "kind,count,season\n",
  }

  for spurts in reverse 0..@spurts.size + 1 {
    (age, length) = @figure(spurts)
    sources.growth += "{@date_at(age)},{measure(length, "cm").typed}\n"
  }

  for i, piece in @pieces {
    (maker, label) = maker_and_label(i)
    (from, to) = @range(piece)
    sources.sizes += "{maker},{label},{from.typed},{to.typed}\n"
    sources.seasons += "s{i},{piece.season.typed()}\n"
    if piece.other_season is some(other) { sources.seasons += "t{i},{other.typed()}\n" }
    season = if piece.other_season is none { "s{i}" } else { "s{i}+t{i}" }
    row = "{piece.kind.name},{piece.count},{maker},{label},{season}\n"
    if piece.is_in_bought_csv() {
      sources.bought = (sources.bought else "kind,count,maker,label,season\n") + row
    } else {
      sources.garments += "{piece.bag.typed},{row}"
    }
  }

  for i, wish in @listed_wishes() {
    sources.seasons += "w{i},{wish.season.typed()}\n"
    sources.wanted += "{wish.kind.name},{wish.count},w{i}\n"
  }

  sources
}

fn Family.age_today(self) -> Int { @figure(@spurts.size).0 * min(@today, 100) / 100 }

pub fn Family.opened_bags(self) -> Set<Text> { Set.of(@model().opened.map(bag => "{bag.typed}")) }

// What the program makes of this family's lists.
pub fn Family.plan(self) -> Plan { plan_on("{@date_at(@age_today())}", @sources()) }

// A row of garments.csv or bought.csv, with the remaining dates on which it fits and on which it
// can be worn.
pub data Row { piece: Piece, size: Text, fitting: Set<Date>, worn: Set<Date>, verdict: Verdict }

// A row of sizes.csv, with the remaining dates on which it fits.
pub data Offer { name: Text, to: Int, fitting: Set<Date> }

pub type Verdict = wear | keep | outgrown | wrong_season

// One kind in one month. `warning` has the leanest day, and how many suit it.
pub data Counts { kind: Name, wanted: Int, suitable: Int, short: Int, warning: (Date, Int)? }

pub data Model {
  today: Date,
  dates: List<Date>,
  rows: List<Row>,
  offers: List<Offer>,
  wishes: List<Wish>,
  opened: List<BagName>,
}

pub fn Family.model(self) -> Model {
  last_age = @figure(@spurts.size).0
  var days = List<(Date, Int)>(), rows = List<Row>(), offers = List<Offer>()
  for age in max(@age_today(), 0)..=last_age { days.push((@date_at(age), @length_at(age))) }
  for i, piece in @pieces {
    (from, to) = @range(piece)
    fitting = days.filter(day => from.exact <= day.1 <= to.exact).map(day => day.0)
    worn = fitting.filter(on => piece.season.has(on) or (piece.other_season?.has(on) else false))
    verdict: Verdict = if not worn.is_empty() {
      :wear
    } else if @length_at(last_age) <= to.exact {
      :keep
    } else if fitting.is_empty() {
      :outgrown
    } else {
      :wrong_season
    }

    (maker, label) = maker_and_label(i)
    range = (if from.exact == 0 { "up to " } else { "{from.in_cm()}–" }) + "{to.in_cm()} cm"
    offers.push(Offer { name: "{maker} {label} ({range})", to: to.exact, fitting: Set.of(fitting) })
    rows.push(Row {
      piece,
      size: "{maker} {label}",
      fitting: Set.of(fitting),
      worn: Set.of(worn),
      verdict,
    })
  }

  Model {
    today: @date_at(@age_today()),
    dates: days.map(day => day.0),
    rows: rows.sorted_by(row => row.piece.is_in_bought_csv()),
    offers,
    wishes: @listed_wishes(),
    opened: @opened + [:bought],
  }
}

pub fn Model.bags(self) -> List<BagName> { Set.of(@rows.map(row => row.piece.bag)).keys() }

pub fn Model.kinds(self) -> List<Name> {
  Set.of(@wishes.map(wish => wish.kind) + @rows.map(row => row.piece.kind)).keys()
}

// The remaining dates of each month.
pub fn Model.months(self) -> List<List<Date>> {
  var months = List<List<Date>>()
  for on in @dates {
    if months.is_empty() or on.day == 1 { months.push([]) }
    months[months.size - 1].push(on)
  }

  months
}

pub fn Model.counts(self, kind: Name, month: [Date]) -> Counts {
  wanted =
    @wishes.filter(wish => wish.kind == kind and wish.season.has(month[0])).sum(wish => wish.count)
  rows = @rows.filter(row => row.piece.kind == kind and month.any(on => row.worn.has(on)))
  suitable = rows.sum(row => row.piece.count)
  var warning: (Date, Int)? = none, fewest = min(wanted, suitable)
  for on in month {
    count = rows.sum(row => if row.worn.has(on) { row.piece.count } else { 0 })
    if count < fewest { (warning, fewest) = ((on, count), count) }
  }

  Counts { kind, wanted, suitable, short: max(wanted - suitable, 0), warning }
}

pub fn Model.next_bag(self) -> (BagName, Date)? {
  closed = @bags().filter(bag => not @opened.has(bag))
  for on in @dates {
    for bag in closed {
      if @rows.any(row => row.piece.bag == bag and row.worn.has(on)) { return (bag, on) }
    }
  }

  none
}

const month_names = "JanFebMarAprMayJunJulAugSepOctNovDec"

pub fn month_of(on: Date) -> Text { month_names[on.month * 3 - 3..on.month * 3] }

pub fn written(on: Date) -> Text { "{on.day} {month_of(on)} {on.year}" }

pub fn Model.starting(self, on: Date) -> Text {
  if on == @today { "now" } else { "from {written(on)}" }
}

pub fn Row.description(self) -> Text { "{@piece.count} × {@piece.kind.name}" }

pub fn Model.verdict(self, row: Row) -> Text {
  match row.verdict {
    :wear => @starting(row.worn.keys()[0])
    :keep => "keep for later"
    :outgrown => "outgrown"
    :wrong_season => "wrong season"
  }
}

// Each answer is a list of headings, with the lines that go under each.
pub type Answer = List<(Text, List<Text>)>

pub fn Model.open_next(self) -> Answer {
  (bag, on) = @next_bag() else return []
  var counts = Map<Name, Int>()
  for row in @rows {
    if row.piece.bag == bag and row.worn.has(on) {
      counts.get_or_insert(row.piece.kind, 0) += row.piece.count
    }
  }

  tally = counts.map((kind, count) => "{count} × {kind.name}").join(", ")
  [("{bag.typed}", ["needed {@starting(on)}, for {tally}"])]
}

pub fn Model.still_needed(self) -> Answer {
  var answer: Answer = []
  for month in @months() {
    var shortages = List<Text>(), warnings = List<Text>()
    for kind in @kinds() {
      counts = @counts(kind, month)
      if counts.short > 0 { shortages.push("{counts.short} × {kind.name}") }
      (on, left) = counts.warning else continue
      amount = if left == 0 { "no" } else { "only {left} ×" }
      warnings.push("({amount} {kind.name} on {on.day} {month_of(on)})")
    }

    lines = shortages + warnings
    if not lines.is_empty() { answer.push(("{month_of(month[0])} {month[0].year}", lines)) }
  }

  answer
}

// How many more of a kind it would take to have enough on this date, with these bought.
fn Model.missing(self, kind: Name, on: Date, bought: [(Offer, Int)]) -> Int {
  wanted = @wishes.filter(wish => wish.kind == kind and wish.season.has(on)).sum(wish => wish.count)
  owned = @rows.filter(row => row.piece.kind == kind and row.worn.has(on))
  wanted
    - owned.sum(row => row.piece.count)
    - bought.sum(((offer, count)) => if offer.fitting.has(on) { count } else { 0 })
}

// One kind's lines to buy, by date.
fn Model.lines_to_buy(self, kind: Name) -> Map<Date, Text> {
  var bought = List<(Offer, Int)>(), first_dates = List<Date>(), unsized = Set<Date>()
  for on in @dates {
    missing = @missing(kind, on, bought)
    if missing <= 0 { continue }
    var best: Offer? = none
    for offer in @offers {
      if offer.fitting.has(on) and offer.to > (best?.to else 0) { best = offer }
    }

    chosen = best else {
      _ = unsized.add(on)
      continue
    }

    if bought.find_where(((offer, _)) => offer.name == chosen.name) is some(at) {
      bought[at].1 += missing
    } else {
      bought.push((chosen, missing))
      first_dates.push(on)
    }
  }

  var lines = Map<Date, Text>()
  for at, (offer, count) in bought {
    days = offer.fitting.count(on => @missing(kind, on, bought[..at]) > 0)
    lines[first_dates[at]] = "{count} × {kind.name}, {offer.name}, {lasting(days)}"
  }

  for run in @dates.split_where(on => not unsized.has(on)) {
    if run.size > 0 {
      lines[run[0]] = "{kind.name}, no size listed, {lasting(run.size)}"
    }
  }

  lines
}

fn lasting(days: Int) -> Text {
  if days == 1 { "for 1 day" } else { "for {days} days" }
}

pub fn Model.to_buy(self) -> Answer {
  by_kind = @kinds().map(kind => @lines_to_buy(kind))
  var answer: Answer = []
  for on in @dates {
    lines = by_kind.filter(dated => dated.has(on)).map(dated => copy dated[on])
    if not lines.is_empty() { answer.push((@starting(on), lines)) }
  }

  answer
}

// It's unopened, and has nothing left to wear, before the estimate's end or after it.
pub fn Model.goes_whole(self, bag: BagName) -> Bool {
  not @opened.has(bag)
    and not @rows.any(row => row.piece.bag == bag and row.verdict is :wear | :keep)
}

pub fn Model.pass_along(self) -> Answer {
  var answer: Answer = []
  for bag in @bags() {
    if @goes_whole(bag) {
      count = @rows.filter(row => row.piece.bag == bag).sum(row => row.piece.count)
      amount = if count == 1 { "(1 garment)" } else { "({count} garments)" }
      answer.push(("{bag.typed}", ["the whole bag, unopened {amount}"]))
      continue
    }

    lines = @rows
      .filter(row => row.piece.bag == bag and row.verdict is :outgrown | :wrong_season)
      .map(row => "{row.description()} ({row.size}): {@verdict(row)}")
    if not lines.is_empty() { answer.push(("{bag.typed}", lines)) }
  }

  answer
}
