// When a garment fits, when it suits the weather too, and whether it's worth keeping.
import time { Date }
import ./growth { Day, Forecast }
import ./length { Length }
import ./season { Season }

// The body lengths that a maker says one of its sizes fits. Both ends are included.
pub data Range { shortest: Length, longest: Length } where shortest < longest

pub fn Range.has(self, length: Length) -> Bool { @shortest <= length <= @longest }

// One row of sizes.csv, as it's spelled there.
pub data ListedSize { maker: Text, label: Text, range: Range }

pub type Count = Int where 1 <= it <= 9999

// One row of the parents' list, which may stand for several garments that are alike.
pub data Garment {
  bag: Text,
  kind: Text,
  count: Count,
  maker: Text,
  label: Text,
  range: Range,
  season: Season,
  note: Text,
}

pub type Advice =
  | wear(Date)     // the first day on which it fits in its season
  | too_early      // no such day yet, but it isn't outgrown when the estimate ends
  | outgrown       // it has no fitting days left
  | out_of_season  // it has some, but they all miss its season

pub fn Advice.is_pass_along(self) -> Bool { self is :outgrown | :out_of_season }

// How many garments these rows stand for.
pub fn total(garments: [Garment]) -> Int { garments.sum(one => one.count) }

pub fn Garment.fits(self, length: Length) -> Bool {
  // "Fit" in NOTES.md: here and in `suits`, the label makes no difference.
  claim result == (@range.shortest <= length <= @range.longest)

  @range.has(length)
}

pub fn Garment.suits(self, day: Day) -> Bool {
  claim result
    == (@range.shortest <= day.length <= @range.longest and @season.months.has(day.date.month))

  @fits(day.length) and @season.has(day.date.month)
}

pub fn Garment.advice(self, days: Forecast) -> Advice {
  // Nothing is given away that could still be worn, on a day of the forecast or after its end.
  claim if result.is_pass_along() {
    every day in days { not @suits(day) }
  }

  claim if result.is_pass_along() {
    every later: Length {
      if later >= days[days.size - 1].length { not @fits(later) }
    }
  }

  // Everything else is given away.
  claim result.is_pass_along()
    or days.any(day => @suits(day))
    or days[days.size - 1].length <= @range.longest

  // What can be worn is advised from the first day on which it can.
  claim (result is :wear(_)) == days.any(day => @suits(day))
  claim if days.find_where(day => @suits(day)) is some(first) { result == :wear(days[first].date) }

  if days.first_where(day => @suits(day)) is some(first) { return :wear(first.date) }
  if days[days.size - 1].length <= @range.longest { return :too_early }
  if days.any(day => @fits(day.length)) { :out_of_season } else { :outgrown }
}
