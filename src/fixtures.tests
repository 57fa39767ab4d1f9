// Values that several modules' tests share.
import time { Date }
import ./growth { Day, Forecast }
import ./length { centimeter }

pub fn date(text: Str) -> Date { Date.parse(text) else panic("{text} isn't a date") }

pub fn day(on: Str, cm: Int) -> Day { Day { date: date(on), length: cm * centimeter } }

// A baby who is 50 cm on 1 January 2027, and grows a millimeter a day to 80 cm on 28 October.
pub fn steady_growth(today: Str = "2027-01-01") -> Forecast {
  growth.forecast([day("2027-01-01", 50), day("2027-10-28", 80)], date(today))
    else panic("the estimate ends before {today}")
}
