// seasons.csv has the months of each season that the other lists may name.
import ../folder_files { File }
import ../names
import ../season { Season }
import ../sheet { Row }
import ./cells { month_in }

// By name key.
pub type Seasons = Map<Text, NamedSeason>

pub data NamedSeason { name: Text, season: Season }

pub fn rows_of(text: Str) -> List<Row> { File.seasons.rows(text, ["season", "from", "to"]) }

pub fn parse(rows: [Row]) -> Seasons {
  var seasons: Seasons = Map()
  seasons["any"] = NamedSeason { name: "any", season: season.all_year }
  for row in rows {
    typed = row.required("season")
    (key, name) = (names.key(typed), names.in_lower_case(typed))
    if seasons.has(key) {
      fail row.mistake("there's already a season called \"{name}\"")
    }

    if name.has('+') {
      fail row.mistake("a season's name can't have a +, which joins seasons")
    }

    months = season.between(month_in(row, "from"), month_in(row, "to"))
    seasons[key] = NamedSeason { name, season: months }
  }

  seasons
}

// Reads one season, or several as in "spring+autumn".
pub fn season_in(row: Row, seasons: Seasons) -> Season {
  cell = row.required("season")
  var joined = Season { months: [] }
  for name in cell.split('+') {
    named = seasons.get(names.key(name)) else {
      listed = seasons.map((_, one) => copy one.name).join(", ")
      fail row.mistake("\"{name.trim()}\" isn't one of the seasons: {listed}")
    }

    joined = joined.union(named.season)
  }

  joined
}
