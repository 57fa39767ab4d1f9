// wanted.csv has how many of each kind the parents want, and when.
import ../folder_files { File }
import ../sheet { Row }
import ../supply { Want, WantedCount }
import ./cells { number_in }
import ./seasons_csv { Seasons, season_in }
import ./spellings { Kinds }

pub fn rows_of(text: Str) -> List<Row> { File.wanted.rows(text, ["kind", "count", "season"]) }

pub fn parse(rows: [Row], seasons: Seasons, edit kinds: Kinds) -> List<Want> {
  claim if succeeds { are_unambiguous(result) }
  claim if succeeds {
    every one in result { kinds.has(one.kind) }
  }

  var wants = List<Want>()
  for row in rows {
    count = WantedCount.of(number_in(row, "count"))
      else fail row.mistake("the count has to be from 0 to 9999")
    want = Want {
      kind: kinds.settle(row),
      season: season_in(row, seasons),
      season_name: row.required("season"),
      count,
    }

    if wants.any(other => other.kind == want.kind and other.season.overlaps(want.season)) {
      fail row.mistake("\"{want.kind}\" already has a count for some of these months")
    }

    wants.push(want)
  }

  wants
}

// No two rows give a count for the same kind in the same month.
pub spec fn are_unambiguous(wants: [Want]) -> Bool {
  every j in 0..wants.size {
    every i in 0..j {
      wants[i].kind != wants[j].kind
        or every month in wants[i].season.months { not wants[j].season.months.has(month) }
    }
  }
}
