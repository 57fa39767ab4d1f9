// garments.csv has what's in each bag.
import ../folder_files { File }
import ../garment { Count, Garment }
import ../names
import ../sheet { Row }
import ./cells { number_in }
import ./seasons_csv { Seasons, season_in }
import ./sizes_csv { Sizes }
import ./spellings { Kinds, Spellings }

pub fn rows_of(text: Str) -> List<Row> {
  File.garments.rows(text, ["bag", "kind", "count", "maker", "label", "season"])
}

pub fn parse(
  rows: [Row],
  sizes: Sizes,
  seasons: Seasons,
  edit kinds: Kinds,
  edit bag_names: Spellings,
) -> List<Garment> {
  claim if succeeds { are_listed(result, rows, sizes) }
  claim if succeeds {
    every one in result { kinds.has(one.kind) }
  }

  claim kinds.has_all_of(old kinds)

  var garments = List<Garment>()
  for row in rows {
    maker = row.required("maker")
    label = row.required("label")
    size = sizes.get((names.key(maker), names.key(label)))
      else fail row.mistake("sizes.csv has no lengths for {maker} \"{label}\"")
    count = Count.of(if row.optional("count") is none { 1 } else { number_in(row, "count") })
      else fail row.mistake("the count has to be from 1 to 9999")
    garments.push(Garment {
      bag: bag_names.settle(row.required("bag")),
      kind: kinds.settle(row),
      count,
      maker,
      label,
      range: size.range,
      season: season_in(row, seasons),
      note: row.optional("note") else "",
    })
  }

  garments
}

// Each row is a garment, with the range that its own maker gives for its label.
pub spec fn are_listed(garments: [Garment], rows: [Row], sizes: Sizes) -> Bool {
  garments.size == rows.size and every i, one in garments { is_sized(one, rows[i], sizes) }
}

spec fn is_sized(one: Garment, row: Row, sizes: Sizes) -> Bool {
  row.optional("maker") == one.maker
    and row.optional("label") == one.label
    and sizes.get((names.key(one.maker), names.key(one.label)))?.range == one.range
}
