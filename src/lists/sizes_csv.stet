// sizes.csv has the lengths that each maker's labels fit.
import ../folder_files { File }
import ../garment { ListedSize, Range }
import ../length { Length }
import ../names
import ../sheet { Row }
import ./cells { have_clear_units, length_in }

// Only a first size may be given as "up to" some length. A larger one would seem to fit a newborn.
const longest_first_size = 62 * length.centimeter

// By the name keys of the maker and the label.
pub type Sizes = Map<(Text, Text), ListedSize>

pub fn rows_of(text: Str) -> List<Row> { File.sizes.rows(text, ["maker", "label", "from", "to"]) }

pub fn parse(rows: [Row]) -> Sizes {
  claim if succeeds {
    have_clear_units(rows, "from") and have_clear_units(rows, "to")
  }

  claim if succeeds { are_as_typed(result.values(), rows) }

  var sizes: Sizes = Map()
  for at, row in rows {
    invariant are_as_typed(sizes.values(), rows[..at])

    (maker, label) = (row.required("maker"), row.required("label"))
    key = (names.key(maker), names.key(label))
    if sizes.has(key) { fail row.mistake("this maker and label are listed twice") }
    sizes[key] = ListedSize { maker, label, range: range_in(row) }
  }

  sizes
}

fn range_in(row: Row) -> Range {
  claim if succeeds { gives_range(row, result) }

  is_up_to = row.optional("from") is none
  shortest = if is_up_to { 0 } else { length_in(row, "from") }
  longest = length_in(row, "to")
  if is_up_to and longest > longest_first_size {
    fail row.mistake(
      "\"from\" can be blank only up to {length.in_cm(longest_first_size)} cm,"
        + " so give the shortest length that this size fits"
    )
  }

  if shortest >= longest { fail row.mistake("\"from\" has to be less than \"to\"") }
  Range { shortest, longest }
}

// Each row is a size, with the range that the row gives.
pub spec fn are_as_typed(sizes: [ListedSize], rows: [Row]) -> Bool {
  sizes.size == rows.size and every i, size in sizes { gives_range(rows[i], size.range) }
}

// Both ends are as they were typed, except that a size of at most 62 cm may leave out its first.
spec fn gives_range(row: Row, range: Range) -> Bool {
  has_length(row, "to", range.longest)
    and if row.optional("from") is none {
      range.shortest == 0 and range.longest <= 620_000
    } else {
      has_length(row, "from", range.shortest)
    }
}

spec fn has_length(row: Row, column: Str, expected: Length) -> Bool {
  row.optional(column) is some(cell) and (length.parse(cell) catch _ { return false }) == expected
}
