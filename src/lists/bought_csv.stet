// bought.csv has a row for each tick. It's garments_csv that parses them.
import ../bags
import ../folder_files { File }
import ../sheet { Row }
import ../shopping { Purchase }

const columns: List<Str> = ["kind", "count", "maker", "label", "season"]

// These are like the rows of garments.csv, and are all in one bag.
pub fn rows_of(text: Text?) -> List<Row> {
  rows = File.bought.rows(text else return [], columns)
  rows.map(row => row.with_cell("bag", bags.bought))
}

// The text of bought.csv with one more row.
pub fn with_purchase(bought: Text?, kind: Str, one: Purchase, season_name: Str) -> Text {
  claim if succeeds and bought is some(before) { result.starts_with(before) }

  text = bought else "{columns.join(",")}\n"
  cells: List<Text> = [kind, "{one.count}", one.size.maker, one.size.label, season_name]
  sheet.with_row(File.bought.file_name, text, columns, cells)
}
