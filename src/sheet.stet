// Reads a CSV file that a person typed, as rows that know where they came from.
import csv
import ./names

pub data Mistake { file: Text, line: Int? = none, message: Text }

pub Mistake is Shown {
  fn text(self) -> Text {
    if @line is some(line) { "{@file}, line {line}: {@message}" } else { "{@file}: {@message}" }
  }
}

pub type Row { file: Text, line: Int, cells: Map<Text, Text> }

const separators: List<csv.Separator> = [',', ';', '\t', '|']
const line_breaks = ascii_set("\r\n")
const open_quote = "a quote isn't closed on this line (if a cell has several lines, put it on one)"

// Only UTF-8 is read, since any other encoding would be a guess.
pub fn decode(file: Str, bytes: [u8]) -> Text {
  if bytes.utf8() is some(text) { return text }
  position = bytes.split('\n').list().find_where(line => line.utf8() is none)
    else panic("no character has a line break inside it")
  fail Mistake { file, line: position + 1, message: "it isn't UTF-8, so save the file as UTF-8" }
}

// The lines of a file that isn't CSV. As in a list, they can't end in CR alone.
pub fn plain_lines(file: Str, text: Str) -> List<Str> {
  lines = text.lines()
  if lines.find_where(line => line.has('\r')) is some(position) {
    fail Mistake { file, line: position + 1, message: "{csv.ErrorKind.bare_cr.message()}" }
  }

  lines
}

// The first row has to name each of `columns`, and may name others.
pub fn rows(file: Str, text: Str, columns: [Str]) -> List<Row> {
  lines = filled_lines(file, text, separator_of(text, columns))
  (header_line, header) = lines.first() else fail Mistake { file, message: "it's empty" }
  headings = header.map(name => names.key(name))
  for column in columns {
    if headings.count(heading => heading == column) != 1 {
      fail Mistake { file, line: header_line, message: "it needs one column called \"{column}\"" }
    }
  }

  lines[1..].map(((line, cells)) => {
    var row = Row { file, line, cells: Map() }
    for position, cell in cells {
      if cell.is_empty() { continue }
      if position >= headings.size or headings[position].is_empty() {
        fail row.mistake("\"{cell}\" has no heading (a cell with a comma needs quotes)")
      }

      row.cells[headings[position]] = cell
    }

    row
  })
}

// Adds a row, in the file's own separator, order of columns and line ends. `cells` has a cell for
// each of `columns`, and any other column is left blank.
pub fn with_row(file: Str, text: Str, columns: [Str], cells: [Text]) -> Text {
  require cells.size == columns.size
  claim if succeeds { result.starts_with(text) }

  separator = separator_of(text, columns)
  (_, header) = filled_lines(file, text, separator).first()
    else fail Mistake { file, message: "it's empty" }
  line_ending: csv.LineEnding = if text.contains("\r\n") { :crlf } else { :lf }
  var out = csv.Writer.for_programs(separator, line_ending)
  for heading in header {
    out.write_cell(if columns.find(names.key(heading)) is some(at) { cells[at] } else { "" })
  }

  out.end_row()
  text + (if text.ends_with("\n") { "" } else { line_ending.text() }) + out.take_text()
}

// The separator that sets the most of `columns` apart, on the first line that names any. The rows
// after it have no say, or a mistake in them could be blamed on the headings.
fn separator_of(text: Str, columns: [Str]) -> csv.Separator {
  for line in text.lines() {
    best = separators.max_by(separator => columns_named(line, separator, columns))
      else panic("there are separators")
    if columns_named(line, best, columns) > 0 { return best }
  }

  ','  // It has no headings, so it's refused whatever the separator is.
}

fn columns_named(line: Str, separator: csv.Separator, columns: [Str]) -> Int {
  line.replace(`"`, "").split(separator).list().count(name => columns.has(names.key(name)))
}

// Each row that isn't blank, with its line number.
fn filled_lines(file: Str, text: Str, separator: csv.Separator) -> List<(Int, List<Text>)> {
  strict =
    csv.repair(text, separator, csv.Leniency { quotes: :allow_bare, trim_around_quotes: true })
  var reader = csv.reader(strict, separator), lines = List<(Int, List<Text>)>()
  loop {
    has_row = reader.next() catch e {
      // Only an open quote carries a row on to a later line, so that quote is the one to mend.
      message = if e.line > reader.line { open_quote } else { "{e.kind.message()}" }
      fail Mistake { file, line: reader.line, message }
    }

    if not has_row { return lines }
    if joins_rows(reader.row, separator) {
      fail Mistake { file, line: reader.line, message: open_quote }
    }

    cells = reader.row.map(cell => names.tidy(cell))
    if cells.any(cell => not cell.is_empty()) { lines.push((reader.line, cells)) }
  }
}

// A quoted cell may have line breaks, so two stray quotes make valid CSV of all that's between
// them. Every row of a list has a separator, so none is lost if only one of a row's lines has one.
fn joins_rows(cells: [Text], separator: csv.Separator) -> Bool {
  cells.join("{Char(separator)}").split_in(line_breaks).count(line => line.has(separator)) > 1
}

// Returns none if the cell is blank.
pub fn Row.optional(self, column: Str) -> Text? { @cells.get(column) }

pub fn Row.required(self, column: Str) -> Text {
  @optional(column) else fail @mistake("\"{column}\" is blank")
}

pub fn Row.with_cell(take self, column: Str, cell: Str) -> Row {
  @cells[column] = cell
  self
}

pub fn Row.mistake(self, message: Str) -> Mistake { Mistake { file: @file, line: @line, message } }
