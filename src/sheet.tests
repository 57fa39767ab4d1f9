fn pets(text: Str) -> List<(Text, Text?)> {
  rows("pets.csv", text, ["name"]).map(row => (row.required("name"), row.optional("note")))
}

fn complaint(text: Str) -> Text {
  _ = pets(text) catch mistake { return mistake.text() }
  "none"
}

test "cells are found by heading, however the file was typed or exported" {
  text = each(
    "name,note\nRex,\"big, loud\"\nTom\n",
    " Note , NAME\n\n \"big, loud\" , Rex\n,\n,Tom,",
    "\u{feff}name;age;note\r\nRex;3;big, loud\r\nTom;1;\r\n",
  )
  expect pets(text) == [("Rex", "big, loud"), ("Tom", none)]
}

test "a cell can't break a line or steer the terminal" {
  expect pets("name,note\n\"Big\n  Rex\",\x1b[2J") == [("Big Rex", "\u{fffd}[2J")]
}

test "a mistake names its file and line" {
  expect complaint("\n") == "pets.csv: it's empty"
  expect complaint(each("note", "name,name"))
    == `pets.csv, line 1: it needs one column called "name"`
  expect complaint("name,note\n\n,shy") == `pets.csv, line 3: "name" is blank`
  expect complaint("name,note\nRex,big,loud")
    == `pets.csv, line 2: "loud" has no heading (a cell with a comma needs quotes)`
  expect complaint("name\nTom\n\"Rex").starts_with("pets.csv, line 3: ")
}

test "a quote that's left open can't swallow a row, and is blamed on its own line" {
  rest = each(
    "\nTom,ears 2\"",
    "\r\nTom,shy\r\nBen,ears 2\"",
    "\rTom,ears 2\"",
    "\nTom\",shy",
    "\nTom,shy\nBen,\"big, loud\"",
  )
  expect complaint("name,note,age\nRex,\"open{rest}") == "pets.csv, line 2: {open_quote}"
}

test "a quote that's left open in the headings can't swallow a row" {
  expect complaint("name,\"note\nTom,ears 2\"") == "pets.csv, line 1: {open_quote}"
}

test "a note may run over several lines, which count toward later line numbers" {
  text = "name,note\nRex,\"big, loud\nand kind\"\nTom,ears 2\""
  expect pets(text) == [("Rex", "big, loud and kind"), ("Tom", `ears 2"`)]
  expect complaint("{text}\n,shy") == `pets.csv, line 5: "name" is blank`
}

test "a note that can't be told from a stray quote is refused with what to do about it" {
  expect complaint("name,note\nRex,\"from Gran\nbig, loud\"").contains("put it on one")
}

test "a file whose lines end in CR alone is refused" {
  expect complaint(each("name\r", "name,note\rRex,shy\rTom,big\r"))
    == "pets.csv, line 1: a CR isn't followed by an LF"
}

test "text that isn't UTF-8 is blamed on the first line that isn't" {
  latin_1: List<u8> = ['Z', 'o', 0xeb]
  (bytes, number) = each(
    (concat(["name\r\nZoë\r\n\r\n", latin_1, "\r\n", latin_1]), 4),
    (concat(["name\n", latin_1]), 2),
    (concat([[0xff, 0xfe], "n\0a\0"]), 1),  // UTF-16
  )
  expect decode("pets.csv", bytes) fails Mistake { file: "pets.csv", line: some(n), .. }
    and n == number
}

test "any bytes are read as they are, or blamed on a line" (bytes: List<u8>) {
  text = decode("pets.csv", bytes) catch mistake {
    expect mistake.line is some(line) and 1 <= line <= bytes.count(byte => byte == '\n') + 1
    return
  }

  expect text.bytes == bytes
}

test "the headings alone decide the separator" {
  expect pets("name,\tnote,\tage\nRex,\tshy,\t3") == [("Rex", "shy")]
  expect pets(";\n\"name\";\"why, or not\";note\nRex;a, b, c;shy") == [("Rex", "shy")]
  expect rows("pets.csv", "name,note\nRex;shy\nTom;big", ["name", "note"]).map(row => row.line)
    == [2, 3]
}

test "the separator is found even if the first heading runs over two lines" {
  expect pets("\"tag\nnumber\";name;note\n7;Rex;shy") == [("Rex", "shy")]
}

table Stroke | typed: Str {
  word       | "x"
  space      | " "
  comma      | ","
  quote      | `"`
  semicolon  | ";"
  new_row    | "\nrow,"
  crlf_row   | "\r\nrow,"
  blank_line | "\n\nrow,"
}

// Every line that isn't blank begins with "row,", and there are headings for all that follows.
test "whatever is typed, each row is read from its own line, or one is blamed" (
  typing: List<Stroke>,
) {
  headings = "name" + ",other".repeat(typing.size + 1)
  text = "{headings}\nrow," + typing.map(stroke => stroke.typed).join("")
  var filled = List<Int>()
  for position, line in text.lines() {
    if line.starts_with("row,") { filled.push(position + 1) }
  }

  read = rows("pets.csv", text, ["name"]) catch mistake {
    expect mistake.line is some(line) and filled.has(line) and text.lines()[line - 1].has('"')
    return
  }

  expect read.map(row => row.line) == filled
}

// The one exception is in NOTES.md: only one of a row's lines may have the separator.
test "whatever a spreadsheet exports is read" (typing: List<Stroke>, is_first: Bool) {
  separator = each(separators)
  heading = "tag" + typing.map(stroke => stroke.typed.replace("row,", "row")).join("")
  var out = csv.Writer.for_programs(separator)
  for (other, name, note) in [(heading, "name", "note"), ("7", "Rex", "a, b; c")] {
    out.write_row(if is_first { [other, name, note] } else { [name, note, other] })
  }

  text = out.take_text()
  if text.lines().count(line => line.has(separator)) > 2 {
    said = complaint(text)
    expect said.starts_with("pets.csv, line 1: ") and said.contains("put it on one")
  } else {
    expect pets(text) == [("Rex", "a, b; c")]
  }
}

fn with_pet(text: Str, name: Str, note: Str) -> Text {
  with_row("pets.csv", text, ["name", "note"], [name, note])
}

test "a row is added as the file has its others" {
  (text, added) = each(
    ("name,note\n", "Tom,\"big, loud\"\n"),
    ("name,note\nRex,shy", "\nTom,\"big, loud\"\n"),
    ("\u{feff}Note;age;NAME;\r\nshy;3;Rex;", "\r\nbig, loud;;Tom;\r\n"),
    ("\n\"name\"\tage\tnote\n\n", "Tom\t\tbig, loud\n"),
  )
  expect with_pet(text, "Tom", "big, loud") == text + added
}

test "no row is added to a file that can't be split into rows" {
  expect with_pet(each("", "name,note\r", "name,note\nRex,\"open"), "Tom", "shy") fails Mistake {
    ..,
  }
}

fn expect_added_row_reads_back(typed: Str, order: u8) {
  (separator, line_ending) = (each(separators), each(csv.LineEnding.all))
  note = names.tidy("{typed}!")
  var out = csv.Writer.for_programs(separator, line_ending)
  var table: List<List<Text>> = [["name", "age", "note"], ["Rex", "3", "a, b; c"]]
  for edit cells in table {
    cells.swap(0, order % 3)
    cells.swap(1, order / 3 % 3)
    out.write_row(cells)
  }

  text = out.take_text().trim_suffix(each("", line_ending.text()))
  expect pets(with_pet(text, note, note)) == [("Rex", "a, b; c"), (note, note)]
}

test "an added row reads back, however a spreadsheet has saved the file" (
  typing: List<Stroke>,
  order: u8,
) {
  expect_added_row_reads_back(typing.map(stroke => stroke.typed).join(""), order)
}

test "an added row reads back, whatever its cells hold" (typed: Text, order: u8) {
  expect_added_row_reads_back(typed, order)
}
