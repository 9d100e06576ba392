// Splits one of the council's CSV files into rows, and says where any mistake is. What the rows
// mean is in input.stet.
import csv

pub data BadInput { message: Text }

fn mistake_in(file: Str, message: Str) -> BadInput { BadInput { message: "{file}: {message}" } }

pub data Place { file: Str, line: Int }

pub fn Place.mistake(self, message: Str) -> BadInput {
  mistake_in(@file, "{message}, on line {@line}")
}

// Columns that aren't read may share a name, and be of any size.
fn options() -> csv.Options {
  csv.Options {
    header_rules: csv.HeaderRules { duplicate_names: :first },
    max_row_bytes: Size.largest(),
  }
}

// The three steps can't share a reader. The first has to see past a row with the wrong number of
// cells, and the second names a header's first mistake, where a line reader may name a later one.
pub fn read_rows<Row: csv.Csv + Owned>(file: Str, text: Str) -> List<(Place, Row)> {
  lines = text.lines()
  check_line_ends(file, lines)
  header = first_row(text) catch e { fail mistake_in(file, "{e}") }
  check_header<Row>(file, header)
  decode_rows<Row>(file, lines) catch e { fail mistake_in(file, "{e}") }
}

// Two rows with ditto marks can't be told from one row with a long note. Other mistakes, such as a
// quote that's never closed, are left for the reading of the rows.
fn check_line_ends(file: Str, lines: [Str]) {
  var reader = csv.line_reader_with(options())
  for at, line in lines {
    if reader.add_line(line) is :invalid(_) { return }
    if reader.is_mid_row() and not lines[at + 1..].any(later => later.has('"')) { return }

    // The reader only allows a lone CR between quotes, and an editor shows it as a line's end.
    if reader.is_mid_row() or line.has('\r') {
      place = Place { file, line: at + 1 }
      fail place.mistake("a quoted cell runs over a line's end, where it could hide a row")
    }
  }
}

// Without this, a file of one row and no header would be taken for an empty one.
fn check_header<Row: csv.Csv>(file: Str, names: [Text]) {
  for name in csv.column_names<Row>() {
    count = names.count(found => found.trim() == name)
    if count == 1 { continue }
    columns = if count == 0 { "no column" } else { "several columns" }
    fail mistake_in(file, "the first line has {columns} called {name}")
  }
}

fn first_row(text: Str) -> List<Text> {
  var reader = csv.reader(text, ',')
  if reader.next() { reader.row } else { [] }
}

fn decode_rows<Row: csv.Csv + Owned>(file: Str, lines: [Str]) -> List<(Place, Row)> {
  from file

  var reader = csv.named_line_reader_with(options()), rows = List<(Place, Row)>()
  for line in lines {
    match reader.add_line(line) {
      :need_input => {}
      :invalid(kind) => fail csv.ParseError { line: reader.error_line(), kind }
      :row => {
        row = reader.decode<Row>(csv.RecordOptions { trim_cells: true })
        rows.push((Place { file, line: reader.line }, row))
      }
    }
  }

  if reader.end() is :invalid(kind) { fail csv.ParseError { line: reader.error_line(), kind } }
  rows
}
