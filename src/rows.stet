// Reads the rows of a CSV file, and says which line is at fault.
import csv

pub data BadFile { message: Text }

// What's wrong with the row that's being read. `each_row` adds the line's number.
pub data BadRow { message: Text }

// Passes each row and its line number to `handle`. The `optional` columns may be left out.
pub fn each_row<Row: csv.Csv + Owned>(
  text: Str,
  optional: [Str],
  handle: fn(Row, Int) fails BadRow,
) {
  options = csv.RecordOptions { allow_missing: optional, trim_cells: true }
  var reader = csv.named_reader(text, ',') catch e { fail BadFile { message: "{e}" } }
  reader.rename_columns(name => name.trim().lower_ascii()) catch e {
    fail BadFile { message: "{e}" }
  }

  for name in csv.column_names<Row>() {
    if not reader.names.has(name) and not optional.has(name) {
      fail BadFile { message: "there's no column called {name}" }
    }
  }

  while reader.next() catch e { fail BadFile { message: "{e}" } } {
    if reader.row.all(cell => cell.is_blank()) { continue }
    row = reader.decode<Row>(options) catch e { fail BadFile { message: "{e}" } }
    handle(row, reader.line) catch e { fail BadFile { message: "line {reader.line}: {e.message}" } }
  }
}
