// What the two CSV files have in common.
import csv

// Passes each row to `handle` with its line number. Headings may be in any case, columns in any
// order, and other columns are ignored.
pub fn each_row<T: csv.Csv + Owned, E>(text: Str, optional: [Str], handle: fn(T, Int) fails E) {
  var reader = csv.named_reader(text, ',')
  reader.rename_columns(name => name.trim().lower_ascii())
  for column in csv.column_names<T>() {
    if not reader.names.has(column) and not optional.has(column) {
      fail csv.RecordError { column, line: 1, message: "the column is missing" }
    }
  }

  options = csv.RecordOptions { allow_missing: optional, trim_cells: true }
  while reader.next() {
    if reader.row.all(cell => cell.is_blank()) { continue }
    handle(reader.decode<T>(options), reader.line)
  }
}

// The headings as they're written, apart from spaces around them.
pub fn headings(text: Str) -> List<Text> {
  csv.named_reader(text, ',').names.map(name => copy name.trim())
}

pub type Name = Text where not it.is_empty(), "can't be blank"
