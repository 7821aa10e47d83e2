// What the CSV files have in common.
import csv
import unicode

// Passes each row to `handle` with its line number. Headings may be in any case, columns in any
// order, and other columns are ignored.
pub fn each_row<T: csv.Csv + Owned, E>(text: Str, optional: [Str], handle: fn(T, Int) fails E) {
  var reader = csv.named_reader(text, ',')
  reader.rename_columns(name => name.trim().lower_ascii())
  for column in csv.column_names<T>() {
    if not reader.names.has(column) and not optional.has(column) {
      fail csv.RecordError { column, line: 1, message: "the column is missing" }
    }
  }

  options = csv.RecordOptions { allow_missing: optional, trim_cells: true }
  while reader.next() {
    if reader.row.all(cell => cell.is_blank()) { continue }
    handle(reader.decode<T>(options), reader.line)
  }
}

const padding = ascii_set(" \t")

// What `each_row` would read from a cell that held this text.
pub fn as_cell(text: Str) -> Text { text.trim_chars(padding) }

// A misspelled optional column would be ignored, and its default would change what the rows mean.
// `column_meant_by` gets each heading's first word, in lower case.
pub fn refuse_misspellings(text: Str, column_meant_by: fn(Str) -> Literal?) {
  headings = csv.named_reader(text, ',').names.map(name => copy name.trim())
  names = headings.map(heading => heading.lower_ascii())
  for at, name in names {
    wanted = column_meant_by(leading_letters(name)) else continue
    if not names.has(wanted) {
      fail csv.RecordError {
        column: headings[at],
        line: 1,
        message: "looks like a misspelling of {wanted}",
      }
    }
  }
}

fn leading_letters(text: Str) -> Str {
  (end, _) = unicode.char_indices(text).first_where(((_, each)) => not unicode.is_letter(each))
    else return text
  text[..end]
}

pub type Name = Text where not it.is_empty(), "can't be blank"
