// Reads the CSV files that staff and scanners write. Spaces around a cell are dropped, and so are
// empty rows, which spreadsheets tend to leave behind.
import csv

// Why a file can't be used, in words for the staff.
pub data Invalid { reason: Text }

pub data Row { line: Size, cells: List<Text> }

pub fn Row.invalid(self, reason: Str) -> Invalid { Invalid { reason: "line {@line}: {reason}" } }

// Every row has a cell for each of the columns.
pub data Table { columns: List<Text>, rows: List<Row> }

pub fn read_table(contents: [u8]) -> Table {
  text = contents.utf8() else fail Invalid { reason: "it isn't UTF-8 text" }
  parse_table(text) catch e { fail Invalid { reason: "line {e.line}: {e.kind.message()}" } }
}

// Returns the rows of a file that has to have exactly these columns.
pub fn read_rows(contents: [u8], columns: [Str]) -> List<Row> {
  found = read_table(contents)
  heading = columns.join(",")
  if found.columns.size != columns.size or found.columns.join(",") != heading {
    fail Invalid { reason: "its first line must be {heading}" }
  }

  found.rows
}

// A reader with named columns would take an empty row for the names, and refuse one of another
// width.
fn parse_table(text: Str) -> Table {
  var reader = csv.reader(text, ','), found = Table { columns: [], rows: [] }
  while reader.next() {
    (line, cells) = (reader.line, reader.row.map(cell => Text(cell.trim())))
    if cells.all(cell => cell.is_empty()) { continue }
    if found.columns.is_empty() {
      names = cells.filter(name => not name.is_empty())
      if Set.of(names).size < names.size { fail csv.ParseError { line, kind: :duplicate_column } }
      found.columns = cells
    } else {
      if cells.size != found.columns.size { fail csv.ParseError { line, kind: :wrong_cell_count } }
      found.rows.push(Row { line, cells })
    }
  }

  found
}
