// Walks through a CSV table, and says where its mistakes are.
import csv
import unicode
import /src/names

// Something that the author of a table has to mend.
pub data Mistake { message: Text }

fn mistake_at(line: Int, message: Str) -> Mistake { Mistake { message: "line {line}: {message}" } }

fn malformed(error: csv.ParseError) -> Mistake { mistake_at(error.line, "{error.kind.message()}") }

// A table that's read a row at a time, with its cells found by their columns' names.
pub type Table { reader: csv.Reader, optional_columns: List<Text> }

pub fn Table.new(text: Str, required_columns: [Text], optional_columns: [Text]) -> Table {
  var reader = csv.named_reader(text, ',') catch e { fail malformed(e) }
  reader.rename_columns(name => names.key(name).replace(" ", "_")) catch e { fail malformed(e) }

  for column in required_columns {
    if not reader.names.any(name => name == column) {
      fail Mistake { message: "the first line has to name the column '{column}'" }
    }
  }

  Table { reader, optional_columns }
}

// The names are in lower case, with underscores for spaces. A column with no name has an empty one.
pub fn Table.columns(self) -> [Text] { @reader.names }

// Moves to the next row, passing over the rows of empty cells that spreadsheets leave.
pub fn Table.next(edit self) -> Bool {
  loop {
    has_row = @reader.next() catch e { fail malformed(e) }
    if not has_row { return false }
    if @reader.row.all(cell => cell.is_blank()) { continue }

    @refuse_unnamed_values()
    return true
  }
}

// Spreadsheets leave empty columns with no name. A value in one has probably been pushed there by a
// comma in an amount, and then the cells before it are wrong too.
fn Table.refuse_unnamed_values(self) {
  for at, cell in @reader.row {
    if @reader.names[at].is_empty() and not cell.is_blank() {
      fail @mistake(
        "'{cell}' is in column {at + 1}, which has no name. Write amounts without commas"
      )
    }
  }
}

pub fn Table.mistake(self, message: Str) -> Mistake { mistake_at(@reader.line, message) }

// An optional column that's left out is empty in every row.
pub fn Table.cell(self, column: Str) -> Str {
  cell = @reader.get(column)
  if cell is none and @optional_columns.any(name => name == column) { return "" }
  unicode.trim(cell else panic("the columns were checked when the table was opened"))
}

// The name of the column that follows this one, and its cell. Returns none for the last column.
pub fn Table.cell_after(self, column: Str) -> (Str, Str)? {
  at = @reader.names.find_where(name => name == column)
    else panic("the columns were checked when the table was opened")
  cell = try @reader.row.get(at + 1)
  some((@reader.names[at + 1], unicode.trim(cell)))
}

pub fn Table.name(self, column: Str) -> Str {
  name = @cell(column)
  if names.is_blank(name) { fail @mistake("the {column} has no name") }
  name
}
