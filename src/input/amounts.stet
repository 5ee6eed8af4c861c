// Reads an amount from either table, and refuses one that may have been written with a thousands
// mark.
import /src/cover { Ceiling }
import /src/money { Amount, Money }
import ./csv_table { Table }
import ./offer_columns { holds_amounts, holds_ceilings }

// Returns none if the cell is empty.
pub fn read_optional(table: Table, column: Str) -> Amount? {
  cell = table.cell(column)
  if cell.is_empty() { return none }

  numeral = Numeral(cell)
  could_be_thousands = numeral.could_be_thousands()
  if could_be_thousands and numeral.places is none { refuse_thousands_comma(table, column) }

  amount = parse(cell) else fail table.mistake(
    "the {column} '{cell}' isn't an amount such as 1250.50, from 0 to 10^15"
  )
  if could_be_thousands { refuse_thousands_point(table, column, numeral, amount) }
  amount
}

pub fn read(table: Table, column: Str) -> Amount {
  read_optional(table, column)
    else fail table.mistake("the {column} is empty, so write 0 if there's none")
}

// Some loss models write 0 for unlimited.
pub fn read_ceiling(table: Table, column: Str) -> Ceiling? {
  amount = try read_optional(table, column)
  ceiling =
    Ceiling.of(amount) else fail table.mistake(zero_ceiling_message(column, table.cell(column)))
  ceiling
}

fn parse(cell: Str) -> Amount? { Amount.of(try Money.read(cell)) }

fn zero_ceiling_message(column: Str, cell: Str) -> Text {
  if column == "deductible_cap" {
    return "the {column} '{cell}' would waive the whole deductible. Leave the cell empty for no cap"
  }

  "the {column} '{cell}' would make the layer pay nothing. Leave the cell empty for unlimited"
}

// What's written before and after an amount's point, which needn't be digits. A plus sign is left
// out, so that no check for thousands marks can be fooled by one.
data Numeral { whole: Str, places: Str? }

fn Numeral.new(cell: Str) -> Numeral {
  (whole, places) = cell.trim_prefix("+").cut('.')
  Numeral { whole, places }
}

// Whether the whole part could stand before a thousands mark.
fn Numeral.could_be_thousands(self) -> Bool {
  @whole.size <= 3 and @whole.parse_digits(10) is some(number) and number > 0
}

fn is_three_digits(text: Str) -> Bool { text.size == 3 and text.parse_digits(10) is not none }

// Whether a cell looks like the digits after a thousands mark. Hardly anyone writes a zero as 000,
// or a term of 50 as 050. Any other cell may be a code or a note, so it's taken as it's written.
fn looks_like_group(cell: Str, column: Str) -> Bool {
  if not holds_amounts(column) { return cell.cut('.').0 == "000" }
  whole = Numeral(cell).whole
  whole.starts_with("0") and is_three_digits(whole)
}

// A row that has a comma in an amount, and leaves off an empty last cell, has the right number of
// cells. So only the next cell can give it away, and 12,500 passes as two real values.
fn refuse_thousands_comma(table: Table, column: Str) {
  (next_column, next) = table.cell_after(column) else return
  if not looks_like_group(next, next_column) { return }

  var message = "'{table.cell(column)},{next}' looks like one amount in two columns. "
    + "Write amounts without commas"
  if holds_amounts(column) and holds_ceilings(next_column) and parse(next) == 0 {
    message.add(". If it's two amounts, {zero_ceiling_message(next_column, next)}")
  }

  fail table.mistake(message)
}

// Much of the world marks thousands with a point.
fn refuse_thousands_point(table: Table, column: Str, numeral: Numeral, amount: Amount) {
  if numeral.places is some(group) and is_three_digits(group) {
    fail table.mistake(
      "the {column} '{table.cell(column)}' could mean {numeral.whole}{group} or {amount.text()}, "
        + "so write one of those"
    )
  }
}
