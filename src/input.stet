// Reads the table of years and the table of offers, which are both CSV.
import csv
import unicode
import ./cover { Ceiling, Layer, Offer }
import ./input/offer_columns { Column, holds_amounts, holds_ceilings }
import ./money { Amount, Money }
import ./names
import ./years { Year }

// Something that the author of a table has to mend.
pub data Mistake { message: Text }

fn mistake_at(line: Int, message: Str) -> Mistake { Mistake { message: "line {line}: {message}" } }

fn malformed(error: csv.ParseError) -> Mistake { mistake_at(error.line, "{error.kind.message()}") }

// A table that's read a row at a time, with its cells found by their columns' names.
type Table { reader: csv.Reader, optional_columns: List<Text> }

fn Table.new(text: Str, required_columns: [Text], optional_columns: [Text]) -> Table {
  var reader = csv.named_reader(text, ',') catch e { fail malformed(e) }
  reader.rename_columns(name => names.key(name).replace(" ", "_")) catch e { fail malformed(e) }

  for column in required_columns {
    if not reader.names.any(name => name == column) {
      fail Mistake { message: "the first line has to name the column '{column}'" }
    }
  }

  Table { reader, optional_columns }
}

// Moves to the next row, passing over the rows of empty cells that spreadsheets leave.
fn Table.next(edit self) -> Bool {
  loop {
    has_row = @reader.next() catch e { fail malformed(e) }
    if not has_row { return false }
    if @reader.row.all(cell => cell.is_blank()) { continue }

    @refuse_unnamed_values()
    return true
  }
}

// Spreadsheets leave empty columns with no name. A value in one has probably been pushed there by a
// comma in an amount, and then the cells before it are wrong too.
fn Table.refuse_unnamed_values(self) {
  for at, cell in @reader.row {
    if @reader.names[at].is_empty() and not cell.is_blank() {
      fail @mistake(
        "'{cell}' is in column {at + 1}, which has no name. Write amounts without commas"
      )
    }
  }
}

fn Table.mistake(self, message: Str) -> Mistake { mistake_at(@reader.line, message) }

// An optional column that's left out is empty in every row.
fn Table.cell(self, column: Str) -> Str {
  cell = @reader.get(column)
  if cell is none and @optional_columns.any(name => name == column) { return "" }
  unicode.trim(cell else panic("the columns were checked when the table was opened"))
}

fn Table.name(self, column: Str) -> Str {
  name = @cell(column)
  if names.is_blank(name) { fail @mistake("the {column} has no name") }
  name
}

// What's written before and after an amount's point, which needn't be digits. A plus sign is left
// out, so that no check for thousands marks can be fooled by one.
data Numeral { whole: Str, places: Str? }

fn Numeral.new(cell: Str) -> Numeral {
  (whole, places) = cell.trim_prefix("+").cut('.')
  Numeral { whole, places }
}

// Whether the whole part could stand before a thousands mark.
fn Numeral.could_be_thousands(self) -> Bool {
  @whole.size <= 3 and @whole.parse_digits(10) is some(number) and number > 0
}

fn is_three_digits(text: Str) -> Bool { text.size == 3 and text.parse_digits(10) is not none }

// Whether a cell looks like the digits after a thousands mark. Hardly anyone writes a zero as 000,
// or a term of 50 as 050. Any other cell may be a code or a note, so it's taken as it's written.
fn looks_like_group(cell: Str, column: Str) -> Bool {
  if not holds_amounts(column) { return cell.cut('.').0 == "000" }
  whole = Numeral(cell).whole
  whole.starts_with("0") and is_three_digits(whole)
}

fn zero_ceiling_message(column: Str, cell: Str) -> Text {
  if column == "deductible_cap" {
    return "the {column} '{cell}' would waive the whole deductible. Leave the cell empty for no cap"
  }

  "the {column} '{cell}' would make the layer pay nothing. Leave the cell empty for unlimited"
}

// A row that has a comma in an amount, and leaves off an empty last cell, has the right number of
// cells. So only the next cell can give it away, and 12,500 passes as two real values.
fn Table.refuse_thousands_comma(self, column: Str, numeral: Numeral) {
  if numeral.places is not none or not numeral.could_be_thousands() { return }

  at = @reader.names.find_where(name => name == column)
    else panic("the columns were checked when the table was opened")
  next = unicode.trim(@reader.row.get(at + 1) else return)
  next_column = @reader.names[at + 1]
  if not looks_like_group(next, next_column) { return }

  var message =
    "'{@cell(column)},{next}' looks like one amount in two columns. Write amounts without commas"
  if holds_amounts(column) and holds_ceilings(next_column) and read_amount(next) == 0 {
    message.add(". If it's two amounts, {zero_ceiling_message(next_column, next)}")
  }

  fail @mistake(message)
}

// Much of the world marks thousands with a point.
fn Table.refuse_thousands_point(self, column: Str, numeral: Numeral, amount: Amount) {
  if numeral.places is some(group) and numeral.could_be_thousands() and is_three_digits(group) {
    fail @mistake(
      "the {column} '{@cell(column)}' could mean {numeral.whole}{group} or {amount.text()}, "
        + "so write one of those"
    )
  }
}

fn Table.optional_amount(self, column: Str) -> Amount? {
  cell = @cell(column)
  if cell.is_empty() { return none }

  numeral = Numeral(cell)
  @refuse_thousands_comma(column, numeral)
  amount = read_amount(cell)
    else fail @mistake("the {column} '{cell}' isn't an amount such as 1250.50, from 0 to 10^15")
  @refuse_thousands_point(column, numeral, amount)
  amount
}

fn read_amount(cell: Str) -> Amount? { Amount.of(try Money.read(cell)) }

fn Table.amount(self, column: Str) -> Amount {
  @optional_amount(column) else fail @mistake("the {column} is empty, so write 0 if there's none")
}

// Some loss models write 0 for unlimited.
fn Table.ceiling(self, column: Str) -> Ceiling? {
  amount = try @optional_amount(column)
  ceiling = Ceiling.of(amount) else fail @mistake(zero_ceiling_message(column, @cell(column)))
  ceiling
}

fn Table.is_yes(self, column: Str) -> Bool {
  cell = @cell(column)
  match cell.lower_ascii() {
    "yes" => true
    "no" | "" => false
    else => fail @mistake("'{cell}' under {column} has to be yes or no")
  }
}

const weight_words: [Str] = ["probability", "weight", "frequency", "return_period"]

// Whether a column's name suggests that it makes some years likelier than others.
fn is_weight(column: Str) -> Bool {
  column == "rate" or weight_words.any(word => column.contains(word))
}

const simulation_words: [Str] = ["sim", "simulation", "trial", "run", "sample", "iteration"]

// A column that says which simulation a row is from. It keeps the first value for each year's key.
data SimulationColumn { name: Text, first_values: Map<Text, Text> = Map() }

fn Table.simulation_columns(self) -> List<SimulationColumn> {
  @reader.names
    .filter(name => simulation_words.has(name.trim_suffix("_id")))
    .map(name => SimulationColumn { name })
}

// Loss models often number the years from 1 in each simulation, and those are different years.
fn SimulationColumn.refuse_change(edit self, table: Table, year_key: Str) {
  value = table.cell(@name)
  if names.is_blank(value) { return }

  first = @first_values.get_or_insert(year_key, value)
  if value != first and names.year_key(value) != names.year_key(first) {
    fail table.mistake(
      "year '{table.cell("year")}' has '{value}' in the column '{@name}', but had '{first}' before. "
        + "Give each simulation's years their own names"
    )
  }
}

// Reads a row for each loss. A row with an empty loss only says that its year exists.
pub fn read_years(text: Str) -> List<Year> {
  var table = Table(text, ["year", "loss"], []), years = Map<Text, Year>()
  if table.reader.names.first_where(column => is_weight(column)) is some(column) {
    fail Mistake {
      message: "the column '{column}' looks like a weight, but the years must be equally likely. "
        + "If they are, remove the column",
    }
  }

  var simulation_columns = table.simulation_columns()
  while table.next() {
    name = table.name("year")
    key = names.year_key(name)
    if key.contains("total") {
      fail table.mistake(
        "'{name}' looks like a row of totals. Remove the row, or rename it if it's a real year"
      )
    }

    for edit column in simulation_columns { column.refuse_change(table, key) }
    edit year = years.get_or_insert_by(key, () => Year(name))
    loss = table.optional_amount("loss") else continue
    year.add_loss(loss) catch _ {
      fail table.mistake("the losses of year '{name}' come to more than 10^15")
    }
  }

  if years.is_empty() { fail Mistake { message: "there are no years" } }
  years.values()
}

// An offer whose rows are still being read.
data Draft { name: Text, layers: List<Layer> = [] }

// Reads a row for each layer. A row with only a name says that its offer exists, which is how to
// compare with having no insurance.
pub fn read_offers(text: Str) -> List<Offer> {
  var table = Table(text, offer_columns.required(), offer_columns.optional())
  var drafts = Map<Text, Draft>()

  // A column of its own could be a term of the offer, and ignoring that would give a wrong chart.
  for column in table.reader.names {
    if column != "" and Column.from_name(column) is none {
      fail Mistake { message: "the column '{column}' isn't a term that can be applied" }
    }
  }

  while table.next() {
    name = table.name("offer")
    edit draft = drafts.get_or_insert_by(names.key(name), () => Draft { name })
    if Column.all.all(column => column == :offer or table.cell(column.name).is_empty()) { continue }

    layer = table.layer()
    if draft.layers.any(other => names.key(other.name) == names.key(layer.name)) {
      fail table.mistake("'{name}' already has a layer called '{layer.name}'")
    }

    draft.layers.push(layer)
  }

  if drafts.is_empty() { fail Mistake { message: "there are no offers" } }
  drafts.values().map(draft => draft.finish())
}

fn Table.layer(self) -> Layer {
  // This comes first, so that a 000 here is refused under this column's name.
  drops_down = @is_yes("drops_down")
  Layer {
    name: @name("layer"),
    premium: @amount("premium"),
    deductible: @amount("deductible"),
    limit: @ceiling("limit"),
    yearly_cap: @ceiling("yearly_cap"),
    drops_down,
    yearly_deductible: @optional_amount("yearly_deductible") else 0,
    deductible_cap: @ceiling("deductible_cap"),
  }
}

fn Draft.finish(self) -> Offer {
  Offer.new(@name, @layers) catch e {
    problem = match e {
      cover.Overlap(overlap) => "'{overlap.upper}' overlaps '{overlap.lower}'. A layer's deductible has to be at least the deductible plus the limit of the one below"
      cover.MisplacedDeductibleCap(cap) =>
        "'{cap.layer}' has a deductible_cap, which only the lowest layer, '{cap.lowest}', may have"
      cover.PremiumsTooLarge(_) => "the premiums come to more than 10^15"
    }

    fail Mistake { message: "in the offer '{@name}', {problem}" }
  }
}
