// The rules of the table of years.
import /src/names
import /src/years { Year }
import ./amounts
import ./csv_table { Mistake, Table }

// Reads a row for each loss. A row with an empty loss only says that its year exists.
pub fn read_years(text: Str) -> List<Year> {
  var table = Table(text, ["year", "loss"], []), years = Map<Text, Year>()
  if table.columns().first_where(column => is_weight(column)) is some(column) {
    fail Mistake {
      message: "the column '{column}' looks like a weight, but the years must be equally likely. "
        + "If they are, remove the column",
    }
  }

  var simulation_columns = simulation_columns_of(table)
  while table.next() {
    name = table.name("year")
    key = names.year_key(name)
    if key.contains("total") {
      fail table.mistake(
        "'{name}' looks like a row of totals. Remove the row, or rename it if it's a real year"
      )
    }

    for edit column in simulation_columns { column.refuse_change(table, key) }
    edit year = years.get_or_insert_by(key, () => Year(name))
    loss = amounts.read_optional(table, "loss") else continue
    year.add_loss(loss) catch _ {
      fail table.mistake("the losses of year '{name}' come to more than 10^15")
    }
  }

  if years.is_empty() { fail Mistake { message: "there are no years" } }
  years.values()
}

const weight_words: [Str] = ["probability", "weight", "frequency", "return_period"]

// Whether a column's name suggests that it makes some years likelier than others.
fn is_weight(column: Str) -> Bool {
  column == "rate" or weight_words.any(word => column.contains(word))
}

const simulation_words: [Str] = ["sim", "simulation", "trial", "run", "sample", "iteration"]

// A column that says which simulation a row is from. It keeps the first value for each year's key.
data SimulationColumn { name: Text, first_values: Map<Text, Text> = Map() }

fn simulation_columns_of(table: Table) -> List<SimulationColumn> {
  table.columns()
    .filter(name => simulation_words.has(name.trim_suffix("_id")))
    .map(name => SimulationColumn { name })
}

// Loss models often number the years from 1 in each simulation, and those are different years.
fn SimulationColumn.refuse_change(edit self, table: Table, year_key: Str) {
  value = table.cell(@name)
  if names.is_blank(value) { return }

  first = @first_values.get_or_insert(year_key, value)
  if value != first and names.year_key(value) != names.year_key(first) {
    fail table.mistake(
      "year '{table.cell("year")}' has '{value}' in the column '{@name}', but had '{first}' before. "
        + "Give each simulation's years their own names"
    )
  }
}
