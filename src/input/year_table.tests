import unicode
import /src/money { Amount }
import /src/samples { cents, year }
import ./helpers { Name, Spelling, cell_of, table_of, years_mistake }

// Which losses make up each year

test "a year's rows needn't be together, and a year may have no losses" {
  expect read_years("year,loss\nA,10.5\nB,\na,3\n") == [year("A", [10.50, 3]), year("B", [])]
}

test "each loss is read into its own year, once and in order" (rows: [(Name, u32?)], turn: u8) {
  var cells: List<List<Text>> = [["year", "loss", "cause"]], expected = Map<Text, List<Amount>>()
  for (name, count) in rows {
    loss = count.map(units => cents(units))
    cells.push([name.name, cell_of(loss), "fire"])
    edit losses = expected.get_or_insert(name.name, [])
    if loss is some(amount) { losses.push(amount) }
  }

  if rows.is_empty() { return }
  expect read_years(table_of(cells, turn)).map(year => (year.name.lower_ascii(), year.losses))
    == expected.map((name, losses) => (name, losses))
}

test "mistakes in the years" {
  expect years_mistake(each("", "1,5\n")) == "the first line has to name the column 'year'"
  expect years_mistake("year,loss\n") == "there are no years"
  expect years_mistake("year,loss\n,5\n") == "line 2: the year has no name"
  expect years_mistake("year,loss\n1,1,000\n").starts_with("line 2: ")
  expect years_mistake("year,loss,LOSS\n1,2,3\n").starts_with("line 1: ")
  expect years_mistake("year,loss\n1,1000000000000000\n1,0.01\n")
    == "line 3: the losses of year '1' come to more than 10^15"
}

test "a year's number counts once, however it's written" {
  again = each("01", "1.0", "1\u{200b}")
  expect read_years("year,loss\n1,500\n{again},7\n") == [year("1", [500, 7])]
}

// A row has the names of different years, however alike, with each year's ways to write its number.
const year_names: List<List<Text>> = [
  ["1", "01", "001", "+1", "1.0", "01.00", "1e+00"],
  ["10", "010", "10.0", "1e+01", "01E+1", "10e+0"],
  ["0", "00", "0.0", "0e+05", "0e+99999999999999999999"],
  ["-1", "-01"],
  ["1.1"],
  ["1.10"],
  ["1e1"],
  ["1.0e+01"],
  ["+1e+01"],
  ["1e++1"],
  ["1e+"],
  ["0e+"],
  ["0e+x"],
  ["9000000000000000000", "9e+18"],
  ["10000000000000000000"],
  ["10e+18"],
  ["1e+19"],
  ["1e+99999999999999999999"],
  ["1 0"],
  ["run 1"],
  ["run1"],
]

test "rows are of one year just when a reader would say so" (rows: [(u8, u8, Spelling)]) {
  var text = "year,loss\n", expected = Map<Int, List<Amount>>()
  for at, (which, form, spelling) in rows {
    meant = Int(which) % year_names.size
    forms = year_names[meant]
    text.add("{spelling.of(forms[Int(form) % forms.size])},{cents(at).text()}\n")
    expected.get_or_insert(meant, []).push(cents(at))
  }

  if rows.is_empty() { return }
  expect read_years(text).map(year => year.losses) == expected.values()
}

// Rows of totals

// The rows with one more among them, and the line of the table that it's on.
fn put_among(rows: [Text], extra: Str, place: u8) -> (Text, Int) {
  at = Int(place) % (rows.size + 1)
  (rows[..at].join("") + extra + rows[at..].join(""), at + 2)
}

// These have 'total' in their other cells, or nearly have it in their names.
const real_years: List<Text> = [
  "1,5,\n",
  "2,,total\n",
  "Storm,7,Total loss\n",
  "to tal,1,\n",
  "Tota,2,\n",
  "Sum,9,\n",
]

test "a year is refused just when its name has 'total' in it, wherever it stands" (
  picks: [u8],
  place: u8,
  spelling: Spelling,
) {
  header = "year,loss,total\n"
  rows = picks.map(pick => real_years[Int(pick) % real_years.size])
  if not rows.is_empty() { expect years_mistake(header + rows.join("")) == "none" }

  name = spelling.of(each("Total", "Grand total", "Subtotal", "2021/22 total", "Totals:"))
  (text, line) = put_among(rows, "{name},{each("1100", "")},\n", place)
  expect years_mistake(header + text)
    .starts_with("line {line}: '{unicode.trim(name)}' looks like a row of totals.")
}

// Columns of weights

const weight_columns: [Str] = [
  "probability",
  "Exceedance probability (%)",
  "weight",
  "year_weights",
  "frequency",
  "AnnualFrequency",
  "return period",
  "return_period_years",
  "rate",
]

const other_columns: [Str] = ["exchange_rate", "rate of tax", "Rates", "period", "return", "total"]

test "a column is refused just when its name is a weight's, wherever it is and whatever it holds" (
  spelling: Spelling,
  turn: u8,
) {
  column = each(weight_columns + other_columns)
  cell = each("0.5", "1", "", "often")
  text = table_of([["year", "loss", "cause", spelling.of(column)], ["1", "200", "", cell]], turn)
  if weight_columns.has(column) {
    expect years_mistake(text)
      .starts_with("the column '{column.lower_ascii().replace(" ", "_")}' looks like a weight")
  } else {
    expect read_years(text) == [year("1", [200])]
  }
}

// Simulations

const simulation_names: [Str] = ["sim", "simulation", "trial", "run", "sample", "iteration"]

// A row's year and its two marks are picked from `year_names`. A mark may be left empty.
data Simulated { year: Name, marks: [Name?; 2], form: u8, spelling: Spelling, has_loss: Bool }

// Each name stands for one of the first three rows of `year_names`.
fn Simulated.cell(self, name: Name?) -> Text {
  forms = year_names[Int(name else return @spelling.of(""))]
  @spelling.of(forms[Int(@form) % forms.size])
}

test "a table is refused just when it would add two simulations into one year" (
  rows: [Simulated],
  spelling: Spelling,
  turn: u8,
) {
  column = each(simulation_names) + each("", "_id", " id")
  other = if column == "run" { "sim" } else { "run" }
  columns: List<Text> = [column.replace(" ", "_"), other]
  var cells: List<List<Text>> = [["year", "loss", spelling.of(column), other]]
  for at, row in rows {
    loss = if row.has_loss { "5" } else { "" }
    cells.push([row.cell(row.year), loss, row.cell(row.marks[0]), row.cell(row.marks[1])])
    clashes = [0, 1].filter(which => rows[..at].any(earlier => {
      (earlier.marks[which], row.marks[which]) is (some(before), some(now))
        and before != now
        and earlier.year == row.year
    }))

    message = years_mistake(table_of(cells, turn))
    if clashes.is_empty() {
      expect message == "none"
      continue
    }

    name = if at % 2 == 0 { row.cell(row.year).upper_ascii() } else { row.cell(row.year) }
    expect message.starts_with("line {at + 2}: year '{unicode.trim(name)}' ")
    expect clashes.any(which => message.contains(" in the column '{columns[which]}',"))
    return
  }
}

test "other columns may differ within a year" {
  column = each("event_id", "id", "run_date", "sim_no", "simid", "rerun", "runs", "run_id_id")
  expect read_years("{column},year,loss\n1,1,5\n2,1,6\n") == [year("1", [5, 6])]
}
