import unicode
import ./cover { Ceiling, Layer, Offer }
import ./input/offer_table { read_offers }
import ./input/year_table { read_years }
import ./money { Amount }
import ./samples { cents, header_with, layer, offers_header, year }
import ./years { Year }

fn years_mistake(text: Str) -> Text {
  _ = read_years(text) catch e { return e.message }
  "none"
}

fn offers_mistake(rows: Str, header: Str = offers_header) -> Text {
  _ = read_offers(header + rows) catch e { return e.message }
  "none"
}

test "a year's rows needn't be together, and a year may have no losses" {
  expect read_years("year,loss\nA,10.5\nB,\na,3\n") == [year("A", [10.50, 3]), year("B", [])]
}

test "a year's number counts once, however it's written" {
  again = each("01", "1.0", "1\u{200b}")
  expect read_years("year,loss\n1,500\n{again},7\n") == [year("1", [500, 7])]
}

test "an offer isn't split by a difference in its name that can't be seen" {
  again = each("Big  Co", "Big\u{a0}Co", "\u{feff}Big Co")
  offers = read_offers(offers_header + "Big Co,Base,5,0,10,\n{again},Top,2,10,,\n")
  expect offers.map(offer => (offer.name, offer.premium)) == [("Big Co", 7)]
}

test "a spreadsheet's export is read" {
  expect read_years("\u{feff}Cause, Loss ,Year\r\n\"fire, small\", 7 , 1\r\n,,\r\n")
    == [year("1", [7])]
}

test "a loss has to be a whole number of cents, and not negative" {
  cell = each("-1", "1.005", "$5", "1 000", "NaN", "1000000000000000.01", "99999999999999999999")
  expect years_mistake("year,loss\n1,5\n2,{cell}\n")
    == "line 3: the loss '{cell}' isn't an amount such as 1250.50, from 0 to 10^15"
}

test "mistakes in the years" {
  expect years_mistake(each("", "1,5\n")) == "the first line has to name the column 'year'"
  expect years_mistake("year,loss\n") == "there are no years"
  expect years_mistake("year,loss\n,5\n") == "line 2: the year has no name"
  expect years_mistake("year,loss\n1,1,000\n").starts_with("line 2: ")
  expect years_mistake("year,loss,LOSS\n1,2,3\n").starts_with("line 1: ")
  expect years_mistake("year,loss\n1,1000000000000000\n1,0.01\n")
    == "line 3: the losses of year '1' come to more than 10^15"
}

test "an offer's layers are stacked, and empty terms are unlimited" {
  offers = read_offers(offers_header + "A,Top,2,100,,\nNone,,,,,\na,Base,5.25,10,90,180\n")
  expect offers.map(offer => (offer.name, offer.premium)) == [("A", 7.25), ("None", 0)]
  expect offers[0].layers
    == [layer("Base", 10, 90, yearly_cap: 180, premium: 5.25), layer("Top", 100, none, premium: 2)]
  expect offers[1].layers.is_empty()
}

test "mistakes in the offers" {
  expect offers_mistake("") == "there are no offers"
  expect offers_mistake(",L,1,0,,\n") == "line 2: the offer has no name"
  expect offers_mistake("A,,1,0,,\n") == "line 2: the layer has no name"
  expect offers_mistake("A,L,,0,,\n") == "line 2: the premium is empty, so write 0 if there's none"
  expect offers_mistake("A,L,1,0,5,\nA,l,1,5,5,\n") == "line 3: 'A' already has a layer called 'l'"
  expect offers_mistake("A,L,1,0,5,\nA,M,1,4,5,\n")
    .starts_with("in the offer 'A', 'M' overlaps 'L'.")
  expect offers_mistake("A,L,1000000000000000,0,5,\nA,M,1,5,5,\n")
    == "in the offer 'A', the premiums come to more than 10^15"
}

test "the order of an offer's rows doesn't decide whether it's refused" {
  thin = "A,P,10,99.99,0.01,\n"
  other = "A,X,10,100,{each("1000", "")},\n"
  offers = read_offers(offers_header + each(thin + other, other + thin))
  expect offers[0].layers.map(layer => layer.name) == ["P", "X"]
}

test "a misspelled or unknown term isn't ignored" {
  expect offers_mistake("A,L,1,0,5,9\n", "offer,layer,premium,deductible,limit,yearly_cp\n")
    == "the first line has to name the column 'yearly_cap'"
  expect offers_mistake(
    "A,L,1,0,5,9,50\n",
    "offer,layer,premium,deductible,limit,Yearly cap,share\n",
  ) == "the column 'share' isn't a term that can be applied"
}

test "a value under a column with no name is refused" {
  advice = "which has no name. Write amounts without commas"
  expect offers_mistake("A,P,10,000,100,1000,1500\n", header_with(""))
    == "line 2: '1500' is in column 7, {advice}"
  expect years_mistake("year,loss,{each("", " ", "\"\"")}\n1,12,000\n")
    == "line 2: '000' is in column 3, {advice}"
  expect years_mistake("year,,loss,\n1,,5,\n2,12,500,\n") == "line 3: '12' is in column 2, {advice}"
  expect years_mistake("year,loss,,\n1,5,,\n,,,7\n") == "line 3: '7' is in column 4, {advice}"
}

test "a column with no name and no values is passed over" {
  expect read_years(",year,loss,,\n,1,12, ,\n") == [year("1", [12])]
  expect read_offers(header_with("") + "A,P,1,2,3,4,\n")[0].layers
    == [layer("P", 2, 3, yearly_cap: 4, premium: 1)]
}

test "thousands that a comma has pushed into a named column are refused" {
  advice = "looks like one amount in two columns. Write amounts without commas"
  expect offers_mistake("A,P,10,000,100,1000\n") == "line 2: '10,000' {advice}"
  expect offers_mistake("A,P,10,000,100,1000,\n", header_with("")) == "line 2: '10,000' {advice}"
  expect years_mistake("year,loss,note\n1,120,000.50\n") == "line 2: '120,000.50' {advice}"
}

test "thousands after a point aren't taken for cents" {
  expect years_mistake("year,loss\n1,12.500\n")
    == "line 2: the loss '12.500' could mean 12500 or 12.50, so write one of those"
  expect offers_mistake("A,P,10.000,25.000,100.000,\n").starts_with("line 2: the premium '10.000' ")
}

test "thousands that a comma has pushed into the next term are refused" {
  expect offers_mistake("A,P,1,050,100,1000\n")
    == "line 2: '1,050' looks like one amount in two columns. Write amounts without commas"
}

test "cells that only stand next to each other aren't taken for one amount" {
  (loss, code) = each(
    ("12.00", "000"),
    ("1200", "000"),
    ("0", "000"),
    ("12", "0"),
    ("12", "0001"),
    ("12", "045"),
  )
  expect years_mistake("year,loss,code\n1,{loss},{code}\n") == "none"
}

// With so few names, rows often share one.
type Name = a | b | c

fn cell_of(amount: Amount?) -> Text { amount?.text() else "" }

// Writes a table with its columns rotated by `turn`, and every other row in capitals.
fn table_of(rows: [List<Text>], turn: u8) -> Text {
  var text = ""
  for at, row in rows {
    first = Int(turn) % row.size
    line = (row[first..] + row[..first]).join(",")
    text.add("{if at % 2 == 0 { line } else { line.upper_ascii() }}\n")
  }

  text
}

test "each loss is read into its own year, once and in order" (rows: [(Name, u32?)], turn: u8) {
  var cells: List<List<Text>> = [["year", "loss", "cause"]], expected = Map<Text, List<Amount>>()
  for (name, count) in rows {
    loss = count.map(units => cents(units))
    cells.push([name.name, cell_of(loss), "fire"])
    edit losses = expected.get_or_insert(name.name, [])
    if loss is some(amount) { losses.push(amount) }
  }

  if rows.is_empty() { return }
  expect read_years(table_of(cells, turn)).map(year => (year.name.lower_ascii(), year.losses))
    == expected.map((name, losses) => (name, losses))
}

// What can be in a name without a reader seeing it, and what a reader sees as one space.
const unseen: [Str] = ["", "\u{200b}", "\u{feff}", "\u{ad}", "\u{200e}", "\u{2060}"]
const spaces: [Str] = [" ", "  ", "\t", "\u{a0}", "\u{202f}", " \u{200b} "]

// One of the ways to type a name, which a reader would take for the same.
data Spelling { mark: u8, marked_at: u8, space: u8, is_padded: Bool, is_upper: Bool }

fn Spelling.of(self, name: Str) -> Text {
  padded: Text = if @is_padded { " {name} " } else { name }
  at = Int(@marked_at) % (padded.size + 1)
  marked = padded[..at] + unseen[Int(@mark) % unseen.size] + padded[at..]
  spaced = marked.replace(" ", spaces[Int(@space) % spaces.size])
  if @is_upper { spaced.upper_ascii() } else { spaced }
}

// A row has the names of different years, however alike, with each year's ways to write its number.
const year_names: List<List<Text>> = [
  ["1", "01", "001", "+1", "1.0", "01.00", "1e+00"],
  ["10", "010", "10.0", "1e+01", "01E+1", "10e+0"],
  ["0", "00", "0.0", "0e+05", "0e+99999999999999999999"],
  ["-1", "-01"],
  ["1.1"],
  ["1.10"],
  ["1e1"],
  ["1.0e+01"],
  ["+1e+01"],
  ["1e++1"],
  ["1e+"],
  ["0e+"],
  ["0e+x"],
  ["9000000000000000000", "9e+18"],
  ["10000000000000000000"],
  ["10e+18"],
  ["1e+19"],
  ["1e+99999999999999999999"],
  ["1 0"],
  ["run 1"],
  ["run1"],
]

test "rows are of one year just when a reader would say so" (rows: [(u8, u8, Spelling)]) {
  var text = "year,loss\n", expected = Map<Int, List<Amount>>()
  for at, (which, form, spelling) in rows {
    meant = Int(which) % year_names.size
    forms = year_names[meant]
    text.add("{spelling.of(forms[Int(form) % forms.size])},{cents(at).text()}\n")
    expected.get_or_insert(meant, []).push(cents(at))
  }

  if rows.is_empty() { return }
  expect read_years(text).map(year => year.losses) == expected.values()
}

test "the names of offers, layers and columns are compared as a reader would" (
  one: Spelling,
  other: Spelling,
) {
  header = "offer,layer,premium,deductible,limit,{one.of("yearly cap")}\n"
  rows = "{one.of("big co")},a,1,0,5,\nbigco,a,2,0,5,\n{other.of("big co")},b,4,5,5,\n"
  expect read_offers(header + rows).map(offer => offer.premium) == [5, 2]
  expect offers_mistake("A,{one.of("top up")},1,0,5,\nA,{other.of("top up")},1,5,5,\n")
    .starts_with("line 3: 'A' already has a layer")
  expect years_mistake("year,{one.of("loss")},{other.of("loss")}\n1,2,3\n").starts_with("line 1: ")
}

test "a name that can't be seen is no name" (spelling: Spelling) {
  expect years_mistake("year,loss\n{spelling.of("")},5\n") == "line 2: the year has no name"
}

// The rows with one more among them, and the line of the table that it's on.
fn put_among(rows: [Text], extra: Str, place: u8) -> (Text, Int) {
  at = Int(place) % (rows.size + 1)
  (rows[..at].join("") + extra + rows[at..].join(""), at + 2)
}

// These have 'total' in their other cells, or nearly have it in their names.
const real_years: List<Text> = [
  "1,5,\n",
  "2,,total\n",
  "Storm,7,Total loss\n",
  "to tal,1,\n",
  "Tota,2,\n",
  "Sum,9,\n",
]

test "a year is refused just when its name has 'total' in it, wherever it stands" (
  picks: [u8],
  place: u8,
  spelling: Spelling,
) {
  header = "year,loss,total\n"
  rows = picks.map(pick => real_years[Int(pick) % real_years.size])
  if not rows.is_empty() { expect years_mistake(header + rows.join("")) == "none" }

  name = spelling.of(each("Total", "Grand total", "Subtotal", "2021/22 total", "Totals:"))
  (text, line) = put_among(rows, "{name},{each("1100", "")},\n", place)
  expect years_mistake(header + text)
    .starts_with("line {line}: '{unicode.trim(name)}' looks like a row of totals.")
}

const weight_columns: [Str] = [
  "probability",
  "Exceedance probability (%)",
  "weight",
  "year_weights",
  "frequency",
  "AnnualFrequency",
  "return period",
  "return_period_years",
  "rate",
]

const other_columns: [Str] = ["exchange_rate", "rate of tax", "Rates", "period", "return", "total"]

test "a column is refused just when its name is a weight's, wherever it is and whatever it holds" (
  spelling: Spelling,
  turn: u8,
) {
  column = each(weight_columns + other_columns)
  cell = each("0.5", "1", "", "often")
  text = table_of([["year", "loss", "cause", spelling.of(column)], ["1", "200", "", cell]], turn)
  if weight_columns.has(column) {
    expect years_mistake(text)
      .starts_with("the column '{column.lower_ascii().replace(" ", "_")}' looks like a weight")
  } else {
    expect read_years(text) == [year("1", [200])]
  }
}

const simulation_names: [Str] = ["sim", "simulation", "trial", "run", "sample", "iteration"]

// A row's year and its two marks are picked from `year_names`. A mark may be left empty.
data Simulated { year: Name, marks: [Name?; 2], form: u8, spelling: Spelling, has_loss: Bool }

// Each name stands for one of the first three rows of `year_names`.
fn Simulated.cell(self, name: Name?) -> Text {
  forms = year_names[Int(name else return @spelling.of(""))]
  @spelling.of(forms[Int(@form) % forms.size])
}

test "a table is refused just when it would add two simulations into one year" (
  rows: [Simulated],
  spelling: Spelling,
  turn: u8,
) {
  column = each(simulation_names) + each("", "_id", " id")
  other = if column == "run" { "sim" } else { "run" }
  columns: List<Text> = [column.replace(" ", "_"), other]
  var cells: List<List<Text>> = [["year", "loss", spelling.of(column), other]]
  for at, row in rows {
    loss = if row.has_loss { "5" } else { "" }
    cells.push([row.cell(row.year), loss, row.cell(row.marks[0]), row.cell(row.marks[1])])
    clashes = [0, 1].filter(which => rows[..at].any(earlier => {
      (earlier.marks[which], row.marks[which]) is (some(before), some(now))
        and before != now
        and earlier.year == row.year
    }))

    message = years_mistake(table_of(cells, turn))
    if clashes.is_empty() {
      expect message == "none"
      continue
    }

    name = if at % 2 == 0 { row.cell(row.year).upper_ascii() } else { row.cell(row.year) }
    expect message.starts_with("line {at + 2}: year '{unicode.trim(name)}' ")
    expect clashes.any(which => message.contains(" in the column '{columns[which]}',"))
    return
  }
}

test "other columns may differ within a year" {
  column = each("event_id", "id", "run_date", "sim_no", "simid", "rerun", "runs", "run_id_id")
  expect read_years("{column},year,loss\n1,1,5\n2,1,6\n") == [year("1", [5, 6])]
}

type Limit = u8 where it > 0
type Cap = u32 where it > 0
data Row { offer: Name, premium: u32, gap: u8, limit: Limit, cap: Cap?, place: u8 }

test "each term is read into its own layer, whatever the order of rows and columns" (
  rows: [Row],
  turn: u8,
) {
  var placed = List<(u8, List<Text>)>(), expected = Map<Text, List<Layer>>(), reach = 0
  for at, row in rows {
    cap = row.cap.map(cap => cents(cap))
    made = layer("{at}", cents(reach + row.gap), cents(row.limit), cap, cents(row.premium))
    reach += Int(row.gap) + row.limit
    expected.get_or_insert(row.offer.name, []).push(made)

    terms: List<Amount?> = [made.premium, made.deductible, made.limit, made.yearly_cap]
    placed.push((row.place, [row.offer.name, made.name] + terms.map(term => cell_of(term))))
  }

  if rows.is_empty() { return }
  header: List<Text> = ["offer", "layer", "premium", "deductible", "limit", "yearly_cap"]
  cells = [header] + placed.sorted().map(((_, row)) => row)
  offers = read_offers(table_of(cells, turn))
  expect offers.size == expected.size
  for offer in offers {
    expect offer.layers.sorted_by(layer => layer.name.to_int() else panic("layers are numbered"))
      == expected.get(offer.name.lower_ascii())
  }
}

test "a limit or a cap of zero is refused, however it's written and wherever it stands" (
  others: [Name],
  place: u8,
  turn: u8,
) {
  zero = each("0", "0.00", "-0", "+0", ".0", "0.", "00", "000", "000.00", "0.000", "0e5", " 0 ")
  (column, terms) = each(
    ("limit", [zero, ""]),
    ("limit", [zero, "500"]),
    ("yearly_cap", ["", zero]),
    ("yearly_cap", ["500", zero]),
  )

  var cells: List<List<Text>> = [["offer", "layer", "premium", "deductible", "limit", "yearly_cap"]]
  for at, offer in others { cells.push([offer.name, "L{at}", "0", "{at}", "1", "0.01"]) }
  row = 1 + Int(place) % cells.size
  cells.insert(row, ["a", "Zero", "10", "900", terms[0], terms[1]])

  message = offers_mistake(table_of(cells, turn), header: "")
  expect message.starts_with("line {row + 1}: ") and message.contains("the {column} '")
  expect message.ends_with("Leave the cell empty for unlimited")
}

test "a limit of 000 that may be an amount's thousands gets the advice for both" {
  expect offers_mistake("A,P,10,100,000,\n")
    == "line 2: '100,000' looks like one amount in two columns. Write amounts without commas. "
      + "If it's two amounts, the limit '000' would make the layer pay nothing. "
      + "Leave the cell empty for unlimited"
}

test "a comma in any term of a full row is refused, however many columns have no name" {
  var terms = ["10", "100", "1000", "1500"]
  terms[each(0..4)] = each("1,000", "12,500", "1,250.50", "1,234,567", "10,5")
  header = offers_header.replace("\n", "{",".repeat(each(0..3))}\n")
  expect offers_mistake("A,P,{terms.join(",")}{each("", ",")}\n", header).starts_with("line 2: ")
}

type Thousands = Int where 1 <= it <= 999
type Group = Int where 0 <= it <= 999

test "an amount with a thousands mark is never read as another amount" (
  thousands: Thousands,
  group: Group,
) {
  mark = each(",", ".", " ", "'", "\u{a0}")
  amount = "{thousands}{mark}{group.zero_pad(3)}"
  expect years_mistake("year,loss\n1,{amount}\n").starts_with("line 2: ")

  var terms: List<Text> = ["5", "7", "9"]
  terms[each(0..3)] = amount
  expect offers_mistake("A,P,{terms.join(",")},\n").starts_with("line 2: ")

  // If the empty cap is left off, a comma makes up the cell. 12,500 is then two correct amounts.
  if mark == "," and group >= 100 { return }
  expect offers_mistake("A,P,{terms.join(",")}\n").starts_with("line 2: ")
}

test "an amount that can only mean one thing is read" (count: u32) {
  amount = cents(count)
  text = amount.text()
  var forms: List<Text> = [text, text.without_trailing_zeros(), "{text}00"]
  if not (1 <= amount < 1000) { forms.push("{text}0") }
  for form in forms {
    expect read_years("year,loss\n1,{form}\n") == [year("1", [amount])]
    ceiling = Ceiling.of(amount)
    most = if ceiling is none { "" } else { form }
    expect read_offers(offers_header + "A,P,{form},{form},{most},{most}\n")[0].layers
      == [layer("P", amount, ceiling, ceiling, amount)]
  }
}

// Amounts that are fine, that are refused, or that are refused only beside certain others.
const tricky_amounts: [Str] = [
  "0", "7", "12", "999", "1000", "012", "000", "050", "000.50", "12.00", "1250.50", "0.500", ".500",
  "12.500", "999.000", "012.500", "1250.500", "1.005", "1e+05", "1000000000000000.01",
]

// What's read from a row of these amounts, or none if it's refused.
fn read_terms(amounts: [Text]) -> List<Offer>? {
  header = "offer,layer,premium,deductible,limit,yearly_cap,yearly_deductible,deductible_cap\n"
  read_offers("{header}A,P,{amounts.join(",")}\n") catch _ { return none }
}

fn read_loss(amount: Str, note: Str) -> List<Year>? {
  read_years("year,loss,note\n1,{amount},{note}\n") catch _ { return none }
}

test "a plus sign changes neither what's read nor what's refused, in either table" {
  (one, next) = (each(tricky_amounts), each(tricky_amounts))
  expect read_loss("+{one}", next) == read_loss(one, next)

  for at in 0..5 {
    var plain: List<Text> = List.filled(6, "5000")
    plain[at] = one
    plain[at + 1] = next
    for (first, last) in [(at, at), (at + 1, at + 1), (at, at + 1)] {
      var signed = copy plain
      for place in first..=last { signed[place] = "+{plain[place]}" }
      expect read_terms(signed) == read_terms(plain)
    }
  }
}

test "a note with a plus sign isn't an amount's thousands" {
  expect read_loss("12", "+000") == [year("1", [12])]
}

test "a damaged table is read or refused, without a panic" (position: u16, new_byte: u8?) {
  var damaged = concat([offers_header, "\"A, Ltd\",Base,5.25,10,90,180\nB,,,,,\n"])
  at = Int(position) % damaged.size
  if new_byte is some(byte) { damaged[at] = byte } else { damaged.truncate(at) }
  _ = offers_mistake(damaged.utf8_lossy(), header: "")
}

test "a layer drops down just when it says yes, in capitals or not" {
  (cell, drops_down) =
    each(("yes", true), ("YES", true), (" Yes ", true), ("no", false), ("No", false), ("", false))
  expect read_offers(header_with("Drops Down") + "A,P,0,2,3,4,{cell}\n")[0].layers
    == [Layer { ..layer("P", 2, 3, yearly_cap: 4), drops_down }]
}

test "anything else under drops_down is refused" {
  cell = each("maybe", "y", "true", "1", "0", "000", "yes no")
  expect offers_mistake("A,P,1,2,3,4,{cell}\n", header_with("drops_down"))
    == "line 2: '{cell}' under drops_down has to be yes or no"
}

test "a row with an optional term but no layer is refused" {
  (column, cell) = each(
    ("drops_down", "yes"),
    ("drops_down", "no"),
    ("yearly_deductible", "0"),
    ("deductible_cap", "5"),
  )
  expect offers_mistake("A,,,,,,\n", header_with(column)) == "none"
  expect offers_mistake("A,,,,,,{cell}\n", header_with(column)) == "line 2: the layer has no name"
}

test "a yearly deductible that's empty or 0 is the same as none" {
  expect read_offers(header_with("yearly_deductible") + "A,P,0,2,3,4,{each("", "0", "0.00")}\n")
    == read_offers(offers_header + "A,P,0,2,3,4\n")
}

test "an optional amount is checked as the other terms are" {
  column = each("yearly_deductible", "deductible_cap")
  cell = each("-1", "1.005", "$5", "1000000000000000.01", "12.500")
  expect offers_mistake("A,P,1,2,3,4,{cell}\n", header_with(column))
    .starts_with("line 2: the {column} '{cell}' ")

  // A comma may push an amount's thousands into the column, or out of it.
  group = each("000", "050")
  expect offers_mistake("A,P,1,2,3,4,{group}\n", header_with(column))
    .starts_with("line 2: '4,{group}' looks like one amount")
  expect offers_mistake(
    "4,{group},A,P,2,3,\n",
    "{column},premium,offer,layer,deductible,limit,yearly_cap\n",
  ).starts_with("line 2: '4,{group}' looks like one amount")
}

test "a deductible cap of zero is refused, however it's written" {
  zero = each("0", "0.00", "-0", "00", "000", "000.00", "0e5")
  message = offers_mistake("A,P,1,2,3,4,{zero}\n", header_with("deductible_cap"))
  expect message.starts_with("line 2: ")
  expect message.ends_with(
    "the deductible_cap '{zero}' would waive the whole deductible. Leave the cell empty for no cap"
  )
}

test "only an offer's lowest layer may have a deductible cap, whatever the order of the rows" {
  capped = each(0..3)
  var rows =
    List.filled_by(3, at => "A,L{at},1,{10 + at},1,,{if at == capped { "5" } else { "" }}\n")
  rows.swap(0, each(0..3))
  rows.swap(1, each(1..3))
  expect offers_mistake("B,Lower,1,1,1,,5\n" + rows.join(""), header_with("deductible_cap"))
    == if capped == 0 {
      "none"
    } else {
      "in the offer 'A', 'L{capped}' has a deductible_cap, which only the lowest layer, 'L0', may have"
    }
}

test "each optional term is read into its own layer, whichever columns there are and wherever" (
  drops_down: Bool,
  deductible_cap: Cap?,
  yearly_deductible: u32,
  places: [u8; 3],
) {
  var cells: List<List<Text>> = [
    ["offer", "layer", "premium", "deductible", "limit", "yearly_cap"],
    ["a", "2", "0", "20", "5", ""],
    ["a", "1", "0", "10", "5", ""],
  ]
  var expected = [layer("1", 10, 5), layer("2", 20, 5)]
  var columns = List<(Text, Text, Text)>()
  if each(false, true) {
    columns.push(("drops_down", if drops_down { "yes" } else { "no" }, ""))
    expected[1].drops_down = drops_down
  }

  if each(false, true) {
    expected[0].deductible_cap = deductible_cap.map(cap => cents(cap))
    columns.push(("deductible_cap", "", cell_of(expected[0].deductible_cap)))
  }

  if each(false, true) {
    expected[1].yearly_deductible = cents(yearly_deductible)
    columns.push(("yearly_deductible", cell_of(expected[1].yearly_deductible), ""))
  }

  for at, (name, upper, lower) in columns {
    place = Int(places[at]) % (cells[0].size + 1)
    for row, cell in [name, upper, lower] { cells[row].insert(place, cell) }
  }

  expect read_offers(table_of(cells, 0))[0].layers == expected
}

test "a column of the years that's named as a layer's term is checked for thousands as one" {
  next = each("050", "+000", "000")
  expect years_mistake("year,loss,{each("premium", "limit")}\n1,12,{next}\n")
    == "line 2: '12,{next}' looks like one amount in two columns. Write amounts without commas"
}

test "a row's mistakes are reported in a fixed order, whatever the order of the columns" (
  turn: u8,
) {
  columns: List<Text> = [
    "offer", "drops_down", "layer", "premium", "deductible", "limit", "yearly_cap",
    "yearly_deductible", "deductible_cap",
  ]
  right: List<Text> = ["A", "no", "P", "5", "5", "5", "5", "5", "5"]
  wrong: List<Text> = ["", "?", "", "?", "?", "?", "?", "?", "?"]
  first = each(0..columns.size)
  message = offers_mistake(table_of([columns, right[..first] + wrong[first..]], turn), header: "")
  expect message.starts_with("line 2: ") and message.contains(" {columns[first]} ")
}
