import /src/cover { Offer }
import /src/samples { cents, header_with, layer, offers_header, year }
import /src/years { Year }
import ./helpers { Name, offers_mistake, table_of, years_mistake }
import ./offer_table { read_offers }
import ./year_table { read_years }

// What an amount may be

test "an amount that can only mean one thing is read" (count: u32) {
  amount = cents(count)
  text = amount.text()
  var forms: List<Text> = [text, text.without_trailing_zeros(), "{text}00"]
  if not (1 <= amount < 1000) { forms.push("{text}0") }
  for form in forms {
    expect read_years("year,loss\n1,{form}\n") == [year("1", [amount])]
    ceiling = Ceiling.of(amount)
    most = if ceiling is none { "" } else { form }
    expect read_offers(offers_header + "A,P,{form},{form},{most},{most}\n")[0].layers
      == [layer("P", amount, ceiling, ceiling, amount)]
  }
}

test "a loss has to be a whole number of cents, and not negative" {
  cell = each("-1", "1.005", "$5", "1 000", "NaN", "1000000000000000.01", "99999999999999999999")
  expect years_mistake("year,loss\n1,5\n2,{cell}\n")
    == "line 3: the loss '{cell}' isn't an amount such as 1250.50, from 0 to 10^15"
}

test "an optional amount is checked as the other terms are" {
  column = each("yearly_deductible", "deductible_cap")
  cell = each("-1", "1.005", "$5", "1000000000000000.01", "12.500")
  expect offers_mistake("A,P,1,2,3,4,{cell}\n", header_with(column))
    .starts_with("line 2: the {column} '{cell}' ")

  // A comma may push an amount's thousands into the column, or out of it.
  group = each("000", "050")
  expect offers_mistake("A,P,1,2,3,4,{group}\n", header_with(column))
    .starts_with("line 2: '4,{group}' looks like one amount")
  expect offers_mistake(
    "4,{group},A,P,2,3,\n",
    "{column},premium,offer,layer,deductible,limit,yearly_cap\n",
  ).starts_with("line 2: '4,{group}' looks like one amount")
}

// Ceilings of zero

test "a limit or a cap of zero is refused, however it's written and wherever it stands" (
  others: [Name],
  place: u8,
  turn: u8,
) {
  zero = each("0", "0.00", "-0", "+0", ".0", "0.", "00", "000", "000.00", "0.000", "0e5", " 0 ")
  (column, terms) = each(
    ("limit", [zero, ""]),
    ("limit", [zero, "500"]),
    ("yearly_cap", ["", zero]),
    ("yearly_cap", ["500", zero]),
  )

  var cells: List<List<Text>> = [["offer", "layer", "premium", "deductible", "limit", "yearly_cap"]]
  for at, offer in others { cells.push([offer.name, "L{at}", "0", "{at}", "1", "0.01"]) }
  row = 1 + Int(place) % cells.size
  cells.insert(row, ["a", "Zero", "10", "900", terms[0], terms[1]])

  message = offers_mistake(table_of(cells, turn), header: "")
  expect message.starts_with("line {row + 1}: ") and message.contains("the {column} '")
  expect message.ends_with("Leave the cell empty for unlimited")
}

test "a deductible cap of zero is refused, however it's written" {
  zero = each("0", "0.00", "-0", "00", "000", "000.00", "0e5")
  message = offers_mistake("A,P,1,2,3,4,{zero}\n", header_with("deductible_cap"))
  expect message.starts_with("line 2: ")
  expect message.ends_with(
    "the deductible_cap '{zero}' would waive the whole deductible. Leave the cell empty for no cap"
  )
}

// Thousands marks

type Thousands = Int where 1 <= it <= 999
type Group = Int where 0 <= it <= 999

test "an amount with a thousands mark is never read as another amount" (
  thousands: Thousands,
  group: Group,
) {
  mark = each(",", ".", " ", "'", "\u{a0}")
  amount = "{thousands}{mark}{group.zero_pad(3)}"
  expect years_mistake("year,loss\n1,{amount}\n").starts_with("line 2: ")

  var terms: List<Text> = ["5", "7", "9"]
  terms[each(0..3)] = amount
  expect offers_mistake("A,P,{terms.join(",")},\n").starts_with("line 2: ")

  // If the empty cap is left off, a comma makes up the cell. 12,500 is then two correct amounts.
  if mark == "," and group >= 100 { return }
  expect offers_mistake("A,P,{terms.join(",")}\n").starts_with("line 2: ")
}

test "thousands after a point aren't taken for cents" {
  expect years_mistake("year,loss\n1,12.500\n")
    == "line 2: the loss '12.500' could mean 12500 or 12.50, so write one of those"
  expect offers_mistake("A,P,10.000,25.000,100.000,\n").starts_with("line 2: the premium '10.000' ")
}

test "a comma in any term of a full row is refused, however many columns have no name" {
  var terms = ["10", "100", "1000", "1500"]
  terms[each(0..4)] = each("1,000", "12,500", "1,250.50", "1,234,567", "10,5")
  header = offers_header.replace("\n", "{",".repeat(each(0..3))}\n")
  expect offers_mistake("A,P,{terms.join(",")}{each("", ",")}\n", header).starts_with("line 2: ")
}

test "thousands that a comma has pushed into a named column are refused" {
  advice = "looks like one amount in two columns. Write amounts without commas"
  expect offers_mistake("A,P,10,000,100,1000\n") == "line 2: '10,000' {advice}"
  expect offers_mistake("A,P,10,000,100,1000,\n", header_with("")) == "line 2: '10,000' {advice}"
  expect years_mistake("year,loss,note\n1,120,000.50\n") == "line 2: '120,000.50' {advice}"
}

test "thousands that a comma has pushed into the next term are refused" {
  expect offers_mistake("A,P,1,050,100,1000\n")
    == "line 2: '1,050' looks like one amount in two columns. Write amounts without commas"
}

test "a column of the years that's named as a layer's term is checked for thousands as one" {
  next = each("050", "+000", "000")
  expect years_mistake("year,loss,{each("premium", "limit")}\n1,12,{next}\n")
    == "line 2: '12,{next}' looks like one amount in two columns. Write amounts without commas"
}

test "a limit of 000 that may be an amount's thousands gets the advice for both" {
  expect offers_mistake("A,P,10,100,000,\n")
    == "line 2: '100,000' looks like one amount in two columns. Write amounts without commas. "
      + "If it's two amounts, the limit '000' would make the layer pay nothing. "
      + "Leave the cell empty for unlimited"
}

test "cells that only stand next to each other aren't taken for one amount" {
  (loss, code) = each(
    ("12.00", "000"),
    ("1200", "000"),
    ("0", "000"),
    ("12", "0"),
    ("12", "0001"),
    ("12", "045"),
  )
  expect years_mistake("year,loss,code\n1,{loss},{code}\n") == "none"
}

// Plus signs

// Amounts that are fine, that are refused, or that are refused only beside certain others.
const tricky_amounts: [Str] = [
  "0", "7", "12", "999", "1000", "012", "000", "050", "000.50", "12.00", "1250.50", "0.500", ".500",
  "12.500", "999.000", "012.500", "1250.500", "1.005", "1e+05", "1000000000000000.01",
]

// What's read from a row of these amounts, or none if it's refused.
fn read_terms(amounts: [Text]) -> List<Offer>? {
  header = "offer,layer,premium,deductible,limit,yearly_cap,yearly_deductible,deductible_cap\n"
  read_offers("{header}A,P,{amounts.join(",")}\n") catch _ { return none }
}

fn read_loss(amount: Str, note: Str) -> List<Year>? {
  read_years("year,loss,note\n1,{amount},{note}\n") catch _ { return none }
}

test "a plus sign changes neither what's read nor what's refused, in either table" {
  (one, next) = (each(tricky_amounts), each(tricky_amounts))
  expect read_loss("+{one}", next) == read_loss(one, next)

  for at in 0..5 {
    var plain: List<Text> = List.filled(6, "5000")
    plain[at] = one
    plain[at + 1] = next
    for (first, last) in [(at, at), (at + 1, at + 1), (at, at + 1)] {
      var signed = copy plain
      for place in first..=last { signed[place] = "+{plain[place]}" }
      expect read_terms(signed) == read_terms(plain)
    }
  }
}

test "a note with a plus sign isn't an amount's thousands" {
  expect read_loss("12", "+000") == [year("1", [12])]
}
