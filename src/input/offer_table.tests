import /src/money { Amount }
import /src/samples { cents, header_with, layer, offers_header }
import ./helpers { Name, cell_of, offers_mistake, table_of }

// Which layers make up each offer

test "an offer's layers are stacked, and empty terms are unlimited" {
  offers = read_offers(offers_header + "A,Top,2,100,,\nNone,,,,,\na,Base,5.25,10,90,180\n")
  expect offers.map(offer => (offer.name, offer.premium)) == [("A", 7.25), ("None", 0)]
  expect offers[0].layers
    == [layer("Base", 10, 90, yearly_cap: 180, premium: 5.25), layer("Top", 100, none, premium: 2)]
  expect offers[1].layers.is_empty()
}

test "an offer isn't split by a difference in its name that can't be seen" {
  again = each("Big  Co", "Big\u{a0}Co", "\u{feff}Big Co")
  offers = read_offers(offers_header + "Big Co,Base,5,0,10,\n{again},Top,2,10,,\n")
  expect offers.map(offer => (offer.name, offer.premium)) == [("Big Co", 7)]
}

test "the order of an offer's rows doesn't decide whether it's refused" {
  thin = "A,P,10,99.99,0.01,\n"
  other = "A,X,10,100,{each("1000", "")},\n"
  offers = read_offers(offers_header + each(thin + other, other + thin))
  expect offers[0].layers.map(layer => layer.name) == ["P", "X"]
}

type Limit = u8 where it > 0
type Cap = u32 where it > 0
data Row { offer: Name, premium: u32, gap: u8, limit: Limit, cap: Cap?, place: u8 }

test "each term is read into its own layer, whatever the order of rows and columns" (
  rows: [Row],
  turn: u8,
) {
  var placed = List<(u8, List<Text>)>(), expected = Map<Text, List<Layer>>(), reach = 0
  for at, row in rows {
    cap = row.cap.map(cap => cents(cap))
    made = layer("{at}", cents(reach + row.gap), cents(row.limit), cap, cents(row.premium))
    reach += Int(row.gap) + row.limit
    expected.get_or_insert(row.offer.name, []).push(made)

    terms: List<Amount?> = [made.premium, made.deductible, made.limit, made.yearly_cap]
    placed.push((row.place, [row.offer.name, made.name] + terms.map(term => cell_of(term))))
  }

  if rows.is_empty() { return }
  header: List<Text> = ["offer", "layer", "premium", "deductible", "limit", "yearly_cap"]
  cells = [header] + placed.sorted().map(((_, row)) => row)
  offers = read_offers(table_of(cells, turn))
  expect offers.size == expected.size
  for offer in offers {
    expect offer.layers.sorted_by(layer => layer.name.to_int() else panic("layers are numbered"))
      == expected.get(offer.name.lower_ascii())
  }
}

// The optional terms

test "each optional term is read into its own layer, whichever columns there are and wherever" (
  drops_down: Bool,
  deductible_cap: Cap?,
  yearly_deductible: u32,
  places: [u8; 3],
) {
  var cells: List<List<Text>> = [
    ["offer", "layer", "premium", "deductible", "limit", "yearly_cap"],
    ["a", "2", "0", "20", "5", ""],
    ["a", "1", "0", "10", "5", ""],
  ]
  var expected = [layer("1", 10, 5), layer("2", 20, 5)]
  var columns = List<(Text, Text, Text)>()
  if each(false, true) {
    columns.push(("drops_down", if drops_down { "yes" } else { "no" }, ""))
    expected[1].drops_down = drops_down
  }

  if each(false, true) {
    expected[0].deductible_cap = deductible_cap.map(cap => cents(cap))
    columns.push(("deductible_cap", "", cell_of(expected[0].deductible_cap)))
  }

  if each(false, true) {
    expected[1].yearly_deductible = cents(yearly_deductible)
    columns.push(("yearly_deductible", cell_of(expected[1].yearly_deductible), ""))
  }

  for at, (name, upper, lower) in columns {
    place = Int(places[at]) % (cells[0].size + 1)
    for row, cell in [name, upper, lower] { cells[row].insert(place, cell) }
  }

  expect read_offers(table_of(cells, 0))[0].layers == expected
}

test "a layer drops down just when it says yes, in capitals or not" {
  (cell, drops_down) =
    each(("yes", true), ("YES", true), (" Yes ", true), ("no", false), ("No", false), ("", false))
  expect read_offers(header_with("Drops Down") + "A,P,0,2,3,4,{cell}\n")[0].layers
    == [Layer { ..layer("P", 2, 3, yearly_cap: 4), drops_down }]
}

test "anything else under drops_down is refused" {
  cell = each("maybe", "y", "true", "1", "0", "000", "yes no")
  expect offers_mistake("A,P,1,2,3,4,{cell}\n", header_with("drops_down"))
    == "line 2: '{cell}' under drops_down has to be yes or no"
}

test "a yearly deductible that's empty or 0 is the same as none" {
  expect read_offers(header_with("yearly_deductible") + "A,P,0,2,3,4,{each("", "0", "0.00")}\n")
    == read_offers(offers_header + "A,P,0,2,3,4\n")
}

test "only an offer's lowest layer may have a deductible cap, whatever the order of the rows" {
  capped = each(0..3)
  var rows =
    List.filled_by(3, at => "A,L{at},1,{10 + at},1,,{if at == capped { "5" } else { "" }}\n")
  rows.swap(0, each(0..3))
  rows.swap(1, each(1..3))
  expect offers_mistake("B,Lower,1,1,1,,5\n" + rows.join(""), header_with("deductible_cap"))
    == if capped == 0 {
      "none"
    } else {
      "in the offer 'A', 'L{capped}' has a deductible_cap, which only the lowest layer, 'L0', may have"
    }
}

test "a row with an optional term but no layer is refused" {
  (column, cell) = each(
    ("drops_down", "yes"),
    ("drops_down", "no"),
    ("yearly_deductible", "0"),
    ("deductible_cap", "5"),
  )
  expect offers_mistake("A,,,,,,\n", header_with(column)) == "none"
  expect offers_mistake("A,,,,,,{cell}\n", header_with(column)) == "line 2: the layer has no name"
}

// Other mistakes

test "mistakes in the offers" {
  expect offers_mistake("") == "there are no offers"
  expect offers_mistake(",L,1,0,,\n") == "line 2: the offer has no name"
  expect offers_mistake("A,,1,0,,\n") == "line 2: the layer has no name"
  expect offers_mistake("A,L,,0,,\n") == "line 2: the premium is empty, so write 0 if there's none"
  expect offers_mistake("A,L,1,0,5,\nA,l,1,5,5,\n") == "line 3: 'A' already has a layer called 'l'"
  expect offers_mistake("A,L,1,0,5,\nA,M,1,4,5,\n")
    .starts_with("in the offer 'A', 'M' overlaps 'L'.")
  expect offers_mistake("A,L,1000000000000000,0,5,\nA,M,1,5,5,\n")
    == "in the offer 'A', the premiums come to more than 10^15"
}

test "a misspelled or unknown term isn't ignored" {
  expect offers_mistake("A,L,1,0,5,9\n", "offer,layer,premium,deductible,limit,yearly_cp\n")
    == "the first line has to name the column 'yearly_cap'"
  expect offers_mistake(
    "A,L,1,0,5,9,50\n",
    "offer,layer,premium,deductible,limit,Yearly cap,share\n",
  ) == "the column 'share' isn't a term that can be applied"
}

test "a row's mistakes are reported in a fixed order, whatever the order of the columns" (
  turn: u8,
) {
  columns: List<Text> = [
    "offer", "drops_down", "layer", "premium", "deductible", "limit", "yearly_cap",
    "yearly_deductible", "deductible_cap",
  ]
  right: List<Text> = ["A", "no", "P", "5", "5", "5", "5", "5", "5"]
  wrong: List<Text> = ["", "?", "", "?", "?", "?", "?", "?", "?"]
  first = each(0..columns.size)
  message = offers_mistake(table_of([columns, right[..first] + wrong[first..]], turn), header: "")
  expect message.starts_with("line 2: ") and message.contains(" {columns[first]} ")
}
