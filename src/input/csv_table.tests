// What holds for both tables, whatever their columns mean.
import /src/samples { header_with, layer, offers_header, year }
import ./helpers { Spelling, offers_mistake, years_mistake }
import ./offer_table { read_offers }
import ./year_table { read_years }

test "a spreadsheet's export is read" {
  expect read_years("\u{feff}Cause, Loss ,Year\r\n\"fire, small\", 7 , 1\r\n,,\r\n")
    == [year("1", [7])]
}

test "a column with no name and no values is passed over" {
  expect read_years(",year,loss,,\n,1,12, ,\n") == [year("1", [12])]
  expect read_offers(header_with("") + "A,P,1,2,3,4,\n")[0].layers
    == [layer("P", 2, 3, yearly_cap: 4, premium: 1)]
}

test "a value under a column with no name is refused" {
  advice = "which has no name. Write amounts without commas"
  expect offers_mistake("A,P,10,000,100,1000,1500\n", header_with(""))
    == "line 2: '1500' is in column 7, {advice}"
  expect years_mistake("year,loss,{each("", " ", "\"\"")}\n1,12,000\n")
    == "line 2: '000' is in column 3, {advice}"
  expect years_mistake("year,,loss,\n1,,5,\n2,12,500,\n") == "line 3: '12' is in column 2, {advice}"
  expect years_mistake("year,loss,,\n1,5,,\n,,,7\n") == "line 3: '7' is in column 4, {advice}"
}

test "a name that can't be seen is no name" (spelling: Spelling) {
  expect years_mistake("year,loss\n{spelling.of("")},5\n") == "line 2: the year has no name"
}

test "the names of offers, layers and columns are compared as a reader would" (
  one: Spelling,
  other: Spelling,
) {
  header = "offer,layer,premium,deductible,limit,{one.of("yearly cap")}\n"
  rows = "{one.of("big co")},a,1,0,5,\nbigco,a,2,0,5,\n{other.of("big co")},b,4,5,5,\n"
  expect read_offers(header + rows).map(offer => offer.premium) == [5, 2]
  expect offers_mistake("A,{one.of("top up")},1,0,5,\nA,{other.of("top up")},1,5,5,\n")
    .starts_with("line 3: 'A' already has a layer")
  expect years_mistake("year,{one.of("loss")},{other.of("loss")}\n1,2,3\n").starts_with("line 1: ")
}

test "a damaged table is read or refused, without a panic" (position: u16, new_byte: u8?) {
  var damaged = concat([offers_header, "\"A, Ltd\",Base,5.25,10,90,180\nB,,,,,\n"])
  at = Int(position) % damaged.size
  if new_byte is some(byte) { damaged[at] = byte } else { damaged.truncate(at) }
  _ = offers_mistake(damaged.utf8_lossy(), header: "")
}
