// The rules of the table of offers.
import /src/cover { Layer, Offer }
import /src/names
import ./amounts
import ./csv_table { Mistake, Table }
import ./offer_columns { Column }

// An offer whose rows are still being read.
data Draft { name: Text, layers: List<Layer> = [] }

// Reads a row for each layer. A row with only a name says that its offer exists, which is how to
// compare with having no insurance.
pub fn read_offers(text: Str) -> List<Offer> {
  var table = Table(text, offer_columns.required(), offer_columns.optional())
  var drafts = Map<Text, Draft>()

  // A column of its own could be a term of the offer, and ignoring that would give a wrong chart.
  for column in table.columns() {
    if column != "" and Column.from_name(column) is none {
      fail Mistake { message: "the column '{column}' isn't a term that can be applied" }
    }
  }

  while table.next() {
    name = table.name("offer")
    edit draft = drafts.get_or_insert_by(names.key(name), () => Draft { name })
    if Column.all.all(column => column == :offer or table.cell(column.name).is_empty()) { continue }

    layer = read_layer(table)
    if draft.layers.any(other => names.key(other.name) == names.key(layer.name)) {
      fail table.mistake("'{name}' already has a layer called '{layer.name}'")
    }

    draft.layers.push(layer)
  }

  if drafts.is_empty() { fail Mistake { message: "there are no offers" } }
  drafts.values().map(draft => draft.finish())
}

fn read_layer(table: Table) -> Layer {
  // This comes first, so that a 000 here is refused under this column's name.
  drops_down = is_yes(table, "drops_down")
  Layer {
    name: table.name("layer"),
    premium: amounts.read(table, "premium"),
    deductible: amounts.read(table, "deductible"),
    limit: amounts.read_ceiling(table, "limit"),
    yearly_cap: amounts.read_ceiling(table, "yearly_cap"),
    drops_down,
    yearly_deductible: amounts.read_optional(table, "yearly_deductible") else 0,
    deductible_cap: amounts.read_ceiling(table, "deductible_cap"),
  }
}

fn is_yes(table: Table, column: Str) -> Bool {
  cell = table.cell(column)
  match cell.lower_ascii() {
    "yes" => true
    "no" | "" => false
    else => fail table.mistake("'{cell}' under {column} has to be yes or no")
  }
}

fn Draft.finish(self) -> Offer {
  Offer.new(@name, @layers) catch e {
    problem = match e {
      cover.Overlap(overlap) => "'{overlap.upper}' overlaps '{overlap.lower}'. A layer's deductible has to be at least the deductible plus the limit of the one below"
      cover.MisplacedDeductibleCap(cap) =>
        "'{cap.layer}' has a deductible_cap, which only the lowest layer, '{cap.lowest}', may have"
      cover.PremiumsTooLarge(_) => "the premiums come to more than 10^15"
    }

    fail Mistake { message: "in the offer '{@name}', {problem}" }
  }
}
