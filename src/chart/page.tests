import /src/cover { Layer, Offer }
import /src/money
import /src/samples { cents, layer, year }

// Reaches from a cent to trillions, while a year's total stays within what can be held.
type Cents = Int where 0 <= it <= 1_000_000_000_000_000
type Positive = Cents where it > 0

data OneLayerOffer { premium: Cents, deductible: Cents, limit: Positive?, cap: Positive? }

fn offer_of(terms: OneLayerOffer) -> Offer {
  limit = terms.limit.map(count => cents(count))
  cap = terms.cap.map(count => cents(count))
  Offer("O", [layer("L", cents(terms.deductible), limit, cap, cents(terms.premium))])
}

test "any years and offers can be drawn" (
  first: Cents,
  more: [[Cents; 2]],
  terms: OneLayerOffer,
  rivals: [OneLayerOffer],
) {
  years =
    [year("Y", [cents(first)])] + more.map(losses => year("Y", losses.map(count => cents(count))))
  offers = [offer_of(terms)] + rivals.first_items(3).map(rival => offer_of(rival))
  chart = svg(Comparison(years, offers), "Title", "$", [])
  expect not chart.contains("NaN")
    and not chart.lower_ascii().contains("inf")
    and not chart.contains(`="-`)
}

test "the largest amounts can be drawn" {
  most: money.Amount = 1_000_000_000_000_000
  offers = [Offer("Dear", [layer("L", most, most, most, most)]), Offer("None", [])]
  chart = svg(
    Comparison([year("a", [0.01]), year("b", [0.02]), year("c", [most])], offers),
    "Title",
    "$",
    [],
  )
  expect chart.contains(">$2,000,000,000,000,000</text>")
}

test "the footnote says that no layer drops down only if none does, in any offer" {
  drops_down = each(false, true)
  layers = [layer("Low", 0, 10, yearly_cap: 10), Layer { ..layer("High", 10, 10), drops_down }]
  note = footnote(Comparison([year("a", [])], [Offer("None", []), Offer("Tower", layers)]))
  expect note.contains("no higher layer drops down") == not drops_down
  expect note.contains("higher layers that drop down take") == drops_down
}
