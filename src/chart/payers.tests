import /src/cover { Ceiling, Kept }
import /src/samples { layer }

test "a bar of several years shows their average" {
  years = [
    Shares { kept: Kept { deductibles: 1, uninsured: 4 }, paid: [10] },
    Shares { kept: Kept { deductibles: 2, cap_spent: 0.01 }, paid: [0] },
  ]
  expect mean_amounts(years) == [150.0, 0.5, 200.0, 500.0]
}

test "the legend gives each layer's terms" {
  expect terms(layer("", 10, 90, yearly_cap: 1_000), "$")
    == "Up to $90 of each loss above $10, at most $1,000 a year"
  expect terms(layer("", 10, none), "£") == "All of each loss above £10, with no yearly cap"
}

test "the legend says that a layer drops down only if one below it can be spent" {
  (cap, drops_down) = (each(none, some(Ceiling(50))), each(false, true))
  offer = Offer("", [
    Layer { ..layer("Low", 0, 10, cap), drops_down: true },
    layer("Middle", 10, 10),
    Layer { ..layer("High", 20, 10, yearly_cap: 5), drops_down },
  ])
  expect changing_terms(offer, each(0, 1), "$").is_empty()
  expect changing_terms(offer, 2, "$").any(sentence => sentence.starts_with("Drops down"))
    == (drops_down and cap is not none)
}

test "the legend gives a yearly deductible" {
  offer = Offer("", [Layer { ..layer("", 10, 90), yearly_deductible: 1_000.50 }])
  expect changing_terms(offer, 0, "£") == [
    "Yearly deductible of £1,000.50: the client pays that much of what comes to this layer each year, before the layer pays anything",
  ]
}

test "the legend gives a deductible cap, unless there's no deductible" {
  capped = Layer { ..layer("", 10, 90), deductible_cap: 25 }
  expect changing_terms(Offer("", [capped]), 0, "£") == [
    "Deductible cap of £25: once the client has paid that much in a year of the first £10 of each loss, that part comes to this layer too, on top of any limit",
  ]
  expect changing_terms(Offer("", [Layer { ..capped, deductible: 0 }]), 0, "£").is_empty()
}
