fn layer(name: Str, deductible: Amount, limit: Amount?, yearly_cap: Amount? = none) -> Layer {
  Layer { name, premium: 0, deductible, limit, yearly_cap }
}

// Covers 10 to 100, and after a gap, 150 to 650.
fn tower() -> Offer {
  Offer.new("Tower", [layer("Excess", 150, 500), layer("Primary", 10, 90, yearly_cap: 200)])
}

test "a loss fills the layers from the bottom" {
  expect tower().split_loss(10, [0, 0]) == Shares { kept: Kept { deductibles: 10 }, paid: [0, 0] }
  expect tower().split_loss(10.01, [0, 0])
    == Shares { kept: Kept { deductibles: 10 }, paid: [0.01, 0] }
  expect tower().split_loss(1000, [0, 0])
    == Shares { kept: Kept { deductibles: 60, uninsured: 350 }, paid: [90, 500] }
}

test "the client keeps what a spent layer would have paid, and the next doesn't drop down" {
  expect tower().split_loss(200, [180, 0])
    == Shares { kept: Kept { deductibles: 60, cap_spent: 70 }, paid: [20, 50] }
  expect tower().split_loss(200, [200, 0])
    == Shares { kept: Kept { deductibles: 60, cap_spent: 90 }, paid: [0, 50] }
}

test "with no layers the client keeps everything" {
  expect Offer.new("None", []).split_loss(7, []) == Shares { kept: Kept { uninsured: 7 }, paid: [] }
}

test "layers may touch, but not overlap" {
  expect Offer.new("A", [layer("Low", 0, 100), layer("High", 100, none)]).layers.size == 2
  expect Offer.new("A", [
    layer("Low", 0, each(100.01, none)),
    layer("High", 100, 5),
  ]) fails Overlap { lower: "Low", upper: "High" }
}
