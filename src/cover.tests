import ./samples { layer, year }

// Covers 10 to 100, and after a gap, 150 to 650.
fn tower() -> Offer {
  Offer.new("Tower", [layer("Excess", 150, 500), layer("Primary", 10, 90, yearly_cap: 200)])
}

test "a loss fills the layers from the bottom" {
  expect tower().split_loss(10, [0, 0]) == Shares { kept: Kept { deductibles: 10 }, paid: [0, 0] }
  expect tower().split_loss(10.01, [0, 0])
    == Shares { kept: Kept { deductibles: 10 }, paid: [0.01, 0] }
  expect tower().split_loss(1000, [0, 0])
    == Shares { kept: Kept { deductibles: 60, uninsured: 350 }, paid: [90, 500] }
}

test "the client keeps what a spent layer would have paid, and the next doesn't drop down" {
  expect tower().split_loss(200, [180, 0])
    == Shares { kept: Kept { deductibles: 60, cap_spent: 70 }, paid: [20, 50] }
  expect tower().split_loss(200, [200, 0])
    == Shares { kept: Kept { deductibles: 60, cap_spent: 90 }, paid: [0, 50] }
}

test "with no layers the client keeps everything" {
  expect Offer.new("None", []).split_loss(7, []) == Shares { kept: Kept { uninsured: 7 }, paid: [] }
}

test "layers may touch, but not overlap" {
  expect Offer.new("A", [layer("Low", 0, 100), layer("High", 100, none)]).layers.size == 2
  expect Offer.new("A", [
    layer("Low", 0, each(100.01, none)),
    layer("High", 100, 5),
  ]) fails Overlap { lower: "Low", upper: "High" }
}

test "the thinnest layer may stand at either end of another, but not inside it" {
  other = layer("Other", 10, 90)
  expect Offer.new("A", [other, layer("Thin", each(9.99, 100), 0.01)]) succeeds
  expect Offer.new("A", [other, layer("Thin", each(10, 50), 0.01)]) fails Overlap { .. }
}

test "a cap runs out partway through a year, and is whole again the next" {
  offer = tower()
  expect offer.split_year(year("bad", [100, 100, 100, 100]))
    == Shares { kept: Kept { deductibles: 40, cap_spent: 160 }, paid: [200, 0] }
  expect offer.split_year(year("next", [100])).paid == [90, 0]
  expect offer.split_year(year("quiet", [])) == Shares { kept: Kept {}, paid: [0, 0] }
}

type Small = Int where 0 <= it <= 30
type Positive = Small where it > 0
data Terms { gap: Small, limit: Positive, cap: Positive? }

fn cents(count: Int) -> Amount { Money.units(count) }

// Hands out each loss one cent at a time, to the layer that covers that cent if it has any cap
// left.
test "a year matches a model that goes cent by cent" (stack: [Terms], losses: [u8]) {
  var layers = List<Layer>(), owners = List<Int?>()
  for at, terms in stack {
    owners.grow_by(terms.gap, none)
    layers.push(layer("", cents(owners.size), cents(terms.limit), terms.cap.map(cap => cents(cap))))
    owners.grow_by(terms.limit, at)
  }

  var expected = Shares { kept: Kept {}, paid: List.filled(stack.size, Money.units(0)) }
  for loss in losses {
    for cent in 0..Int(loss) {
      if cent >= owners.size {
        expected.kept.uninsured += 0.01
      } else if owners[cent] is some(at) {
        if stack[at].cap == expected.paid[at].units {
          expected.kept.cap_spent += 0.01
        } else {
          expected.paid[at] += 0.01
        }
      } else {
        expected.kept.deductibles += 0.01
      }
    }
  }

  expect Offer.new("", layers).split_year(year("", losses.map(loss => cents(loss)))) == expected
}
