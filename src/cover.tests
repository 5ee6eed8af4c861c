import ./samples { cents, layer, year }

// Covers 10 to 100, and after a gap, 150 to 650.
fn tower() -> Offer {
  Offer.new("Tower", [layer("Excess", 150, 500), layer("Primary", 10, 90, yearly_cap: 200)])
}

// Divides a loss when the layers have paid this much, and the client nothing.
fn Offer.split_after(self, loss: Amount, paid_earlier: [Money]) -> Shares {
  var shares = Shares { kept: Kept {}, paid: paid_earlier }
  var borne = List.filled(@layers.size, Borne {})
  @split_loss(loss, edit shares, edit borne)
  for at, earlier in paid_earlier { shares.paid[at] -= earlier }
  shares
}

test "a loss fills the layers from the bottom" {
  expect tower().split_after(10, [0, 0]) == Shares { kept: Kept { deductibles: 10 }, paid: [0, 0] }
  expect tower().split_after(10.01, [0, 0])
    == Shares { kept: Kept { deductibles: 10 }, paid: [0.01, 0] }
  expect tower().split_after(1000, [0, 0])
    == Shares { kept: Kept { deductibles: 60, uninsured: 350 }, paid: [90, 500] }
}

test "the client keeps what a spent layer would have paid, and the next doesn't drop down" {
  expect tower().split_after(200, [180, 0])
    == Shares { kept: Kept { deductibles: 60, cap_spent: 70 }, paid: [20, 50] }
  expect tower().split_after(200, [200, 0])
    == Shares { kept: Kept { deductibles: 60, cap_spent: 90 }, paid: [0, 50] }
}

test "with no layers the client keeps everything" {
  expect Offer.new("None", []).split_after(7, [])
    == Shares { kept: Kept { uninsured: 7 }, paid: [] }
}

test "layers may touch, but not overlap" {
  expect Offer.new("A", [layer("Low", 0, 100), layer("High", 100, none)]).layers.size == 2
  expect Offer.new("A", [
    layer("Low", 0, each(100.01, none)),
    layer("High", 100, 5),
  ]) fails Overlap { lower: "Low", upper: "High" }
}

test "the thinnest layer may stand at either end of another, but not inside it" {
  other = layer("Other", 10, 90)
  expect Offer.new("A", [other, layer("Thin", each(9.99, 100), 0.01)]) succeeds
  expect Offer.new("A", [other, layer("Thin", each(10, 50), 0.01)]) fails Overlap { .. }
}

test "a cap runs out partway through a year, and is whole again the next" {
  offer = tower()
  expect offer.split_year(year("bad", [100, 100, 100, 100]))
    == Shares { kept: Kept { deductibles: 40, cap_spent: 160 }, paid: [200, 0] }
  expect offer.split_year(year("next", [100])).paid == [90, 0]
  expect offer.split_year(year("quiet", [])) == Shares { kept: Kept {}, paid: [0, 0] }
}

test "a layer drops down as far as its limit and its cap have room, but never into a gap" {
  excess = Layer { ..layer("Excess", 150, 120, yearly_cap: 300), drops_down: true }
  offer = Offer.new("Drops", [layer("Primary", 10, 90, yearly_cap: 90), excess])

  // The second loss doesn't reach the excess layer, and the third leaves it room for 70.
  expect offer.split_year(year("", [100, 60]))
    == Shares { kept: Kept { deductibles: 20 }, paid: [90, 50] }
  expect offer.split_year(year("", [100, 60, 200]))
    == Shares { kept: Kept { deductibles: 80, cap_spent: 20 }, paid: [90, 170] }
  expect offer.split_year(year("", [100, 60, 200, 100, 100]))
    == Shares { kept: Kept { deductibles: 100, cap_spent: 70 }, paid: [90, 300] }
}

test "a yearly deductible counts toward no cap, and no layer drops down to it" {
  offer = Offer.new("A", [
    Layer { ..layer("Primary", 0, 100, yearly_cap: 100), yearly_deductible: 150 },
    Layer { ..layer("Excess", 100, none), drops_down: true },
  ])
  expect offer.split_year(year("", [100, 100, 100]))
    == Shares { kept: Kept { deductibles: 150 }, paid: [100, 50] }
  expect offer.split_year(year("next", [100]))
    == Shares { kept: Kept { deductibles: 100 }, paid: [0, 0] }
}

test "a yearly deductible is paid of what drops down too, and takes up room in the limit" {
  offer = Offer.new("A", [
    layer("Primary", 0, 100, yearly_cap: 100),
    Layer { ..layer("Excess", 100, 60), drops_down: true, yearly_deductible: 25 },
  ])
  expect offer.split_year(year("", [100, 100]))
    == Shares { kept: Kept { deductibles: 25, cap_spent: 40 }, paid: [100, 35] }
}

test "past its cap, the deductible comes to the layer on top of its limit, and may fall short" {
  offer = Offer.new("A", [
    Layer { ..layer("Primary", 100, 50, yearly_cap: 200), deductible_cap: 120 },
    Layer { ..layer("Excess", 160, none), drops_down: true },
  ])
  expect offer.split_year(year("", [150, 150]))
    == Shares { kept: Kept { deductibles: 120 }, paid: [180, 0] }

  // The gap above the layer stays the client's.
  expect offer.split_year(year("", [150, 150, 160]))
    == Shares { kept: Kept { deductibles: 130 }, paid: [200, 130] }
}

test "a yearly deductible doesn't count toward the deductible cap" {
  only = Layer { ..layer("", 10, none), deductible_cap: 15, yearly_deductible: 30 }
  expect Offer.new("A", [only]).split_year(year("", [35, 10, 10]))
    == Shares { kept: Kept { deductibles: 45 }, paid: [10] }
}

type Small = Int where 0 <= it <= 30
type Positive = Small where it > 0

// A layer for the model below. It starts `gap` cents above the end of the one before.
data LayerInCents {
  gap: Small,
  limit: Positive,
  cap: Positive?,
  drops_down: Bool,
  yearly_deductible: Small,
}

// Hands out each loss one cent at a time, to the layer that covers that cent. If that layer has no
// cap left, the cent goes on up to those that drop down.
test "a year matches a model that goes cent by cent" (
  stack: [LayerInCents],
  deductible_cap: Positive?,
  losses: [u8],
) {
  var layers = List<Layer>(), owners = List<Int?>()
  for at, terms in stack {
    owners.grow_by(terms.gap, none)
    plain = layer("", cents(owners.size), cents(terms.limit), terms.cap.map(cap => cents(cap)))
    layers.push(Layer {
      ..plain,
      drops_down: terms.drops_down,
      yearly_deductible: cents(terms.yearly_deductible),
    })

    owners.grow_by(terms.limit, at)
  }

  if not layers.is_empty() {
    layers[0].deductible_cap = deductible_cap.map(cap => cents(cap))
  }

  var expected = Shares { kept: Kept {}, paid: List.filled(stack.size, Money.units(0)) }
  var owed = stack.map(terms => Int(terms.yearly_deductible)), deductible_paid = 0
  for loss in losses {
    // What each layer's own slice leaves of its limit.
    var room = List.filled_by(stack.size, at => {
      stack[at].limit - owners.first_items(loss).count(owner => owner == at)
    })

    for cent in 0..Int(loss) {
      if cent >= owners.size {
        expected.kept.uninsured += 0.01
      } else if owners[cent] is some(owner) {
        hand_up(stack, owner, edit room, edit owed, edit expected)
      } else if cent < stack[0].gap and deductible_cap == deductible_paid {
        hand_up(stack, 0, edit room, edit owed, edit expected)
      } else {
        if cent < stack[0].gap { deductible_paid += 1 }
        expected.kept.deductibles += 0.01
      }
    }
  }

  expect Offer.new("", layers).split_year(year("", losses.map(loss => cents(loss)))) == expected
}

// Finds who pays a cent that has come to the layer at `owner`. `owed` is what remains of each
// yearly deductible.
fn hand_up(
  stack: [LayerInCents],
  owner: Int,
  edit room: [Int],
  edit owed: [Int],
  edit shares: Shares,
) {
  for at in owner..stack.size {
    if at > owner {
      if not stack[at].drops_down or room[at] == 0 { continue }
      room[at] -= 1
    }

    if owed[at] > 0 {
      owed[at] -= 1
      shares.kept.deductibles += 0.01
      return
    }

    if stack[at].cap != shares.paid[at].units {
      shares.paid[at] += 0.01
      return
    }
  }

  shares.kept.cap_spent += 0.01
}
