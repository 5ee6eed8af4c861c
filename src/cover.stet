// Offers of insurance, and how they divide a loss between the client and the insurers.
import ./money { Amount, Money }
import ./years { Year }

// The most that a layer or the client pays, of one loss or in one year.
pub type Ceiling = Amount where it > 0

// A layer covers the slice of each loss that starts at its deductible and is as thick as its limit.
// A limit or a cap of none is unlimited.
pub data Layer {
  name: Text,
  premium: Amount,
  deductible: Amount,
  limit: Ceiling?,
  yearly_cap: Ceiling?,
  drops_down: Bool = false,         // whether it also takes what spent layers below it can't pay
  yearly_deductible: Amount = 0,    // what the client pays each year of what comes to the layer
  deductible_cap: Ceiling? = none,  // the most that the client pays of the deductible in a year
}

// Whether the layer has none of the terms that change what comes to it as the year goes on.
spec fn is_plain(layer: Layer) -> Bool {
  not layer.drops_down and layer.yearly_deductible == 0 and layer.deductible_cap is none
}

// What a layer would pay of a loss if it had no yearly cap, in cents.
spec fn slice_of(layer: Layer, loss: Money) -> Int {
  excess = max(loss.units - layer.deductible.units, 0)
  if layer.limit is some(limit) { min(excess, limit.units) } else { excess }
}

// Whether this layer's slice ends at or before the start of the other's.
pub fn Layer.is_below(self, other: Layer) -> Bool {
  @limit is some(limit) and @deductible + limit <= other.deductible
}

// Whether each of the two layers starts before the other ends.
spec fn overlap(one: Layer, other: Layer) -> Bool {
  starts_before_end(one, other) and starts_before_end(other, one)
}

spec fn starts_before_end(one: Layer, other: Layer) -> Bool {
  if other.limit is some(limit) {
    one.deductible.units < other.deductible.units + limit.units
  } else {
    true
  }
}

spec fn are_apart(layers: [Layer]) -> Bool {
  every later in 0..layers.size {
    every earlier in 0..later { not overlap(layers[earlier], layers[later]) }
  }
}

// Whether no layer that has a deductible cap has another below it.
spec fn only_lowest_caps_deductible(layers: [Layer]) -> Bool {
  every layer in layers {
    layer.deductible_cap is none or every other in layers { layer.deductible <= other.deductible }
  }
}

// The layers run from the lowest up, and no two cover the same part of a loss.
pub type Offer {
  pub readonly name: Text,
  pub readonly layers: List<Layer>,
  pub readonly premium: Amount,
}
  claim @premium.units == @layers.sum(layer => layer.premium.units)
  claim every at in 1..@layers.size { @layers[at - 1].is_below(@layers[at]) }
  claim every at in 1..@layers.size { @layers[at].deductible_cap is none }

pub data Overlap { lower: Text, upper: Text }
pub data MisplacedDeductibleCap { layer: Text, lowest: Text }
pub data PremiumsTooLarge {}

pub fn Offer.new(name: Str, layers: [Layer]) -> Offer {
  claim if succeeds {
    is_permutation(result.layers, layers) and result.name == name
  }

  // An offer is only refused for one of these three reasons.
  claim succeeds
    == (are_apart(layers)
      and only_lowest_caps_deductible(layers)
      and layers.sum(layer => layer.premium.units) <= 100_000_000_000_000_000)

  stacked = layers.sorted_by(layer => layer.deductible)
  for at in 1..stacked.size {
    if not stacked[at - 1].is_below(stacked[at]) {
      fail Overlap { lower: stacked[at - 1].name, upper: stacked[at].name }
    }

    if stacked[at].deductible_cap is not none {
      fail MisplacedDeductibleCap { layer: stacked[at].name, lowest: stacked[0].name }
    }
  }

  var premium: Amount = 0
  for layer in stacked {
    premium = Amount.of(premium + layer.premium) else fail PremiumsTooLarge {}
  }

  Offer { name, layers: stacked, premium }
}

pub proof fn order_never_decides_refusal(name: Str, layers: [Layer], reordered: [Layer]) {
  require is_permutation(layers, reordered)
  claim is_accepted(name, layers) == is_accepted(name, reordered)
}

// This is only for the claim above, which needs a failure as a value.
fn is_accepted(name: Str, layers: [Layer]) -> Bool {
  _ = Offer.new(name, layers) catch _ { return false }
  true
}

// Whether the layer drops down, and has a layer below it that can be spent.
pub fn Offer.can_drop_down(self, at: Int) -> Bool {
  @layers[at].drops_down and @layers[..at].any(lower => lower.yearly_cap is not none)
}

pub fn Offer.has_drop_down(self) -> Bool {
  for at in 0..@layers.size {
    if @can_drop_down(at) { return true }
  }

  false
}

// What the client keeps, by the reason that no layer pays it.
pub data Kept {
  deductibles: Money = 0,  // below the lowest layer, in a gap between two, or a yearly deductible
  cap_spent: Money = 0,    // in a layer whose yearly cap had run out, if none dropped down to it
  uninsured: Money = 0,    // above the highest layer
}

pub fn Kept.total(self) -> Money { @deductibles + @cap_spent + @uninsured }

// Who pays what. `paid` has an amount for each of an offer's layers.
pub data Shares { kept: Kept, paid: List<Money> }

// Whether the shares come to exactly this many cents, with none of them negative.
pub spec fn adds_up(shares: Shares, cents: Int) -> Bool {
  kept = shares.kept
  kept.deductibles >= 0
    and kept.cap_spent >= 0
    and kept.uninsured >= 0
    and (every paid in shares.paid { paid >= 0 })
    and kept.deductibles.units
        + kept.cap_spent.units
        + kept.uninsured.units
        + shares.paid.sum(paid => paid.units)
      == cents
}

// What a layer pays of a loss when it has already paid `earlier` this year, in cents.
spec fn payment_due(layer: Layer, loss: Money, earlier: Money) -> Int {
  slice = slice_of(layer, loss)
  if layer.yearly_cap is some(cap) { min(slice, max(cap.units - earlier.units, 0)) } else { slice }
}

// The part of a loss that's beyond the reach of the layers, in cents.
spec fn above_layers(layers: [Layer], loss: Money) -> Int {
  highest = layers.last() else return loss.units
  limit = highest.limit else return 0
  max(loss.units - highest.deductible.units - limit.units, 0)
}

// The part of a loss that's below one of the layers but in none of them, in cents.
spec fn in_gaps(layers: [Layer], loss: Money) -> Int {
  loss.units - above_layers(layers, loss) - layers.sum(layer => slice_of(layer, loss))
}

// What the client has paid so far this year of one layer's deductibles.
data Borne { deductible: Money = 0, yearly_deductible: Money = 0 }

// Divides one loss, and adds it to the year's shares so far and to what the client has borne at
// each layer.
fn Offer.add_loss(self, loss: Amount, edit shares: Shares, edit borne: [Borne]) {
  require shares.paid.size == @layers.size and borne.size == @layers.size
  claim every cents: Int {
    if adds_up(old shares, cents) { adds_up(shares, cents + loss.units) }
  }

  claim shares.paid.size == @layers.size
  claim every at, layer in @layers {
    if is_plain(layer) {
      shares.paid[at].units
        == old shares.paid[at].units + payment_due(layer, loss, old shares.paid[at])
    }
  }

  claim shares.kept.uninsured.units == old shares.kept.uninsured.units + above_layers(@layers, loss)
  claim if @layers.all(layer => is_plain(layer)) {
    shares.kept.deductibles.units == old shares.kept.deductibles.units + in_gaps(@layers, loss)
  }

  var divided: Money = 0    // The loss is divided from the bottom up, and this is how far.
  var shortfall: Money = 0  // what the layers so far couldn't pay
  for at, layer in @layers {
    bottom = min(loss, layer.deductible)
    top = if layer.limit is some(limit) { min(loss, layer.deductible + limit) } else { loss }
    var due = top - bottom              // what has come to the layer
    var deductibles = bottom - divided  // what the client pays here

    if layer.drops_down {
      taken_over = within(layer.limit, due, shortfall)
      shortfall -= taken_over
      due += taken_over
    }

    if layer.deductible_cap is some(cap) {
      deductibles = within(cap, borne[at].deductible, bottom)
      borne[at].deductible += deductibles
      due += bottom - deductibles
    }

    if layer.yearly_deductible > 0 {
      yearly = within(layer.yearly_deductible, borne[at].yearly_deductible, due)
      borne[at].yearly_deductible += yearly
      deductibles += yearly
      due -= yearly
    }

    payment = within(layer.yearly_cap, shares.paid[at], due)
    shares.kept.deductibles += deductibles
    shortfall += due - payment
    shares.paid[at] += payment
    divided = top
  }

  shares.kept.cap_spent += shortfall
  shares.kept.uninsured += loss - divided
}

// As much of an amount as fits under a ceiling, some of which has been used. None is unlimited.
fn within(ceiling: Amount?, used: Money, amount: Money) -> Money {
  most = ceiling else return amount
  if used >= most { 0 } else { min(amount, most - used) }
}

// Passes a year's losses through the layers in order. Every term starts the year whole.
pub fn Offer.split_year(self, year: Year) -> Shares {
  claim adds_up(result, year.total.units)
  claim result.paid.size == @layers.size
  claim every at, layer in @layers {
    if is_plain(layer) { result.paid[at].units == yearly_due(layer, year.losses) }
  }

  claim result.kept.uninsured.units == year.losses.sum(loss => above_layers(@layers, loss))
  claim if @layers.all(layer => is_plain(layer)) {
    result.kept.deductibles.units == year.losses.sum(loss => in_gaps(@layers, loss))
      and result.kept.cap_spent.units == @layers.sum(layer => over_cap(layer, year.losses))
  }

  // No insurer is shown paying more than it has agreed to.
  claim every at, layer in @layers {
    if layer.yearly_cap is some(cap) { result.paid[at] <= cap }
  }

  // Nor is one shown paying nothing in a year with a loss that reaches its layer, unless that
  // layer has a yearly deductible.
  claim every at, layer in @layers {
    if layer.yearly_deductible == 0 and year.losses.any(loss => loss > layer.deductible) {
      result.paid[at] > 0
    }
  }

  // The client is never told that a cap ran out when none did.
  claim if result.kept.cap_spent > 0 {
    any at, layer in @layers { layer.yearly_cap == result.paid[at] }
  }

  // Nor is it shown as uninsured if a layer has no limit.
  claim if @layers.any(layer => layer.limit is none) { result.kept.uninsured == 0 }

  var shares = Shares { kept: Kept {}, paid: List.filled(@layers.size, Money.units(0)) }
  var borne = List.filled(@layers.size, Borne {})
  for done, loss in year.losses {
    invariant adds_up(shares, year.losses[..done].sum(earlier => earlier.units))

    // Paying loss by loss comes to the same as capping the sum of the slices so far.
    invariant every at, layer in @layers {
      if is_plain(layer) {
        shares.paid[at].units == yearly_due(layer, year.losses[..done])
      }
    }

    invariant if @layers.all(layer => is_plain(layer)) {
      shares.kept.cap_spent.units == @layers.sum(layer => over_cap(layer, year.losses[..done]))
    }

    @add_loss(loss, edit shares, edit borne)
  }

  shares
}

// What a layer owes for a whole year, in cents: its slices of the losses, up to its cap.
spec fn yearly_due(layer: Layer, losses: [Amount]) -> Int {
  slices = losses.sum(loss => slice_of(layer, loss))
  if layer.yearly_cap is some(cap) { min(slices, cap.units) } else { slices }
}

// How far a layer's slices of a year's losses go beyond its cap, in cents.
spec fn over_cap(layer: Layer, losses: [Amount]) -> Int {
  cap = layer.yearly_cap else return 0
  max(losses.sum(loss => slice_of(layer, loss)) - cap.units, 0)
}
