// Offers of insurance, and how they divide a loss between the client and the insurers.
import ./money { Amount, Money, most_cents }
import ./years { Year }

// The most that a layer or the client pays, of one loss or in one year.
pub type Ceiling = Amount where it > 0

// A layer covers the slice of each loss that starts at its deductible and is as thick as its limit.
// A limit or a cap of none is unlimited.
pub data Layer {
  name: Text,
  premium: Amount,
  deductible: Amount,
  limit: Ceiling?,
  yearly_cap: Ceiling?,
  drops_down: Bool = false,         // whether it also takes what spent layers below it can't pay
  yearly_deductible: Amount = 0,    // what the client pays each year of what comes to the layer
  deductible_cap: Ceiling? = none,  // the most that the client pays of the deductible in a year
}

// What a layer would pay of a loss if it had no yearly terms and didn't drop down, in cents.
spec fn slice_of(layer: Layer, loss: Money) -> Int {
  excess = max(loss.units - layer.deductible.units, 0)
  if layer.limit is some(limit) { min(excess, limit.units) } else { excess }
}

// Whether this layer's slice ends at or before the start of the other's.
pub fn Layer.is_below(self, other: Layer) -> Bool {
  @limit is some(limit) and @deductible + limit <= other.deductible
}

// Whether each of the two layers starts before the other ends.
spec fn overlap(one: Layer, other: Layer) -> Bool {
  starts_before_end(one, other) and starts_before_end(other, one)
}

spec fn starts_before_end(one: Layer, other: Layer) -> Bool {
  if other.limit is some(limit) {
    one.deductible.units < other.deductible.units + limit.units
  } else {
    true
  }
}

spec fn are_apart(layers: [Layer]) -> Bool {
  every later in 0..layers.size {
    every earlier in 0..later { not overlap(layers[earlier], layers[later]) }
  }
}

// Whether no layer that has a deductible cap has another below it.
spec fn only_lowest_caps_deductible(layers: [Layer]) -> Bool {
  every layer in layers {
    layer.deductible_cap is none or every other in layers { layer.deductible <= other.deductible }
  }
}

// The layers run from the lowest up, and no two cover the same part of a loss.
pub type Offer {
  pub readonly name: Text,
  pub readonly layers: List<Layer>,
  pub readonly premium: Amount,
}
  claim @premium.units == @layers.sum(layer => layer.premium.units)
  claim every at in 1..@layers.size { @layers[at - 1].is_below(@layers[at]) }
  claim every at in 1..@layers.size { @layers[at].deductible_cap is none }

pub data Overlap { lower: Text, upper: Text }
pub data MisplacedDeductibleCap { layer: Text, lowest: Text }
pub data PremiumsTooLarge {}

pub fn Offer.new(name: Str, layers: [Layer]) -> Offer {
  claim if succeeds {
    is_permutation(result.layers, layers) and result.name == name
  }

  // An offer is only refused for one of these three reasons.
  claim succeeds
    == (are_apart(layers)
      and only_lowest_caps_deductible(layers)
      and layers.sum(layer => layer.premium.units) <= most_cents)

  stacked = layers.sorted_by(layer => layer.deductible)
  for at in 1..stacked.size {
    if not stacked[at - 1].is_below(stacked[at]) {
      fail Overlap { lower: stacked[at - 1].name, upper: stacked[at].name }
    }

    if stacked[at].deductible_cap is not none {
      fail MisplacedDeductibleCap { layer: stacked[at].name, lowest: stacked[0].name }
    }
  }

  var premium: Amount = 0
  for layer in stacked {
    premium = Amount.of(premium + layer.premium) else fail PremiumsTooLarge {}
  }

  Offer { name, layers: stacked, premium }
}

pub proof fn order_never_decides_refusal(name: Str, layers: [Layer], reordered: [Layer]) {
  require is_permutation(layers, reordered)
  claim is_accepted(name, layers) == is_accepted(name, reordered)
}

// This is only for the claim above, which needs a failure as a value.
fn is_accepted(name: Str, layers: [Layer]) -> Bool {
  _ = Offer.new(name, layers) catch _ { return false }
  true
}

// Whether the layer drops down, and has a layer below it that can be spent.
pub fn Offer.can_drop_down(self, at: Int) -> Bool {
  @layers[at].drops_down and @layers[..at].any(lower => lower.yearly_cap is not none)
}

pub fn Offer.has_drop_down(self) -> Bool {
  for at in 0..@layers.size {
    if @can_drop_down(at) { return true }
  }

  false
}

// What the client keeps, by the reason that no layer pays it.
pub data Kept {
  deductibles: Money = 0,  // below the lowest layer, in a gap between two, or a yearly deductible
  cap_spent: Money = 0,    // in a layer whose yearly cap had run out, if none dropped down to it
  uninsured: Money = 0,    // above the highest layer
}

pub fn Kept.total(self) -> Money { @deductibles + @cap_spent + @uninsured }

// Who pays what. `paid` has an amount for each of an offer's layers.
pub data Shares { kept: Kept, paid: List<Money> }

spec fn cents_in(shares: Shares) -> Int {
  kept = shares.kept
  kept.deductibles.units
    + kept.cap_spent.units
    + kept.uninsured.units
    + shares.paid.sum(paid => paid.units)
}

// Whether the shares come to exactly this many cents, with none of them negative.
pub spec fn adds_up(shares: Shares, cents: Int) -> Bool {
  kept = shares.kept
  kept.deductibles >= 0
    and kept.cap_spent >= 0
    and kept.uninsured >= 0
    and (every paid in shares.paid { paid >= 0 })
    and cents_in(shares) == cents
}

// The part of a loss that's beyond the reach of the layers, in cents.
spec fn above_layers(layers: [Layer], loss: Money) -> Int {
  highest = layers.last() else return loss.units
  limit = highest.limit else return 0
  max(loss.units - highest.deductible.units - limit.units, 0)
}

// The part of a loss that's below one of the layers but in none of them, in cents.
spec fn in_gaps(layers: [Layer], loss: Money) -> Int {
  loss.units - above_layers(layers, loss) - layers.sum(layer => slice_of(layer, loss))
}

// What the client has paid so far this year toward a layer's deductible cap and yearly deductible.
data Borne { deductible: Money = 0, yearly_deductible: Money = 0 }

// How much of each of a layer's yearly terms has been used, in cents.
spec data Used { deductible_cap: Int, yearly_deductible: Int, yearly_cap: Int }

spec fn used_at(at: Int, shares: Shares, borne: [Borne]) -> Used {
  Used {
    deductible_cap: borne[at].deductible.units,
    yearly_deductible: borne[at].yearly_deductible.units,
    yearly_cap: shares.paid[at].units,
  }
}

// What has come to a layer and not become a shortfall: its yearly deductible, and then its
// payments.
spec fn taken(used: Used) -> Int { used.yearly_deductible + used.yearly_cap }

// Whether no term has been overrun, and the layer has paid nothing before its yearly deductible.
spec fn is_within_terms(layer: Layer, used: Used) -> Bool {
  0 <= used.yearly_deductible <= layer.yearly_deductible.units
    and used.yearly_cap >= 0
    and (used.yearly_cap == 0 or used.yearly_deductible == layer.yearly_deductible.units)
    and (if layer.yearly_cap is some(cap) { used.yearly_cap <= cap.units })
    and (if layer.deductible_cap is some(cap) { 0 <= used.deductible_cap <= cap.units })
}

// The part of a loss's deductible that's past the deductible cap, in cents.
spec fn waived(layer: Layer, loss: Money, before: Used) -> Int {
  cap = layer.deductible_cap else return 0
  max(before.deductible_cap + min(loss, layer.deductible).units - cap.units, 0)
}

// Whether a layer has taken these cents, as far as its cap allows. If it drops down, it may have
// taken more.
spec fn has_taken(layer: Layer, used: Used, cents: Int) -> Bool {
  least = if layer.yearly_cap is some(cap) {
    min(cents, layer.yearly_deductible.units + cap.units)
  } else {
    cents
  }

  if layer.drops_down { taken(used) >= least } else { taken(used) == least }
}

// Whether a layer took any waived deductible and its slice of a loss, and beyond the waived
// deductible, no more than its limit.
spec fn took_its_part(layer: Layer, loss: Money, before: Used, after: Used) -> Bool {
  start = taken(before) + waived(layer, loss, before)
  is_within_terms(layer, after)
    and has_taken(layer, after, start + slice_of(layer, loss))
    and (if layer.limit is some(limit) { taken(after) <= start + limit.units })
    and (if layer.deductible_cap is some(cap) {
      after.deductible_cap
        == min(before.deductible_cap + min(loss, layer.deductible).units, cap.units)
    })
}

// Whether a layer drops down, and could have taken more of a loss within its limit and its cap.
spec fn had_room(layer: Layer, before: Used, after: Used) -> Bool {
  layer.drops_down
    and (if layer.limit is some(limit) { taken(after) - taken(before) < limit.units })
    and (if layer.yearly_cap is some(cap) { after.yearly_cap < cap.units })
}

// What the client has kept as deductibles, apart from the yearly ones, in cents.
spec fn kept_of_gaps(shares: Shares, borne: [Borne]) -> Int {
  shares.kept.deductibles.units - borne.sum(part => part.yearly_deductible.units)
}

// Divides one loss, and adds it to the year's shares so far and to what the client has borne at
// each layer.
fn Offer.split_loss(self, loss: Amount, edit shares: Shares, edit borne: [Borne]) {
  require shares.paid.size == @layers.size and borne.size == @layers.size
  proved require every at, layer in @layers { is_within_terms(layer, used_at(at, shares, borne)) }
  claim shares.paid.size == @layers.size
  claim cents_in(shares) == cents_in(old shares) + loss.units
  claim every at, layer in @layers {
    took_its_part(layer, loss, old used_at(at, shares, borne), used_at(at, shares, borne))
  }

  claim shares.kept.uninsured.units == old shares.kept.uninsured.units + above_layers(@layers, loss)
  claim shares.kept.cap_spent >= old shares.kept.cap_spent
  claim shares.kept.deductibles >= old shares.kept.deductibles
  claim kept_of_gaps(shares, borne)
    == old kept_of_gaps(shares, borne)
      + in_gaps(@layers, loss)
      - if @layers.size > 0 { waived(@layers[0], loss, old used_at(0, shares, borne)) } else { 0 }

  // The client is only left with a shortfall if a cap is spent, and never with one that a layer
  // which drops down had room for.
  claim if shares.kept.cap_spent > old shares.kept.cap_spent {
    (any at, layer in @layers { layer.yearly_cap == shares.paid[at] })
      and every at, layer in @layers {
        not had_room(layer, old used_at(at, shares, borne), used_at(at, shares, borne))
      }
  }

  var divided: Money = 0    // The loss is divided from the bottom up, and this is how far.
  var shortfall: Money = 0  // what the layers so far couldn't pay
  for at, layer in @layers {
    invariant shortfall >= 0 and 0 <= divided <= loss
    invariant cents_in(shares) + shortfall.units == cents_in(old shares) + divided.units

    invariant every lower in 0..at {
      took_its_part(
        @layers[lower],
        loss,
        old used_at(lower, shares, borne),
        used_at(lower, shares, borne),
      )
    }

    invariant kept_of_gaps(shares, borne)
      == old kept_of_gaps(shares, borne)
        + divided.units
        - @layers[..at].sum(lower => slice_of(lower, loss))
        - if at > 0 { waived(@layers[0], loss, old used_at(0, shares, borne)) } else { 0 }

    // A layer with room to spare has taken the whole shortfall, and the loss goes no higher.
    invariant every lower in 0..at {
      if had_room(
        @layers[lower],
        old used_at(lower, shares, borne),
        used_at(lower, shares, borne),
      ) {
        shortfall == 0 and divided == loss
      }
    }

    bottom = min(loss, layer.deductible)
    top = if layer.limit is some(limit) { min(loss, layer.deductible + limit) } else { loss }
    var due = top - bottom              // what has come to the layer
    var deductibles = bottom - divided  // what the client pays here

    if layer.drops_down {
      taken_over = within(layer.limit, due, shortfall)
      shortfall -= taken_over
      due += taken_over
    }

    if layer.deductible_cap is some(cap) {
      deductibles = within(cap, borne[at].deductible, bottom)
      borne[at].deductible += deductibles
      due += bottom - deductibles
    }

    if layer.yearly_deductible > 0 {
      yearly = within(layer.yearly_deductible, borne[at].yearly_deductible, due)
      borne[at].yearly_deductible += yearly
      deductibles += yearly
      due -= yearly
    }

    payment = within(layer.yearly_cap, shares.paid[at], due)
    shares.kept.deductibles += deductibles
    shortfall += due - payment
    shares.paid[at] += payment
    divided = top
  }

  shares.kept.cap_spent += shortfall
  shares.kept.uninsured += loss - divided
}

// As much of an amount as fits under a ceiling, some of which has been used. None is unlimited.
fn within(ceiling: Amount?, used: Money, amount: Money) -> Money {
  most = ceiling else return amount
  if used >= most { 0 } else { min(amount, most - used) }
}

// Passes a year's losses through the layers in order. Every term starts the year whole.
pub fn Offer.split_year(self, year: Year) -> Shares {
  claim adds_up(result, year.total.units)
  claim result.paid.size == @layers.size
  claim every at, layer in @layers {
    due = total_due(layer, year.losses)
    if layer.drops_down { result.paid[at].units >= due } else { result.paid[at].units == due }
  }

  claim if @layers.all(layer => not layer.drops_down or layer.yearly_deductible == 0) {
    result.kept.deductibles.units
      == year.losses.sum(loss => in_gaps(@layers, loss))
        - @layers.sum(layer => total_waived(layer, year.losses))
        + @layers.sum(layer => total_under_yearly_deductible(layer, year.losses))
  }

  claim result.kept.uninsured.units == year.losses.sum(loss => above_layers(@layers, loss))
  claim if @layers.all(layer => not layer.drops_down) {
    result.kept.cap_spent.units == @layers.sum(layer => total_over_cap(layer, year.losses))
  }

  // No insurer is shown paying more than it has agreed to.
  claim every at, layer in @layers {
    if layer.yearly_cap is some(cap) { result.paid[at] <= cap }
  }

  // Nor is one shown paying nothing in a year with a loss that reaches its layer, unless that
  // layer has a yearly deductible.
  claim every at, layer in @layers {
    if layer.yearly_deductible == 0 and year.losses.any(loss => loss > layer.deductible) {
      result.paid[at] > 0
    }
  }

  // The client is never told that a cap ran out when none did.
  claim if result.kept.cap_spent > 0 {
    any at, layer in @layers { layer.yearly_cap == result.paid[at] }
  }

  // Nor is it shown as uninsured if a layer has no limit.
  claim if @layers.any(layer => layer.limit is none) { result.kept.uninsured == 0 }

  var shares = Shares { kept: Kept {}, paid: List.filled(@layers.size, Money.units(0)) }
  var borne = List.filled(@layers.size, Borne {})
  for done, loss in year.losses {
    invariant adds_up(shares, year.losses[..done].sum(earlier => earlier.units))

    // Paying loss by loss comes to the same as applying the terms to the year's sums so far.
    invariant every at, layer in @layers {
      used = used_at(at, shares, borne)
      is_within_terms(layer, used)
        and has_taken(layer, used, total_incoming(layer, year.losses[..done]))
        and if layer.deductible_cap is some(cap) {
          used.deductible_cap == min(total_below_deductible(layer, year.losses[..done]), cap.units)
        }
    }

    invariant kept_of_gaps(shares, borne)
      == year.losses[..done].sum(earlier => in_gaps(@layers, earlier))
        - if @layers.size > 0 { total_waived(@layers[0], year.losses[..done]) } else { 0 }

    @split_loss(loss, edit shares, edit borne)
  }

  prove @layers.sum(layer => total_waived(layer, year.losses))
    == if @layers.size > 0 { total_waived(@layers[0], year.losses) } else { 0 }
  prove every at, layer in @layers {
    if not layer.drops_down or layer.yearly_deductible == 0 {
      borne[at].yearly_deductible.units == total_under_yearly_deductible(layer, year.losses)
    }
  }

  prove if @layers.all(layer => not layer.drops_down or layer.yearly_deductible == 0) {
    borne.sum(part => part.yearly_deductible.units)
      == @layers.sum(layer => total_under_yearly_deductible(layer, year.losses))
  }

  prove if @layers.all(layer => not layer.drops_down) {
    shares.paid.sum(paid => paid.units) == @layers.sum(layer => total_due(layer, year.losses))
  }

  proof losses_divide(@layers, year.losses)
  proof parts_divide(@layers, year.losses)

  shares
}

// The rest of these are a whole year's figures for one layer, in cents.
spec fn total_slices(layer: Layer, losses: [Amount]) -> Int {
  losses.sum(loss => slice_of(layer, loss))
}

spec fn total_below_deductible(layer: Layer, losses: [Amount]) -> Int {
  losses.sum(loss => min(loss.units, layer.deductible.units))
}

// How far what's below the deductible goes beyond the deductible cap.
spec fn total_waived(layer: Layer, losses: [Amount]) -> Int {
  cap = layer.deductible_cap else return 0
  max(total_below_deductible(layer, losses) - cap.units, 0)
}

// What comes to the layer, apart from anything that it drops down to. The next three divide it.
spec fn total_incoming(layer: Layer, losses: [Amount]) -> Int {
  total_slices(layer, losses) + total_waived(layer, losses)
}

spec fn total_under_yearly_deductible(layer: Layer, losses: [Amount]) -> Int {
  min(total_incoming(layer, losses), layer.yearly_deductible.units)
}

spec fn total_due(layer: Layer, losses: [Amount]) -> Int {
  due = max(total_incoming(layer, losses) - layer.yearly_deductible.units, 0)
  if layer.yearly_cap is some(cap) { min(due, cap.units) } else { due }
}

spec fn total_over_cap(layer: Layer, losses: [Amount]) -> Int {
  cap = layer.yearly_cap else return 0
  max(total_incoming(layer, losses) - layer.yearly_deductible.units - cap.units, 0)
}

proof fn losses_divide(layers: [Layer], losses: [Amount]) {
  claim losses.sum(loss => loss.units)
    == losses.sum(loss => in_gaps(layers, loss))
      + losses.sum(loss => above_layers(layers, loss))
      + layers.sum(layer => total_slices(layer, losses))

  last = losses.last() else return
  earlier = losses[..losses.size - 1]
  losses_divide(layers, earlier)
  prove layers.sum(layer => total_slices(layer, losses))
    == layers.sum(layer => total_slices(layer, earlier))
      + layers.sum(layer => slice_of(layer, last))
}

proof fn parts_divide(layers: [Layer], losses: [Amount]) {
  claim layers.sum(layer => total_slices(layer, losses))
      + layers.sum(layer => total_waived(layer, losses))
    == layers.sum(layer => total_under_yearly_deductible(layer, losses))
      + layers.sum(layer => total_due(layer, losses))
      + layers.sum(layer => total_over_cap(layer, losses))
}
