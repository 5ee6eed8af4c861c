// The terms that this module's claims are written in. None of this runs, and it's kept apart from
// the code that it checks, so that one slip can't change both.
part of cover

// Which layers can make up an offer

// Whether each of the two layers starts before the other ends.
spec fn overlap(one: Layer, other: Layer) -> Bool {
  starts_before_end(one, other) and starts_before_end(other, one)
}

spec fn starts_before_end(one: Layer, other: Layer) -> Bool {
  if other.limit is some(limit) {
    one.deductible.units < other.deductible.units + limit.units
  } else {
    true
  }
}

spec fn are_apart(layers: [Layer]) -> Bool {
  every later in 0..layers.size {
    every earlier in 0..later { not overlap(layers[earlier], layers[later]) }
  }
}

// Whether no layer that has a deductible cap has another below it.
spec fn only_lowest_caps_deductible(layers: [Layer]) -> Bool {
  every layer in layers {
    layer.deductible_cap is none or every other in layers { layer.deductible <= other.deductible }
  }
}

// Shares

spec fn cents_in(shares: Shares) -> Int {
  kept = shares.kept
  kept.deductibles.units
    + kept.cap_spent.units
    + kept.uninsured.units
    + shares.paid.sum(paid => paid.units)
}

// Whether the shares come to exactly this many cents, with none of them negative.
pub spec fn adds_up(shares: Shares, cents: Int) -> Bool {
  kept = shares.kept
  kept.deductibles >= 0
    and kept.cap_spent >= 0
    and kept.uninsured >= 0
    and (every paid in shares.paid { paid >= 0 })
    and cents_in(shares) == cents
}

// What the client has kept as deductibles, apart from the yearly ones, in cents.
spec fn kept_of_gaps(shares: Shares, borne: [Borne]) -> Int {
  shares.kept.deductibles.units - borne.sum(part => part.yearly_deductible.units)
}

// One loss

// What a layer would pay of a loss if it had no yearly terms and didn't drop down, in cents.
spec fn slice_of(layer: Layer, loss: Money) -> Int {
  excess = max(loss.units - layer.deductible.units, 0)
  if layer.limit is some(limit) { min(excess, limit.units) } else { excess }
}

// The part of a loss that's beyond the reach of the layers, in cents.
spec fn above_layers(layers: [Layer], loss: Money) -> Int {
  highest = layers.last() else return loss.units
  limit = highest.limit else return 0
  max(loss.units - highest.deductible.units - limit.units, 0)
}

// The part of a loss that's below one of the layers but in none of them, in cents.
spec fn in_gaps(layers: [Layer], loss: Money) -> Int {
  loss.units - above_layers(layers, loss) - layers.sum(layer => slice_of(layer, loss))
}

// How much of each of a layer's yearly terms has been used, in cents.
spec data Used { deductible_cap: Int, yearly_deductible: Int, yearly_cap: Int }

spec fn used_at(at: Int, shares: Shares, borne: [Borne]) -> Used {
  Used {
    deductible_cap: borne[at].deductible.units,
    yearly_deductible: borne[at].yearly_deductible.units,
    yearly_cap: shares.paid[at].units,
  }
}

// What has come to a layer and not become a shortfall: its yearly deductible, and then its
// payments.
spec fn taken(used: Used) -> Int { used.yearly_deductible + used.yearly_cap }

// Whether no term has been overrun, and the layer has paid nothing before its yearly deductible.
spec fn is_within_terms(layer: Layer, used: Used) -> Bool {
  0 <= used.yearly_deductible <= layer.yearly_deductible.units
    and used.yearly_cap >= 0
    and (used.yearly_cap == 0 or used.yearly_deductible == layer.yearly_deductible.units)
    and (if layer.yearly_cap is some(cap) { used.yearly_cap <= cap.units })
    and (if layer.deductible_cap is some(cap) { 0 <= used.deductible_cap <= cap.units })
}

// The part of a loss's deductible that's past the deductible cap, in cents.
spec fn waived(layer: Layer, loss: Money, before: Used) -> Int {
  cap = layer.deductible_cap else return 0
  max(before.deductible_cap + min(loss, layer.deductible).units - cap.units, 0)
}

// Whether a layer has taken these cents, as far as its cap allows. If it drops down, it may have
// taken more.
spec fn has_taken(layer: Layer, used: Used, cents: Int) -> Bool {
  least = if layer.yearly_cap is some(cap) {
    min(cents, layer.yearly_deductible.units + cap.units)
  } else {
    cents
  }

  if layer.drops_down { taken(used) >= least } else { taken(used) == least }
}

// Whether a layer took any waived deductible and its slice of a loss, and beyond the waived
// deductible, no more than its limit.
spec fn took_its_part(layer: Layer, loss: Money, before: Used, after: Used) -> Bool {
  start = taken(before) + waived(layer, loss, before)
  is_within_terms(layer, after)
    and has_taken(layer, after, start + slice_of(layer, loss))
    and (if layer.limit is some(limit) { taken(after) <= start + limit.units })
    and (if layer.deductible_cap is some(cap) {
      after.deductible_cap
        == min(before.deductible_cap + min(loss, layer.deductible).units, cap.units)
    })
}

// Whether a layer drops down, and could have taken more of a loss within its limit and its cap.
spec fn had_room(layer: Layer, before: Used, after: Used) -> Bool {
  layer.drops_down
    and (if layer.limit is some(limit) { taken(after) - taken(before) < limit.units })
    and (if layer.yearly_cap is some(cap) { after.yearly_cap < cap.units })
}

// A whole year's sums for one layer, in cents

spec fn total_slices(layer: Layer, losses: [Amount]) -> Int {
  losses.sum(loss => slice_of(layer, loss))
}

spec fn total_below_deductible(layer: Layer, losses: [Amount]) -> Int {
  losses.sum(loss => min(loss.units, layer.deductible.units))
}

// How far what's below the deductible goes beyond the deductible cap.
spec fn total_waived(layer: Layer, losses: [Amount]) -> Int {
  cap = layer.deductible_cap else return 0
  max(total_below_deductible(layer, losses) - cap.units, 0)
}

// What comes to the layer, apart from anything that it drops down to. The next three divide it.
spec fn total_incoming(layer: Layer, losses: [Amount]) -> Int {
  total_slices(layer, losses) + total_waived(layer, losses)
}

spec fn total_under_yearly_deductible(layer: Layer, losses: [Amount]) -> Int {
  min(total_incoming(layer, losses), layer.yearly_deductible.units)
}

spec fn total_due(layer: Layer, losses: [Amount]) -> Int {
  due = max(total_incoming(layer, losses) - layer.yearly_deductible.units, 0)
  if layer.yearly_cap is some(cap) { min(due, cap.units) } else { due }
}

spec fn total_over_cap(layer: Layer, losses: [Amount]) -> Int {
  cap = layer.yearly_cap else return 0
  max(total_incoming(layer, losses) - layer.yearly_deductible.units - cap.units, 0)
}

// Lemmas for `split_year`

proof fn losses_divide(layers: [Layer], losses: [Amount]) {
  claim losses.sum(loss => loss.units)
    == losses.sum(loss => in_gaps(layers, loss))
      + losses.sum(loss => above_layers(layers, loss))
      + layers.sum(layer => total_slices(layer, losses))

  last = losses.last() else return
  earlier = losses[..losses.size - 1]
  losses_divide(layers, earlier)
  prove layers.sum(layer => total_slices(layer, losses))
    == layers.sum(layer => total_slices(layer, earlier))
      + layers.sum(layer => slice_of(layer, last))
}

proof fn parts_divide(layers: [Layer], losses: [Amount]) {
  claim layers.sum(layer => total_slices(layer, losses))
      + layers.sum(layer => total_waived(layer, losses))
    == layers.sum(layer => total_under_yearly_deductible(layer, losses))
      + layers.sum(layer => total_due(layer, losses))
      + layers.sum(layer => total_over_cap(layer, losses))
}
