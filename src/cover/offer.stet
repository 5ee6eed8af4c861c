// An offer, which is a stack of layers that has been checked.
part of cover

// Whether this layer's slice ends at or before the start of the other's.
pub fn Layer.is_below(self, other: Layer) -> Bool {
  @limit is some(limit) and @deductible + limit <= other.deductible
}

// The layers run from the lowest up, and no two cover the same part of a loss.
pub type Offer {
  pub readonly name: Text,
  pub readonly layers: List<Layer>,
  pub readonly premium: Amount,
}
  claim @premium.units == @layers.sum(layer => layer.premium.units)
  claim every at in 1..@layers.size { @layers[at - 1].is_below(@layers[at]) }
  claim every at in 1..@layers.size { @layers[at].deductible_cap is none }

pub data Overlap { lower: Text, upper: Text }
pub data MisplacedDeductibleCap { layer: Text, lowest: Text }
pub data PremiumsTooLarge {}

pub fn Offer.new(name: Str, layers: [Layer]) -> Offer {
  claim if succeeds {
    is_permutation(result.layers, layers) and result.name == name
  }

  // An offer is only refused for one of these three reasons.
  claim succeeds
    == (are_apart(layers)
      and only_lowest_caps_deductible(layers)
      and layers.sum(layer => layer.premium.units) <= most_cents)

  stacked = layers.sorted_by(layer => layer.deductible)
  for at in 1..stacked.size {
    if not stacked[at - 1].is_below(stacked[at]) {
      fail Overlap { lower: stacked[at - 1].name, upper: stacked[at].name }
    }

    if stacked[at].deductible_cap is not none {
      fail MisplacedDeductibleCap { layer: stacked[at].name, lowest: stacked[0].name }
    }
  }

  var premium: Amount = 0
  for layer in stacked {
    premium = Amount.of(premium + layer.premium) else fail PremiumsTooLarge {}
  }

  Offer { name, layers: stacked, premium }
}

pub proof fn order_never_decides_refusal(name: Str, layers: [Layer], reordered: [Layer]) {
  require is_permutation(layers, reordered)
  claim is_accepted(name, layers) == is_accepted(name, reordered)
}

// This is only for the claim above, which needs a failure as a value.
fn is_accepted(name: Str, layers: [Layer]) -> Bool {
  _ = Offer.new(name, layers) catch _ { return false }
  true
}

// Whether the layer drops down, and has a layer below it that can be spent.
pub fn Offer.can_drop_down(self, at: Int) -> Bool {
  @layers[at].drops_down and @layers[..at].any(lower => lower.yearly_cap is not none)
}

pub fn Offer.has_drop_down(self) -> Bool {
  for at in 0..@layers.size {
    if @can_drop_down(at) { return true }
  }

  false
}
