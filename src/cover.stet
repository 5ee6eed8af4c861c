// How layers of insurance divide a loss between the client and the insurers.
part cover/offer, cover/spec

import ./money { Amount, Money, most_cents }
import ./years { Year }

// The most that a layer or the client pays, of one loss or in one year.
pub type Ceiling = Amount where it > 0

// A layer covers the slice of each loss that starts at its deductible and is as thick as its limit.
// A limit or a cap of none is unlimited.
pub data Layer {
  name: Text,
  premium: Amount,
  deductible: Amount,
  limit: Ceiling?,
  yearly_cap: Ceiling?,
  drops_down: Bool = false,         // whether it also takes what spent layers below it can't pay
  yearly_deductible: Amount = 0,    // what the client pays each year of what comes to the layer
  deductible_cap: Ceiling? = none,  // the most that the client pays of the deductible in a year
}

// What the client keeps, by the reason that no layer pays it.
pub data Kept {
  deductibles: Money = 0,  // below the lowest layer, in a gap between two, or a yearly deductible
  cap_spent: Money = 0,    // in a layer whose yearly cap had run out, if none dropped down to it
  uninsured: Money = 0,    // above the highest layer
}

pub fn Kept.total(self) -> Money { @deductibles + @cap_spent + @uninsured }

// Who pays what. `paid` has an amount for each of an offer's layers.
pub data Shares { kept: Kept, paid: List<Money> }

// What the client has paid so far this year toward a layer's deductible cap and yearly deductible.
data Borne { deductible: Money = 0, yearly_deductible: Money = 0 }

// Takes a loss through this layer by README.md's five steps. The loss is divided from the bottom
// up. `divided` is how far that has gone, and `shortfall` is what the layers so far couldn't pay.
// `shares` and `borne` are the year's so far, and `at` is this layer's place in them. Passing just
// its own entries made the loop over the layers slower.
inline fn Layer.meet_loss(
  self,
  at: Int,
  loss: Amount,
  edit divided: Money,
  edit shortfall: Money,
  edit shares: Shares,
  edit borne: [Borne],
) {
  // 1. Its own slice comes to it, and the client pays any gap below that.
  bottom = min(loss, @deductible)
  top = if @limit is some(limit) { min(loss, @deductible + limit) } else { loss }
  var due = top - bottom
  var deductibles = bottom - divided

  // 2. If it drops down, it takes as much of the shortfall as fits in its limit.
  if @drops_down {
    taken_over = within(@limit, due, shortfall)
    shortfall -= taken_over
    due += taken_over
  }

  // 3. Past the deductible cap, the deductible comes to it too. Only the lowest layer has one.
  if @deductible_cap is some(cap) {
    deductibles = within(cap, borne[at].deductible, bottom)
    borne[at].deductible += deductibles
    due += bottom - deductibles
  }

  // 4. The client pays whatever remains of the yearly deductible.
  if @yearly_deductible > 0 {
    owed = within(@yearly_deductible, borne[at].yearly_deductible, due)
    borne[at].yearly_deductible += owed
    deductibles += owed
    due -= owed
  }

  // 5. It pays the rest, up to its yearly cap. What it can't pay joins the shortfall.
  payment = within(@yearly_cap, shares.paid[at], due)
  shares.kept.deductibles += deductibles
  shortfall += due - payment
  shares.paid[at] += payment
  divided = top
}

// As much of an amount as fits under a ceiling, some of which has been used. None is unlimited.
fn within(ceiling: Amount?, used: Money, amount: Money) -> Money {
  most = ceiling else return amount
  if used >= most { 0 } else { min(amount, most - used) }
}

// Takes one loss up through the layers, and adds it to the year's shares so far and to what the
// client has borne at each layer. The claims' terms are defined in cover/spec.stet.
fn Offer.split_loss(self, loss: Amount, edit shares: Shares, edit borne: [Borne]) {
  require shares.paid.size == @layers.size and borne.size == @layers.size
  proved require every at, layer in @layers { is_within_terms(layer, used_at(at, shares, borne)) }
  claim shares.paid.size == @layers.size
  claim cents_in(shares) == cents_in(old shares) + loss.units
  claim every at, layer in @layers {
    took_its_part(layer, loss, old used_at(at, shares, borne), used_at(at, shares, borne))
  }

  claim shares.kept.uninsured.units == old shares.kept.uninsured.units + above_layers(@layers, loss)
  claim shares.kept.cap_spent >= old shares.kept.cap_spent
  claim shares.kept.deductibles >= old shares.kept.deductibles
  claim kept_of_gaps(shares, borne)
    == old kept_of_gaps(shares, borne)
      + in_gaps(@layers, loss)
      - if @layers.size > 0 { waived(@layers[0], loss, old used_at(0, shares, borne)) } else { 0 }

  // The client is only left with a shortfall if a cap is spent, and never with one that a layer
  // which drops down had room for.
  claim if shares.kept.cap_spent > old shares.kept.cap_spent {
    (any at, layer in @layers { layer.yearly_cap == shares.paid[at] })
      and every at, layer in @layers {
        not had_room(layer, old used_at(at, shares, borne), used_at(at, shares, borne))
      }
  }

  var divided: Money = 0
  var shortfall: Money = 0
  for at, layer in @layers {
    invariant shortfall >= 0 and 0 <= divided <= loss
    invariant cents_in(shares) + shortfall.units == cents_in(old shares) + divided.units

    invariant every lower in 0..at {
      took_its_part(
        @layers[lower],
        loss,
        old used_at(lower, shares, borne),
        used_at(lower, shares, borne),
      )
    }

    invariant kept_of_gaps(shares, borne)
      == old kept_of_gaps(shares, borne)
        + divided.units
        - @layers[..at].sum(lower => slice_of(lower, loss))
        - if at > 0 { waived(@layers[0], loss, old used_at(0, shares, borne)) } else { 0 }

    // A layer with room to spare has taken the whole shortfall, and the loss goes no higher.
    invariant every lower in 0..at {
      if had_room(
        @layers[lower],
        old used_at(lower, shares, borne),
        used_at(lower, shares, borne),
      ) {
        shortfall == 0 and divided == loss
      }
    }

    layer.meet_loss(at, loss, edit divided, edit shortfall, edit shares, edit borne)
  }

  shares.kept.cap_spent += shortfall
  shares.kept.uninsured += loss - divided
}

// Passes a year's losses through the layers in order. Every term starts the year whole.
pub fn Offer.split_year(self, year: Year) -> Shares {
  claim adds_up(result, year.total.units)
  claim result.paid.size == @layers.size
  claim every at, layer in @layers {
    due = total_due(layer, year.losses)
    if layer.drops_down { result.paid[at].units >= due } else { result.paid[at].units == due }
  }

  claim if @layers.all(layer => not layer.drops_down or layer.yearly_deductible == 0) {
    result.kept.deductibles.units
      == year.losses.sum(loss => in_gaps(@layers, loss))
        - @layers.sum(layer => total_waived(layer, year.losses))
        + @layers.sum(layer => total_under_yearly_deductible(layer, year.losses))
  }

  claim result.kept.uninsured.units == year.losses.sum(loss => above_layers(@layers, loss))
  claim if @layers.all(layer => not layer.drops_down) {
    result.kept.cap_spent.units == @layers.sum(layer => total_over_cap(layer, year.losses))
  }

  // No insurer is shown paying more than it has agreed to.
  claim every at, layer in @layers {
    if layer.yearly_cap is some(cap) { result.paid[at] <= cap }
  }

  // Nor is one shown paying nothing in a year with a loss that reaches its layer, unless that
  // layer has a yearly deductible.
  claim every at, layer in @layers {
    if layer.yearly_deductible == 0 and year.losses.any(loss => loss > layer.deductible) {
      result.paid[at] > 0
    }
  }

  // The client is never told that a cap ran out when none did.
  claim if result.kept.cap_spent > 0 {
    any at, layer in @layers { layer.yearly_cap == result.paid[at] }
  }

  // Nor is it shown as uninsured if a layer has no limit.
  claim if @layers.any(layer => layer.limit is none) { result.kept.uninsured == 0 }

  var shares = Shares { kept: Kept {}, paid: List.filled(@layers.size, Money.units(0)) }
  var borne = List.filled(@layers.size, Borne {})
  for done, loss in year.losses {
    invariant adds_up(shares, year.losses[..done].sum(earlier => earlier.units))

    // Paying loss by loss comes to the same as applying the terms to the year's sums so far.
    invariant every at, layer in @layers {
      used = used_at(at, shares, borne)
      is_within_terms(layer, used)
        and has_taken(layer, used, total_incoming(layer, year.losses[..done]))
        and if layer.deductible_cap is some(cap) {
          used.deductible_cap == min(total_below_deductible(layer, year.losses[..done]), cap.units)
        }
    }

    invariant kept_of_gaps(shares, borne)
      == year.losses[..done].sum(earlier => in_gaps(@layers, earlier))
        - if @layers.size > 0 { total_waived(@layers[0], year.losses[..done]) } else { 0 }

    @split_loss(loss, edit shares, edit borne)
  }

  prove @layers.sum(layer => total_waived(layer, year.losses))
    == if @layers.size > 0 { total_waived(@layers[0], year.losses) } else { 0 }
  prove every at, layer in @layers {
    if not layer.drops_down or layer.yearly_deductible == 0 {
      borne[at].yearly_deductible.units == total_under_yearly_deductible(layer, year.losses)
    }
  }

  prove if @layers.all(layer => not layer.drops_down or layer.yearly_deductible == 0) {
    borne.sum(part => part.yearly_deductible.units)
      == @layers.sum(layer => total_under_yearly_deductible(layer, year.losses))
  }

  prove if @layers.all(layer => not layer.drops_down) {
    shares.paid.sum(paid => paid.units) == @layers.sum(layer => total_due(layer, year.losses))
  }

  proof losses_divide(@layers, year.losses)
  proof parts_divide(@layers, year.losses)

  shares
}
