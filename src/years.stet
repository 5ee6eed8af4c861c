// The possible years, each with its losses.
import ./money { Amount, most_cents }
import ./names

// The losses are in the order in which they happen.
pub type Year {
  pub readonly name: Text,
  pub readonly losses: List<Amount>,
  pub readonly total: Amount,
}
  claim @total.units == @losses.sum(loss => loss.units)

pub data TotalTooLarge {}

pub fn Year.new(name: Str) -> Year { Year { name, losses: [], total: 0 } }

pub fn Year.add_loss(edit self, loss: Amount) {
  claim if succeeds { @losses == old @losses + [loss] }
  claim fails == (old @total.units + loss.units > most_cents)

  @total = Amount.of(@total + loss) else fail TotalTooLarge {}
  @losses.push(loss)
}

// Orders the years by their total losses. Years that tie stay in the order given.
pub fn mildest_first(take years: List<Year>) -> List<Year> {
  claim is_permutation(result, old years)
  claim every at in 1..result.size { result[at - 1].total <= result[at].total }

  years.sort_by(year => year.total)
  years
}

// Returns the first number that the numbered years skip. Loss models often leave out the years
// without losses, which would make every other year look more common than it is.
pub fn first_skipped_number(years: [Year]) -> Int? {
  var numbers = years.filter_map(year => names.year_number(year.name))
  numbers.sort()
  numbers.dedup()
  for at in 1..numbers.size {
    if numbers[at - 1] + 1 < numbers[at] { return numbers[at - 1] + 1 }
  }

  none
}
