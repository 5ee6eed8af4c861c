// Amounts of money, which are exact to the cent.

pub type Money = Decimal(2)

// A loss, a premium or a term of cover. The top is there so that a sum of a few of them still fits
// in 64 bits of cents.
pub type Amount = Money where 0 <= it <= 1_000_000_000_000_000

// That top of 10^15, in cents, for claims. It isn't worked out from Amount, so that they check it.
pub const most_cents = 100 * 1_000_000_000_000_000

// An amount to the cent, as in $1,250.50, or $1,250 if there are no cents.
pub fn exact(amount: Money, currency: Str) -> Text {
  currency + amount.text().trim_suffix(".00").with_commas()
}

const suffixes: [(F64, Str)] = [(1e12, "T"), (1e9, "B"), (1e6, "M"), (1e3, "k")]

// A round amount on an axis, as in $1.5M.
pub fn short(amount: Money, currency: Str) -> Text {
  whole = F64(amount.units) / 100.0
  for (size, suffix) in suffixes {
    if whole >= size {
      return "{currency}{(whole / size).to_fixed(2).without_trailing_zeros()}{suffix}"
    }
  }

  exact(amount, currency)
}

test "amounts are written for people" {
  expect exact(1_250.50, "$") == "$1,250.50"
  expect exact(1_000, "€") == "€1,000"
  expect short(0.20, "$") == "$0.20"
  expect short(20_000, "$") == "$20k"
  expect short(1_500_000, "$") == "$1.5M"
  expect short(500_000_000, "$") == "$500M"
  expect short(2_000_000_000, "$") == "$2B"
  expect short(1_000_000_000_000_000, "$") == "$1000T"
}
