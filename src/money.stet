// Amounts of money, which are exact to the cent.

pub type Money = Decimal(2)

// A loss, a premium or a term of cover. The top is there so that a sum of a few of them still fits
// in 64 bits of cents.
pub type Amount = Money where 0 <= it <= 1_000_000_000_000_000
