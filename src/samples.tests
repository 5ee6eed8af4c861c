// Short ways for tests to make amounts, years, layers and tables.
import ./cover { Ceiling, Layer }
import ./money { Amount, Money }
import ./years { Year }

pub fn cents(count: Int) -> Amount { Money.units(count) }

pub fn year(name: Str, losses: [Amount]) -> Year {
  var made = Year.new(name)
  for loss in losses { made.add_loss(loss) }
  made
}

pub fn layer(
  name: Str,
  deductible: Amount,
  limit: Ceiling?,
  yearly_cap: Ceiling? = none,
  premium: Amount = 0,
) -> Layer {
  Layer { name, premium, deductible, limit, yearly_cap }
}

pub const offers_header = "offer,layer,premium,deductible,limit,yearly_cap\n"

// The header of the offers, with one more column at its end.
pub fn header_with(column: Str) -> Text { offers_header.replace("\n", ",{column}\n") }
