// Short ways for tests to make years and layers.
import ./cover { Ceiling, Layer }
import ./money { Amount }
import ./years { Year }

pub fn year(name: Str, losses: [Amount]) -> Year {
  var made = Year.new(name)
  for loss in losses { made.add_loss(loss) }
  made
}

pub fn layer(
  name: Str,
  deductible: Amount,
  limit: Ceiling?,
  yearly_cap: Ceiling? = none,
  premium: Amount = 0,
) -> Layer {
  Layer { name, premium, deductible, limit, yearly_cap }
}
