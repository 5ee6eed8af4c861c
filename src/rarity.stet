// How rare a year is, judged only by its place among the years that were supplied.

// The year is one of the worst `rank` among `year_count`, so it's a 1 in year_count / rank.
pub data Rarity { year_count: Int, rank: Int } where 1 <= rank <= year_count

// The rarity of the year at this position, in a list that starts with the mildest.
pub fn Rarity.at(position: Int, year_count: Int) -> Rarity {
  require 0 <= position < year_count
  claim result.year_count == year_count and result.rank == year_count - position

  Rarity { year_count, rank: year_count - position }
}

// The position of the rarest year that's no rarer than 1 in `one_in`, counting from the mildest.
pub fn position_at(one_in: Int, year_count: Int) -> Int {
  require 1 <= one_in <= year_count
  claim 0 <= result < year_count
  claim (year_count - result - 1) * one_in < year_count <= (year_count - result) * one_in

  year_count - year_count.ceil_div(one_in)
}

pub type Hundredths = Decimal(2)

// The T of "1 in T". It's rounded down, so that no year is called rarer than it is.
pub fn Rarity.one_in(self) -> Hundredths {
  claim 100 <= result.units <= 100 * @year_count
  claim result.units * @rank <= 100 * @year_count < (result.units + 1) * @rank

  Hundredths.units(100 * @year_count / @rank)
}

// The T of "1 in T" as a label has it. The places that are cut round it down too.
fn Rarity.shortened(self) -> Hundredths {
  claim 100 <= result.units <= 100 * @year_count

  // It's never above the true figure, and is within 1% of it.
  claim 99 * @year_count < result.units * @rank <= 100 * @year_count

  hundredths = @one_in().units
  precision = if hundredths < 1000 { 1 } else if hundredths < 10_000 { 10 } else { 100 }
  Hundredths.units(hundredths / precision * precision)
}

// As in "1 in 2.85", "1 in 66.6" or "1 in 1,428".
pub fn Rarity.label(self) -> Text {
  "1 in {@shortened().text().without_trailing_zeros().with_commas()}"
}

// Whether the label gives the rarity with nothing rounded off.
pub fn Rarity.has_exact_label(self) -> Bool { @shortened().units * @rank == 100 * @year_count }

// A figure that rests on no more years than this could be quite different in another sample.
pub const few_years = 10

test "labels are rounded down" {
  expect [10_000, 3501, 150, 7, 1].map(rank => Rarity { year_count: 10_000, rank }.label())
    == ["1 in 1", "1 in 2.85", "1 in 66.6", "1 in 1,428", "1 in 10,000"]
}

test "the mildest year is 1 in 1, and the worst of N is 1 in N" {
  expect [0, 100, 197, 199].map(at => Rarity.at(at, 200).one_in()) == [1, 2, 66.66, 200]
  expect Rarity.at(0, 1).one_in() == 1
}
