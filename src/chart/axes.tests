test "the rarity axis ends at the number of years" {
  expect rarity_ticks(1) == [1]
  expect rarity_ticks(2) == [1, 2]
  expect rarity_ticks(99) == [1, 2, 5, 10, 20, 50, 99]
  expect rarity_ticks(101) == [1, 2, 5, 10, 20, 50, 101]
  expect rarity_ticks(50_000) == [1, 10, 100, 1000, 10_000, 50_000]
}

test "the mildest year is at the left edge, and the worst at the right" {
  year_count = each(2, 3, 1000, 9_999_999)
  expect x_of(Rarity.at(0, year_count)) == plot_left
  expect x_of(Rarity.at(year_count - 1, year_count)) == plot_right
}

type YearCount = Int where 1 <= it <= 10_000_000

test "the rarity labels don't collide" (year_count: YearCount) {
  var taken_to = 0.0
  for tick in rarity_ticks(year_count) {
    x = x_of_one_in(F64(tick), year_count)
    half_width = Font.note.width_of(tick_label(tick)) / 2.0
    expect x - half_width > taken_to
    taken_to = x + half_width
  }
}

test "a money axis has round ticks" {
  expect MoneyAxis.linear(7_300).ticks == [0, 2_000, 4_000, 6_000, 8_000]
  expect MoneyAxis.linear(0).ticks == [0, 0.01]
}

test "a money axis reaches its highest amount" (highest: money.Amount) {
  expect MoneyAxis.linear(highest).fraction(F64(highest.units)) <= 1.0
}

test "a compressed axis starts at zero, and has fewer ticks if it spans a lot" {
  expect MoneyAxis.compressed(900, 70).ticks == [0, 50, 100, 200, 500, 1_000]
  expect MoneyAxis.compressed(90_000, 70).ticks == [0, 100, 1_000, 10_000, 100_000]
  expect MoneyAxis.compressed(900, 70).fraction(0.0) == 0.0
  expect MoneyAxis.compressed(2_000_000_000_000_000, 0.01).fraction(2e17) <= 1.0
}
