import ./samples { year }

test "years are ranked by their totals, and ties keep their order" {
  given = [year("a", [5, 5]), year("b", [11]), year("c", []), year("d", [10])]
  expect mildest_first(given).map(ranked => ranked.name) == ["c", "a", "d", "b"]
}

test "a total that can't be held is refused" {
  expect year("a", [999_999_999_999_999.99, 0.01]).total == 1_000_000_000_000_000
  expect year("a", [1_000_000_000_000_000, 0.01]) fails TotalTooLarge {}
}
