import ./samples { year }

test "years are ranked by their totals, and ties keep their order" {
  given = [year("a", [5, 5]), year("b", [11]), year("c", []), year("d", [10])]
  expect mildest_first(given).map(ranked => ranked.name) == ["c", "a", "d", "b"]
}

test "a total that can't be held is refused" {
  expect year("a", [999_999_999_999_999.99, 0.01]).total == 1_000_000_000_000_000
  expect year("a", [1_000_000_000_000_000, 0.01]) fails TotalTooLarge {}
}

fn skipped(names: [Str]) -> Int? { first_skipped_number(names.map(name => year(name, []))) }

test "a gap in the years' numbers is found" {
  expect skipped(["5", "1", "2"]) == 3
  expect skipped(["1.0", "3.0"]) == 2
  expect skipped(["2021", "2019", "2020"]) is none
  expect skipped(["1", "5", "flood"]) == 2
  expect skipped(["9223372036854775807", "09223372036854775807"]) is none
}
