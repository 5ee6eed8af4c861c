import ./samples { year }

test "years are ranked by their totals, and ties keep their order" {
  given = [year("a", [5, 5]), year("b", [11]), year("c", []), year("d", [10])]
  expect mildest_first(given).map(ranked => ranked.name) == ["c", "a", "d", "b"]
}

test "a total that can't be held is refused" {
  expect year("a", [999_999_999_999_999.99, 0.01]).total == 1_000_000_000_000_000
  expect year("a", [1_000_000_000_000_000, 0.01]) fails TotalTooLarge {}
}

fn skipped(names: [Str]) -> Int? { first_skipped_number(names.map(name => year(name, []))) }

test "a gap in the years' numbers is found" {
  expect skipped(["5", "1", "2"]) == 3
  expect skipped(["1.0", "3.0"]) == 2
  expect skipped(["2021", "2019", "2020"]) is none
  expect skipped(["1", "5", "flood"]) == 2
  expect skipped(["9223372036854775807", "09223372036854775807"]) is none
}

type Offset = Int where 0 <= it <= 6
type Form = plain | padded | with_point | with_exponent

fn written(number: Int, form: Form) -> Text {
  digits = "{number}"
  match form {
    :plain => digits
    :padded => "0{digits}"
    :with_point => "{digits}.0"
    :with_exponent => if number % 10 == 0 { "{number / 10}e+01" } else { "{digits}E+0" }
  }
}

const labels: [Str] = ["Stress", "NA", "2021-03-04", "1.5", "1e5", "1e+19", "99999999999999999999"]

// A row without an offset is a named year.
test "the first skipped number is found, however the years are written and whatever named ones there are" (
  rows: [(Offset?, Form)],
) {
  start = each(0, 1, 2019, 99_997)
  given = List.filled_by(rows.size, at => {
    (offset, form) = rows[at]
    name: Text = offset.map(by => written(start + by, form)) else labels[at % labels.size]
    year(name, [])
  })

  listed = rows.filter_map(((offset, _)) => offset.map(by => start + by))
  missing = List.filled_by(7, by => start + by).filter(number => {
    not listed.has(number) and listed.any(low => low < number) and listed.any(high => high > number)
  })

  expect first_skipped_number(given) == missing.min()
}
