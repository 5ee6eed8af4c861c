// Groups the ranked years into bars, since thousands of ordinary years can't each have their own.
import /src/rarity { Rarity }
import ./axes { plot_left, plot_right, x_of }

// The years at positions start..end, in a list that starts with the mildest.
pub data Bar { start: Int, end: Int }

const most_years_drawn_singly = 50

// A bar holds about a fifth of the years that are left, so on the logarithmic axis the bars are
// about equally wide, until each of the worst years has its own.
pub fn group_years(year_count: Int) -> List<Bar> {
  require year_count >= 1

  // Each year is in exactly one bar.
  claim result.size >= 1 and result[0].start == 0 and result[result.size - 1].end == year_count
  claim every at in 1..result.size { result[at - 1].end == result[at].start }
  claim every bar in result { bar.start < bar.end }

  var bars = List<Bar>(), start = 0
  while start < year_count {
    size = if year_count <= most_years_drawn_singly {
      1
    } else {
      max((year_count - start - 1) / 5, 1)
    }

    bars.push(Bar { start, end: start + size })
    start += size
  }

  bars
}

// The x where the year at this position begins, which is halfway from the one before.
pub fn edge_before(position: Int, year_count: Int) -> F64 {
  if position == 0 { return plot_left }
  if position == year_count { return plot_right }
  (x_of(Rarity.at(position - 1, year_count)) + x_of(Rarity.at(position, year_count))) / 2.0
}

test "few years have a bar each" { expect group_years(50).size == 50 }

test "among many years, the nine worst have a bar each" {
  bars = group_years(each(51, 1000, 1_000_000))
  expect bars.size < 70
  expect bars.last_items(9).all(bar => bar.end - bar.start == 1)
}
