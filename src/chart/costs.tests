import /src/cover { Offer }
import /src/samples { year }

fn uninsured(losses: [money.Amount]) -> List<Outcome> {
  Comparison(losses.map(loss => year("", [loss])), [Offer("None", [])]).outcomes
}

test "the scale is only compressed when the worst year dwarfs an ordinary one" {
  expect not choose_scale(uninsured([1, 10, 80])).is_compressed()
  expect choose_scale(uninsured([1, 10, 80.01])).is_compressed()
  expect not choose_scale(uninsured([0, 0, each(0, 80)])).is_compressed()
}

test "a line steps up at each year's rarity, and spans the plot" {
  plot = plot_area(0.0, 100.0)
  scale = MoneyAxis.linear(100)
  expect staircase([25, 50], plot, scale, Set()).map(point => (point.x, point.y))
    == [(plot_left, 75.0), (plot_right, 75.0), (plot_right, 50.0)]
  expect staircase([25], plot, scale, Set()).map(point => (point.x, point.y))
    == [(plot_left, 75.0), (plot_right, 75.0)]
}

test "a line through many years stays small, and ends at the highest cost" {
  points = staircase(
    List.filled_by(100_001, at => Money.units(at)),
    plot_area(0.0, 100.0),
    MoneyAxis.linear(1000),
    Set(),
  )
  expect points.size < 1400
  expect points.last() == Point { x: plot_right, y: 0.0 }
}
