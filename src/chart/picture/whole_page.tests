// Checks what concerns all the panels: the footnote, the end of the rarity axis and the layout.
import /src/cover { Offer }
import ./cases { Sketch, market }
import ./reading { gray_ground, is_near, page_height }

// Dropping down is the only way for a layer to pay more than it would with nothing below it.
test "the chart never says that no layer drops down when one has" (sketch: Sketch) {
  case = sketch.case()
  panels = case.panels()
  words = panels[panels.size - 1].all("text").map(text => text.text).join(" ")
  denies_dropping = words.contains("no higher layer drops down")
  expect denies_dropping == not panels.any(panel => panel.says("Drops down"))
  if not denies_dropping { return }

  for offer in case.offers {
    for year in case.years {
      expect offer.split_year(year).paid
        == offer.layers.map(layer => Offer("", [layer]).split_year(year).paid[0])
    }
  }
}

test "each plot ends at the number of years, and is gray from the tenth worst" {
  year_count = each(1, 10, 11, 3000)
  case = market(year_count, :steady)
  expect case.svg().contains(">From {year_count.with_commas()} possible year")
  expect case.svg().contains("nothing rarer than 1 in {year_count.with_commas()}.")
  for at, panel in case.panels() {
    plot = panel.plot(if at == 0 { case.knee() } else { none })
    expect plot.rarest == F64(year_count)

    [gray] = panel.shapes.filter(shape => shape.get("fill") == gray_ground)
      else panic("a plot should have one gray ground")
    expect is_near(
      gray.number("x"),
      if year_count <= 10 { plot.left } else { plot.x_of_year(year_count - 10) },
    )
    expect is_near(gray.number("x") + gray.number("width"), plot.right)
  }
}

test "no panel runs into another, or off the page" (sketch: Sketch, picks: [u16]) {
  case = each(sketch.case(), sketch.case().choosing(picks))
  panels = case.panels()
  for at, panel in panels {
    bottom = panels.get(at + 1)?.top else page_height(case.svg())
    for shape in panel.shapes { expect shape.levels().all(y => panel.top < y < bottom) }
  }
}
