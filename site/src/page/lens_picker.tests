import test_tabs
import test_tabs { BrowserTab, TestColor, css, wait }
import ../helpers {
  arc, color_at, draw, middle_of, open_first_planet, open_second_planet, twin_of_second_planet,
  visible_chart, watch,
}
import ../planet/planet { Planet }
import ../rules/chart { Verdict }

with test_tabs

test "the chart's view colors the cells at just the pressures that were painted" {
  set_time_limit(3m)
  tab = open_second_planet(chart: "Thaw")
  tab.click("Chart")
  expect tab.is_visible("Each cell has the color of its tile on the chart.")

  // This paints from 90 to 180 GPa, which is layers 9 to 17, or from 0.80 of the radius to 0.64.
  tab.point_at(css(".chart"), 0.5, 4.5)
  tab.pointer_down()
  tab.point_at(css(".chart"), 27.5, 4.5)
  tab.pointer_up()
  watch(tab)
  for out in [0.79, 0.655] { expect arc(tab, out).all(color => color.g > 100) }
  for out in [0.815, 0.63] { expect arc(tab, out).all(color => color.g < 60) }
}

// The color that a tile has on the page's chart.
fn tile_color(tab: BrowserTab, tile: chart.Tile) -> TestColor {
  fill = tab.attribute(css(".tile[x='{tile.column}'][y='{tile.row}']"), "fill") else ""
  [r, g, b] = fill
      .replace("rgb(", "")
      .replace(")", "")
      .words()
      .filter_map(word => word.utf8_lossy().to_int())
    else panic("no color")
  TestColor { r, g, b }
}

fn distance(a: TestColor, b: TestColor) -> Int {
  max((a.r - b.r).abs(), max((a.g - b.g).abs(), (a.b - b.b).abs()))
}

test "in the chart's view of a planet that has turned, each cell has the color of its own tile" {
  set_time_limit(12m)
  tab = open_second_planet(chart: "Thaw")
  thaw = visible_chart(tab)
  var twin = Planet.stirring(thaw, 1)
  for _ in 0..90 { twin.step(thaw) }
  tab.click("Faster")
  wait(1s)
  tab.click("Pause")

  tab.click("Showers")
  draw(tab, "Hold", (14.5, 6.5), (14.5, 19.5))
  tab.click("Chart")
  watch(tab)

  // The glow shifts every color, but by less than half the way to another verdict's. The core's
  // glare is stronger than that, so the last three layers have a test of their own.
  var seen = List<Verdict>()
  shown = visible_chart(tab)
  for k in 0..450 {
    (sector, layer) = (k * 37 % 256, k % 45)
    tile = twin.mantle.columns[sector].tiles()[layer]
    expect distance(color_at(tab, middle_of(sector, layer, 90)), tile_color(tab, tile)) <= 37
    seen.push(shown.at(tile))
  }

  expect Verdict.all.all(verdict => seen.count(other => other == verdict) >= 50)
}

// The core's glare adds mostly red, so blue tells Form from Dissolve even there.
test "the chart's view shows each cell's verdict right down to the core" {
  set_time_limit(10m)
  tab = open_second_planet(chart: "Thaw")
  twin = twin_of_second_planet(tab)
  draw(tab, "Form", (19.5, 12.5), (19.5, 19.5))
  tab.click("Chart")

  // This doubles the stage. At its usual size, the core's soft edge covers half of the last layer.
  tab.resize(2140, 1400)
  watch(tab)
  shown = visible_chart(tab)
  var forming = 0
  for k in 0..120 {
    (sector, layer) = (k * 37 % 256, 45 + k % 3)
    forms = shown.at(twin.mantle.columns[sector].tiles()[layer]) == :form
    expect (color_at(tab, middle_of(sector, layer, 0)).b > 125) == forms
    if forms { forming += 1 }
  }

  expect 20 <= forming <= 100
}

test "the heat's view runs from cold clouds to a hot core, and the carbon's finds the plumes" {
  set_time_limit(3m)
  tab = open_first_planet(is_paused: false)
  tab.click("Heat")
  expect tab.is_visible("Blue is cold and gold is hot, with a line at every 500 K.")
  watch(tab)
  expect arc(tab, 0.97).all(color => color.r < 90)
  expect arc(tab, 0.33).all(color => color.r > 170)

  tab.click("Carbon")
  expect tab.is_visible("Brighter is richer in carbon, with lines at 5%, 15%, 25% and so on.")
  watch(tab)
  (plume, rained_out) = (color_at(tab, (0.64, 7.6)), color_at(tab, (0.9, 6.0)))
  expect plume.g > plume.r and plume.g > 100 and rained_out.g < 70
}
