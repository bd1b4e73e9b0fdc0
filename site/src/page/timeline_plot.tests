import test_tabs
import test_tabs { css, wait }
import ../helpers { click_planet, draw, hurry, layer_color, marks, open_first_planet, point_at }
import ../picture/film
import ../picture/lenses
import ../planet/planet { Planet }
import ../planet/presets { Preset }
import ../rules/cell { Cell }

with test_tabs

fn means(planet: Planet, value: fn(Cell) -> Int) -> List<Int> {
  List.filled_by(48, layer => planet.mantle.columns.sum(column => value(column.cells[layer])) / 256)
}

test "each layer is colored by its heat in the Heat view, and otherwise by its carbon" {
  set_time_limit(10m)
  tab = open_first_planet()
  hurry(tab, 3s)
  var twin = Planet.stirring(Preset.showers.chart(), 0)
  var shades = List<(Int, Int)>()
  for time in 0..=3 {
    tab.click("Heat")
    for layer, heat in means(twin, cell => cell.heat) {
      if layer % 8 != 7 { continue }
      light = film.expose(lenses.heat_light(F32(heat) / 1000)).to_srgb() * 255
      shown = layer_color(tab, time, layer)
      for (wanted, found) in [(light.r, shown.r), (light.g, shown.g), (light.b, shown.b)] {
        expect (wanted - F32(found)).abs() < 8
      }
    }

    tab.click(["Glow", "Carbon", "Chart", "Glow"][time])
    for layer, carbon in means(twin, cell => cell.carbon()) {
      if layer % 8 == 7 { shades.push((carbon, layer_color(tab, time, layer).g)) }
    }

    for _ in 0..30 { twin.step(Preset.showers.chart()) }
  }

  greens = shades.sorted().map(((_, green)) => green)
  expect greens == greens.sorted() and greens[23] > greens[0] + 60
}

test "the diamond's line, the seasons and the times are where the scales say" {
  set_time_limit(10m)
  tab = open_first_planet()
  hurry(tab, 5s)
  plot = tab.bounding_box(css(".layers"))
  expect tab.texts(css(".diamond-axis span")) == ["10%", "0%"]
    and tab.has_text(css(".key"), "Diamond")
  points = (tab.attribute(css(".diamond-line"), "points") else "").split(' ').list()
  expect points.size == 6 and points[0] == "0,23" and points[5] == "5,55"
  expect tab.attribute(css(".layers svg"), "viewBox") == "0 0 60 100"

  // The year was six seconds old at 0:00, and autumn ends at twenty.
  expect tab.texts(css(".seasons span")) == ["Autumn", "Winter", "Spring"]
  expect tab.bounding_box(css(".winter")).x.is_near(plot.x + plot.width * 14.0 / 60.0, 1.0)
  tick = tab.bounding_box(css(".ticks span", text: "0:20"))
  expect (tick.x + tick.width / 2.0).is_near(plot.x + plot.width / 3.0, 1.0)
}

test "a second is marked just if the chart or the climate was changed, or the planet touched" {
  set_time_limit(10m)
  tab = open_first_planet()

  // None of these alters anything.
  for button in ["Showers", "Heat", "Warm"] { tab.click(button) }
  draw(tab, "Dissolve", (25.5, 3.5), (25.5, 9.5))
  tab.press("ctrl+z")
  for out in [0.0, 1.4, 0.7] {
    if out == 0.7 { point_at(tab, (out, 3.0)) } else { click_planet(tab, (out, 3.0)) }
    wait(200ms)
  }

  expect marks(tab).is_empty()
  for time in 0..7 {
    match time {
      0 => draw(tab, "Form", (25.5, 3.5), (25.5, 9.5))
      1 => tab.type("Core heat", "50")
      2 => {
        tab.click("Thaw")
        tab.type("Sky cooling", "50")
      }
      3 => tab.click("Undo")
      4 => tab.click("Redo")
      5 => tab.click("My drawing")
      else => {
        click_planet(tab, (0.7, 3.0))
        wait(500ms)
      }
    }

    hurry(tab, if time % 3 == 0 { 1200ms } else { 900ms })
  }

  expect marks(tab) == [
    "chart at 0:00", "chart at 0:02", "chart at 0:03", "chart at 0:04", "chart at 0:05",
    "climate at 0:01", "climate at 0:02", "touch at 0:06",
  ]

  (plot, touch) = (tab.bounding_box(css(".layers")), tab.bounding_box(css(".deed.by-touch")))
  expect (touch.x + touch.width / 2.0).is_near(plot.x + plot.width / 10.0, 1.0)
}
