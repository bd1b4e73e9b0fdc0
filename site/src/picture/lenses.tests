import test_tabs
import test_tabs { BrowserTab, TestColor }
import ../helpers { color_at, middle_of, open_second_planet, twin_of_second_planet, watch }
import ../planet/planet { Planet }

// The numbers between 0 and `count` whose colors are far darker than their neighbors'.
fn dark_lines(count: Int, color_of: fn(Int) -> Rgb) -> List<Int> {
  lights = List.filled_by(count + 1, k => color_of(k).r + color_of(k).g + color_of(k).b)
  List
    .filled_by(count - 1, k => k + 1)
    .filter(k => lights[k] < (lights[k - 1] + lights[k + 1]) * 0.3)
}

test "the lines are where the legends say" {
  expect dark_lines(70, k => heat_color(F32(k * 100)))
    == [5, 10, 15, 20, 25, 30, 35, 40, 45, 50, 55, 60, 65]
  expect dark_lines(100, k => carbon_color(F32(k) / 100)) == [5, 15, 25, 35, 45, 55, 65, 75, 85, 95]
}

// How far a pixel is from what the film makes of some light, leaving aside its glow.
fn distance(pixel: TestColor, light: Rgb) -> F32 {
  developed = light.map(amount => (1 - shading.exp(amount * -1.45)).pow(1.12)).to_srgb() * 255
  max(
    abs(developed.r - F32(pixel.r)),
    max(abs(developed.g - F32(pixel.g)), abs(developed.b - F32(pixel.b))),
  )
}

test "the heat's and the carbon's views show each cell's own heat and carbon" with test_tabs {
  set_time_limit(12m)
  tab = open_second_planet()
  twin = twin_of_second_planet(tab)
  for lens in ["Heat", "Carbon"] {
    tab.click(lens)
    watch(tab)
    var matches = 0
    for k in 0..450 {
      (sector, layer) = (k * 37 % 256, k % 45)
      (cell, spot) = (twin.mantle.at(sector, layer), middle_of(sector, layer, 0))
      (kelvins, carbon) = (F32(cell.heat) / 1000, F32(cell.dissolved + cell.crystal) / 1_000_000)
      light = if lens == "Heat" { heat_color(kelvins) } else { carbon_color(carbon) }
      if distance(color_at(tab, spot), light) < 25 { matches += 1 }
    }

    // The rest are under glitter, in the glow of a plume, or blended with an unlike neighbor.
    expect matches > 270
  }
}

// Glitter only adds light, so this needs no allowance for it.
test "the carbon's view counts crystals as carbon" with test_tabs {
  set_time_limit(3m)
  tab = open_second_planet(chart: "Blizzard")
  twin = twin_of_second_planet(tab)
  tab.click("Carbon")
  watch(tab)
  var greens = List<Int>()
  for k in 0..1800 {
    (sector, layer) = (k * 37 % 256, k % 45)
    cell = twin.mantle.at(sector, layer)
    if cell.crystal < 200_000 or cell.dissolved > 50_000 { continue }
    greens.push(color_at(tab, middle_of(sector, layer, 0)).g)
  }

  expect greens.size > 100 and greens.all(green => green > 100)
}

test "with no glitter, each cell shows a heat that's in it or beside it" with test_tabs {
  set_time_limit(10m)
  tab = open_second_planet(chart: "Thaw")
  twin = twin_of_second_planet(tab)
  tab.click("Heat")
  watch(tab)
  for k in 0..450 {
    (sector, layer) = (k * 37 % 256, k % 45)
    nearby = List.filled_by(9, n => ((sector + 255 + n / 3) % 256, max(layer + n % 3 - 1, 0)))
    kelvins = nearby.map(at => twin.mantle.at(at.0, at.1).heat / 1000).sorted()
    lights = List.filled_by(kelvins[8] - kelvins[0] + 1, n => heat_color(F32(kelvins[0] + n)))
    pixel = color_at(tab, middle_of(sector, layer, 0))
    expect lights.any(light => distance(pixel, light) < 25)
  }
}

// The median brightness, from 0 to 765, of cells that have from `low` to `high` percent of carbon.
// A median isn't swayed by the few that glitter.
fn brightness(tab: BrowserTab, twin: Planet, low: Int, high: Int) -> Int {
  cells = List
    .filled_by(256 * 45, k => (k % 256, k / 256))
    .filter(((sector, layer)) => low <= twin.mantle.at(sector, layer).carbon() / 10_000 <= high)
  expect cells.size >= 41
  colors = List.filled_by(41, k => {
    (sector, layer) = cells[k * cells.size / 41]
    color_at(tab, middle_of(sector, layer, 0))
  })

  colors.map(color => color.r + color.g + color.b).sorted()[20]
}

test "in the carbon's view, richer is brighter right up into a carbon-rich layer" with test_tabs {
  set_time_limit(10m)
  tab = open_second_planet(chart: "Sealed")
  twin = twin_of_second_planet(tab)
  tab.click("Carbon")
  watch(tab)
  expect brightness(tab, twin, 70, 100) >= brightness(tab, twin, 43, 46) + 60

  // The colors stop brightening at 70%, above which only the lines tell cells apart.
  tenths = List.filled_by(7, k => brightness(tab, twin, k * 10, k * 10 + 9))
  for k in 1..7 { expect tenths[k] >= tenths[k - 1] + 20 }
}
