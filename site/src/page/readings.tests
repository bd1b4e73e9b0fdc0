import test_tabs
import test_tabs { BrowserTab, css, wait }
import ../helpers {
  arc, draw, is_diamond, ledger, middle_of, open_first_planet, open_second_planet, point_at,
  twin_of_second_planet, visible_chart, wait_for_readings, watch,
}

with test_tabs

test "a thaw clears the diamonds from the picture and the ledger, and the total stays" {
  set_time_limit(12m)
  tab = open_first_planet(is_paused: false)
  wait(500ms)
  expect tab.texts(css(".ledger dt")) == ["Diamond", "Dissolved", "Total"]
  expect ledger(tab)[0] > 100_000_000 and ledger(tab)[2] == 2_457_600_000
  expect tab.is_visible("Autumn. Heavy diamond rain.")

  tab.click("Thaw")
  watch(tab, 9s)
  expect ledger(tab) == [0, 2_457_600_000, 2_457_600_000]
  expect tab.is_visible("Autumn. No rain.")
  expect not arc(tab, 0.7, count: 300).any(is_diamond)
}

fn number(tab: BrowserTab, selector: Str, attribute: Str) -> F64 {
  tab.attribute(css(selector), attribute)?.to_float() else panic("no such number")
}

test "pointing at a cell reads it, and finds it on the chart" {
  set_time_limit(3m)
  tab = open_first_planet(is_paused: false)
  point_at(tab, (0.8, 0.0))
  wait(500ms)
  words =
    tab.texts(css(".cell-reading p"))[0].replace(",", "").words().map(word => word.utf8_lossy())
  [pressure, "GPa", "and", heat, "K:", verdict] = words else panic("read {words.join(" ")}")

  // Nine layers are above this one, and most of their carbon has rained out.
  expect 72.0 <= (pressure.to_float() else 0.0) <= 94.0
  expect (number(tab, ".probe", "cy") * 30.0).is_near(pressure.to_float() else 0.0, 1.0)
  expect (number(tab, ".probe", "cx") * 250.0).is_near(heat.to_float() else 0.0, 1.0)
  (x, y) =
    (number(tab, ".probe", "cx").to_int_clamped(), number(tab, ".probe", "cy").to_int_clamped())
  expect tab.count(css(".tile.{verdict.lower_ascii()}[x='{x}'][y='{y}']")) == 1
  expect tab.count(css(".dot[cx='{x}.5'][cy='{y}.5']")) == 1

  for outside in [1.03, 0.2] {
    point_at(tab, (outside, 0.0))
    wait(500ms)
    expect tab.count(css(".probe")) == 0
  }
}

fn whole_percent(parts: Int) -> Int { (parts + 5000) / 10_000 }

test "a reading gives the pressure, heat, verdict and shares of the very cell that's pointed at" {
  set_time_limit(3m)
  tab = open_second_planet()
  twin = twin_of_second_planet(tab)
  draw(tab, "Hold", (0.5, 15.5), (27.5, 15.5))
  shown = visible_chart(tab)
  var verdicts = Set<Text>(), most_diamond = 0
  for (sector, layer) in [
    (0, 0), (255, 12), (20, 20), (64, 15), (64, 24), (100, 30), (190, 18), (200, 47),
  ] {
    point_at(tab, middle_of(sector, layer, 0))
    wait_for_readings()

    cells = twin.mantle.columns[sector].cells
    Cell { dissolved, crystal, heat } = cells[layer]
    pressure = cells[..layer].sum(above => 8_000_000 + 12 * (above.dissolved + above.crystal))
    verdict = shown.at(Tile { row: pressure / 30_000_000, column: heat / 250_000 }).name
    (diamond, both) = (whole_percent(crystal), whole_percent(crystal + dissolved))
    expect tab.texts(css(".cell-reading p")).map(line => line.lower_ascii()) == [
      "{pressure / 1_000_000} gpa and {(heat / 1000).with_commas()} k: {verdict}",
      "{diamond}% diamond, {both - diamond}% dissolved, {100 - both}% fluid",
    ]
    expect number(tab, ".probe", "cx").is_near(F64(heat) / 250_000.0, 0.001)
    expect number(tab, ".probe", "cy").is_near(F64(pressure) / 30_000_000.0, 0.001)
    verdicts.add(verdict)
    most_diamond = max(most_diamond, diamond)
  }

  // The cells that were chosen have to tell the verdicts and the shares apart.
  expect verdicts.size == 3 and most_diamond >= 2
}

test "the dots and the ledger's bar are those of the planet" {
  set_time_limit(3m)
  tab = open_second_planet()
  twin = twin_of_second_planet(tab)
  tiles = survey.census(twin.mantle).sorted_by(((_, count)) => count)
  expect tab.count(css(".dot")) == tiles.size
  sizes =
    tiles.map(((tile, _)) => number(tab, ".dot[cx='{tile.column}.5'][cy='{tile.row}.5']", "r"))
  expect sizes == sizes.sorted() and 0.0 < sizes[0] < sizes[sizes.size - 1] / 2.0

  filled = tab.bounding_box(css(".bar div")).width / tab.bounding_box(css(".bar")).width
  expect filled.is_near(F64(survey.count_carbon(twin.mantle).crystal) / 2_457_600_000.0, 0.001)
}

test "a reading's three shares add up to 100%" {
  set_time_limit(3m)
  tab = open_second_planet()
  for layer in 10..20 {
    point_at(tab, middle_of(64, layer, 0))
    wait_for_readings()
    shares = tab.texts(css(".cell-reading p"))[1].replace("%", "").words()
    expect shares.filter_map(word => word.utf8_lossy().to_int()).sum() == 100
  }
}
