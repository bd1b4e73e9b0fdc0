import test_tabs
import test_tabs { BrowserTab }
import ../helpers {
  draw, ledger, open_second_planet, play, twin_of_second_planet, visible_chart, wait_for_readings,
}
import ../planet/climate { Climate }
import ../planet/presets { Preset }

with test_tabs

// What the ledger should say of a planet.
fn ledger_of(planet: Planet) -> List<Int> {
  cells = planet.mantle.columns.flat_map(column => column.cells)
  [cells.sum(cell => Int(cell.crystal)), cells.sum(cell => Int(cell.dissolved)), 2_457_600_000]
}

// Lets the paused page play for a second, and steps its twin as often by the chart on the page.
fn play_both(tab: BrowserTab, edit twin: Planet, forcing: Climate = Climate {}) {
  chart = visible_chart(tab)
  for _ in 0..30 { twin.step(chart, forcing: forcing) }
  play(tab, 1s)
}

test "the page's planet keeps step with a twin that follows the chart as it's drawn on" {
  set_time_limit(12m)
  tab = open_second_planet(chart: "Thaw")
  var twin = twin_of_second_planet(tab)

  // The ready-made chart that was last chosen forms nothing.
  draw(tab, "Form", (2.5, 2.5), (22.5, 12.5))
  play_both(tab, edit twin)
  expect ledger(tab) == ledger_of(twin) and ledger(tab)[0] > 0

  tab.click("Hot snow")
  draw(tab, "Hold", (10.5, 0.5), (14.5, 19.5))
  tab.type("Sky cooling", "250")
  tab.type("Core heat", "40")
  play_both(tab, edit twin, forcing: Climate { sky: 2.5, core: 0.4 })
  expect ledger(tab) == ledger_of(twin)

  tab.click("New planet")
  wait_for_readings()
  expect ledger(tab) == ledger_of(Planet.stirring(visible_chart(tab), 2))
}

test "after Undo and Redo, the planet carries on from where it was, by the chart that's restored" {
  set_time_limit(10m)
  tab = open_second_planet(chart: "Thaw")
  var twin = twin_of_second_planet(tab)
  draw(tab, "Form", (2.5, 2.5), (22.5, 12.5))
  drawn = visible_chart(tab)
  play_both(tab, edit twin)
  for (button, restored) in [("Undo", Preset.thaw.chart()), ("Redo", drawn)] {
    tab.click(button)
    expect visible_chart(tab) == restored
    play_both(tab, edit twin)
    expect ledger(tab) == ledger_of(twin)
  }
}
