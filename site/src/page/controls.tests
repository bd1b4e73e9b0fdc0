import test_tabs
import test_tabs { BrowserTab, wait }
import ../helpers { ledger, open_first_planet, point_at, probed_heat, wait_for_readings }

with test_tabs

// Stops the planet, and gives the page time to read it.
fn paused_ledger(tab: BrowserTab) -> List<Int> {
  tab.click("Pause")
  wait_for_readings()
  ledger(tab)
}

test "a pause holds the planet still, and a new planet is a different one" {
  set_time_limit(3m)
  tab = open_first_planet(is_paused: false)
  wait(500ms)
  held = paused_ledger(tab)
  wait(1s)
  expect ledger(tab) == held

  tab.click("New planet")
  wait(500ms)
  expect ledger(tab)[0] != held[0] and ledger(tab)[2] == held[2]
}

test "one faster second is the same as three normal ones" {
  set_time_limit(12m)
  var ledgers = List<List<Int>>()
  for (button, time) in [("Pause", 3s), ("Faster", 1s)] {
    tab = open_first_planet(is_paused: false)
    _ = paused_ledger(tab)
    tab.click(button)
    wait(time)
    ledgers.push(paused_ledger(tab))
    tab.close()
  }

  expect ledgers[0] == ledgers[1]
}

test "a colder sky makes more diamond" {
  set_time_limit(12m)
  var diamond = List<Int>()
  for cooling in ["0", "300"] {
    tab = open_first_planet(is_paused: false)
    tab.type("Sky cooling", cooling)
    expect tab.is_visible("{cooling}%")
    wait(3s)
    diamond.push(ledger(tab)[0])
    tab.close()
  }

  expect diamond[1] > diamond[0] * 11 / 10
}

test "it starts paused for someone who prefers less motion" {
  tab = test_tabs.open_blank_tab()
  tab.set_reduced_motion(true)
  tab.visit("/")
  expect tab.attribute("Pause", "aria-pressed") == "true"
}

test "a hotter core warms the cells that lie on it" {
  set_time_limit(3m)
  var heats = List<F64>()
  for setting in ["0", "300"] {
    tab = open_first_planet(is_paused: false)
    tab.type("Core heat", setting)
    point_at(tab, (0.313, 9.0))
    wait(2s)
    heats.push(probed_heat(tab))
    tab.close()
  }

  expect heats[1] > heats[0] + 500.0
}
