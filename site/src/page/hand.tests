import test_tabs
import test_tabs { css, wait }
import ../helpers { heat_at, open_second_planet, probed_heat, wait_for_readings }

with test_tabs

test "the keyboard can read a cell and cool it" {
  set_time_limit(10m)
  tab = open_second_planet(chart: "Thaw")
  tab.press_in(css(".stage canvas"), "down")
  wait_for_readings()
  before = probed_heat(tab)
  tab.press("enter")
  wait(1s)
  expect probed_heat(tab) < before - 500.0
}

test "with every tool, the keyboard leaves the same planet and reading as the mouse" {
  set_time_limit(20m)
  tool_key = each("c", "w", "s")
  var screens = List<Text>()
  for uses_keys in [true, false] {
    tab = open_second_planet()
    tab.press(tool_key)

    // The hand begins at (450, 120), and each arrow moves it by 10 pixels.
    for k, (key, x, y) in [
      ("down", 450.0, 130.0), ("left", 440.0, 130.0), ("up", 440.0, 120.0), ("up", 440.0, 110.0),
      ("right", 450.0, 110.0),
    ] {
      if uses_keys {
        tab.press_in(css(".stage canvas"), key)
        if k == 0 { tab.key_down("enter") }
      } else {
        tab.point_at(css(".stage canvas"), x, y)
        if k == 0 { tab.pointer_down() }
      }

      wait(200ms)
    }

    if uses_keys { tab.key_up("enter") } else { tab.pointer_up() }

    // A click on Pause would take the pointer off the planet.
    tab.press("p")
    wait(1s)
    tab.press("p")
    wait_for_readings()
    screens.push(tab.screen())
    tab.close()
  }

  expect screens[0] == screens[1] and screens[0].contains(" GPa and ")
}

test "the keyboard zooms in on the cell under the hand, and lets go of it on leaving" {
  set_time_limit(10m)
  tab = open_second_planet(chart: "Thaw")
  for _ in 0..9 { tab.press_in(css(".stage canvas"), "left") }
  wait_for_readings()
  before = probed_heat(tab)
  for _ in 0..3 { tab.press("+") }
  wait(2s)
  expect tab.is_visible("Whole planet") and probed_heat(tab) == before
  for _ in 0..3 { tab.press("-") }
  expect tab.is_visible("Close up")

  tab.key_down("enter")
  tab.press("tab")
  wait(1s)
  expect tab.count(css(".probe")) == 0
  let_go = heat_at(tab, (0.76, 11.1))
  wait(1s)
  expect probed_heat(tab) == let_go
}

test "the right button, which looks around, doesn't touch the planet" {
  set_time_limit(10m)
  tab = open_second_planet(chart: "Thaw")
  before = heat_at(tab, (0.7, 3.0))
  tab.right_click(css(".stage canvas"))
  expect heat_at(tab, (0.7, 3.0)) == before
}
