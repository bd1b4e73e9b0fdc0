import test_tabs
import test_tabs { BrowserTab, css, wait }
import ../helpers {
  PlanetSpot, arc, click_planet, color_at, heat_at, hurry, is_diamond, ledger, open_first_planet,
  open_second_planet, pixel_at, play, point_at, probed_heat, start_from, start_snap_at_35,
  twin_of_second_planet, wait_for_readings, watch,
}
import ../planet/presets { Preset }
import ../rules/survey

with test_tabs

test "holding on a plume turns it into a shower of diamonds" {
  set_time_limit(10m)
  tab = open_first_planet(is_paused: false)
  watch(tab)
  expect color_at(tab, (0.64, 7.6)).r > 180
  expect not arc(tab, 0.62, 7.5, 7.7, 24).any(is_diamond)

  point_at(tab, (0.67, 7.6))
  tab.pointer_down()
  watch(tab, 2s)
  expect arc(tab, 0.62, 7.5, 7.7, 24).any(is_diamond)
  expect arc(tab, 0.62, 7.5, 7.7, 24).all(color => color.b >= color.r)
}

test "one tap with the warm tool lights up the cold shallows, inside a ring" {
  set_time_limit(10m)
  tab = open_second_planet(chart: "Thaw")
  tab.click("Warm")
  expect tab.is_visible("Hold near the core to send up a plume.")
  watch(tab)
  expect color_at(tab, (0.95, 3.0)).r < 90 and color_at(tab, (1.08, 3.0)).r < 90

  click_planet(tab, (0.95, 3.0))
  watch(tab, 300ms)
  expect color_at(tab, (0.95, 3.0)).r > 150 and color_at(tab, (0.95, 9.0)).r < 90
  expect color_at(tab, (1.08, 3.0)).r > 130
}

test "at three o'clock, down the screen is clockwise and leftward is deeper" {
  camera = Camera { window: vec2(900, 600), center: vec2(450, 300), radius: 264 }
  touch = stroke(:stir, camera, vec2(660, 280), vec2(650, 300))
  expect touch.sector.is_near(64.0, 0.01) and touch.layer.is_near(11.31, 0.01)
  expect touch.along.is_near(4.07, 0.01) and touch.down.is_near(2.04, 0.01)
}

test "a drag outward stirs up hotter fluid than a drag inward" {
  set_time_limit(10m)
  var heats = List<F64>()
  for (from, stride) in [(0.35, 0.06), (0.71, -0.06)] {
    tab = open_first_planet(is_paused: false)
    tab.click("Stir")
    point_at(tab, (from, 9.0))
    tab.pointer_down()
    for k in 1..=6 {
      point_at(tab, (from + F64(k) * stride, 9.0))
      wait(100ms)
    }

    tab.pointer_up()
    point_at(tab, (0.5, 9.0))
    wait(1500ms)
    heats.push(probed_heat(tab))
    tab.close()
  }

  expect heats[0] > heats[1] + 250.0
}

// The heat of the cell at a spot, before and after a tool is held on it for two seconds.
fn hold(tab: BrowserTab, held: Str, spot: PlanetSpot) -> (F64, F64) {
  tab.click(held)
  before = heat_at(tab, spot)
  tab.pointer_down()
  wait(2s)
  tab.pointer_up()
  (before, heat_at(tab, spot))
}

test "Cool leaves alone a cell that a snap has made colder than Cool would" {
  set_time_limit(20m)
  tab = open_first_planet()
  start_snap_at_35(tab)
  hurry(tab, 11s)
  start_from(tab, 45.0)
  expect ledger(tab)[0] == 415_065_162
  (before, after) = hold(tab, "Cool", (0.75, 0.0))
  expect before < 800.0 and after == before
}

test "Warm leaves alone a cell that the core has made hotter than Warm would" {
  set_time_limit(20m)
  tab = open_first_planet()
  tab.type("Core heat", "300")
  tab.click("Sealed")
  hurry(tab, 20s)
  (before, after) = hold(tab, "Warm", (0.32, 0.0))
  expect before > 6950.0 and after == before
}

test "two seconds take an ordinary cell to about 1,000 K with Cool, or 5,300 K with Warm" {
  set_time_limit(10m)
  tab = open_first_planet()
  for (held, hour, from, to) in [("Cool", 3.0, 2970.0, 1000.0), ("Warm", 9.0, 1900.0, 5300.0)] {
    (before, after) = hold(tab, held, (0.7, hour))
    expect before.is_near(from, 20.0) and after.is_near(to, 20.0)
  }
}

test "a tap cools the planet even if the next frame is a second away" {
  set_time_limit(10m)
  tab = open_second_planet(chart: "Thaw")
  tab.set_frame_rate(1)
  wait(1s)
  before = heat_at(tab, (0.7, 3.0))
  click_planet(tab, (0.7, 3.0))
  wait(5s)
  expect probed_heat(tab) < before
}

test "a quick drag cools what it passes over between two frames" {
  set_time_limit(10m)
  tab = open_second_planet(chart: "Thaw")
  before = heat_at(tab, (0.7, 0.0))
  point_at(tab, (0.8, 11.0))
  tab.pointer_down()
  wait(100ms)
  point_at(tab, (0.8, 1.0))
  wait(100ms)
  tab.pointer_up()
  expect heat_at(tab, (0.7, 0.0)) < before
}

// Presses at one hour and lets go at another, with no time in between.
fn flick(tab: BrowserTab, from: F64, to: F64) {
  point_at(tab, (0.8, from))
  tab.pointer_down()
  point_at(tab, (0.8, to))
  tab.pointer_up()
}

test "at any frame rate, each stroke is felt all along its path, with the tool that made it" {
  set_time_limit(10m)
  tab = open_second_planet(chart: "Thaw")
  tab.set_frame_rate(each(2, 20))

  // A tap at one o'clock, then a drag from three to five, and one from seven to nine.
  cooled = [(0.8, 1.0), (0.8, 7.0), (0.72, 7.5), (0.7, 8.0), (0.72, 8.5), (0.8, 9.0)]
  warmed = [(0.8, 3.0), (0.72, 3.5), (0.7, 4.0), (0.72, 4.5), (0.8, 5.0)]
  spared = [(0.7, 2.0), (0.7, 6.0), (0.7, 11.0), (0.4, 9.0)]
  spots = cooled.map(spot => (spot, -1.0))
    + warmed.map(spot => (spot, 1.0))
    + spared.map(spot => (spot, 0.0))
  before = spots.map(((spot, _)) => heat_at(tab, spot))
  for (key, from, to) in [("c", 1.0, 1.0), ("w", 3.0, 5.0), ("c", 7.0, 9.0)] {
    tab.press(key)
    flick(tab, from, to)
  }

  for k, (spot, change) in spots {
    expect (heat_at(tab, spot) - before[k]).clamp(-1.0, 1.0) == change
  }
}

test "a flick stirs the planet, and a tap doesn't" {
  set_time_limit(10m)
  end = each(3.0, 4.0)
  tab = open_second_planet()
  start = twin_of_second_planet(tab)
  tab.click("Stir")
  flick(tab, 3.0, end)
  play(tab, 1s)

  var unstirred = start
  for _ in 0..30 { unstirred.step(Preset.showers.chart()) }
  expect (ledger(tab)[0] == survey.count_carbon(unstirred.mantle).crystal) == (end == 3.0)
}

test "a tap on the blank stage, while the GPU is missing, isn't felt when it's back" {
  set_time_limit(10m)
  tab = open_second_planet(chart: "Thaw")
  before = heat_at(tab, (0.8, 3.0))
  tab.lose_gpu(missing_for: 1s)
  wait(500ms)
  flick(tab, 3.0, 3.0)
  wait(3s)
  expect heat_at(tab, (0.8, 3.0)) == before
}

test "the keyboard can read a cell and cool it" {
  set_time_limit(10m)
  tab = open_second_planet(chart: "Thaw")
  tab.press_in(css(".stage canvas"), "down")
  wait_for_readings()
  before = probed_heat(tab)
  tab.press("enter")
  wait(1s)
  expect probed_heat(tab) < before - 500.0
}

test "with every tool, the keyboard leaves the same planet and reading as the mouse" {
  set_time_limit(20m)
  tool_key = each("c", "w", "s")
  var screens = List<Text>()
  for uses_keys in [true, false] {
    tab = open_second_planet()
    tab.press(tool_key)

    // The hand begins at (450, 120), and each arrow moves it by 10 pixels.
    for k, (key, x, y) in [
      ("down", 450.0, 130.0), ("left", 440.0, 130.0), ("up", 440.0, 120.0), ("up", 440.0, 110.0),
      ("right", 450.0, 110.0),
    ] {
      if uses_keys {
        tab.press_in(css(".stage canvas"), key)
        if k == 0 { tab.key_down("enter") }
      } else {
        tab.point_at(css(".stage canvas"), x, y)
        if k == 0 { tab.pointer_down() }
      }

      wait(200ms)
    }

    if uses_keys { tab.key_up("enter") } else { tab.pointer_up() }

    // A click on Pause would take the pointer off the planet.
    tab.press("p")
    wait(1s)
    tab.press("p")
    wait_for_readings()
    screens.push(tab.screen())
    tab.close()
  }

  expect screens[0] == screens[1] and screens[0].contains(" GPa and ")
}

test "the keyboard zooms in on the cell under the hand, and lets go of it on leaving" {
  set_time_limit(10m)
  tab = open_second_planet(chart: "Thaw")
  for _ in 0..9 { tab.press_in(css(".stage canvas"), "left") }
  wait_for_readings()
  before = probed_heat(tab)
  for _ in 0..3 { tab.press("+") }
  wait(2s)
  expect tab.is_visible("Whole planet") and probed_heat(tab) == before
  for _ in 0..3 { tab.press("-") }
  expect tab.is_visible("Close up")

  tab.key_down("enter")
  tab.press("tab")
  wait(1s)
  expect tab.count(css(".probe")) == 0
  let_go = heat_at(tab, (0.76, 11.1))
  wait(1s)
  expect probed_heat(tab) == let_go
}

test "a finger's tap cools the planet, but a pinch doesn't" {
  set_time_limit(10m)
  tab = open_second_planet(chart: "Thaw")
  (before, (x, y)) = (heat_at(tab, (0.7, 3.0)), pixel_at(tab, (0.7, 3.0)))
  tab.finger_down(css(".stage canvas"), x, y)
  tab.finger_down(css(".stage canvas"), x + 20.0, y, finger: 2)
  wait(500ms)
  for finger in [1, 2] { tab.finger_up(finger: finger) }
  expect heat_at(tab, (0.7, 3.0)) == before

  tab.finger_down(css(".stage canvas"), x, y)
  tab.finger_up()
  expect heat_at(tab, (0.7, 3.0)) < before - 500.0
}

test "the right button, which looks around, doesn't touch the planet" {
  set_time_limit(10m)
  tab = open_second_planet(chart: "Thaw")
  before = heat_at(tab, (0.7, 3.0))
  tab.right_click(css(".stage canvas"))
  expect heat_at(tab, (0.7, 3.0)) == before
}
