import test_tabs
import test_tabs { BrowserTab, wait }
import ../helpers {
  PlanetSpot, arc, click_planet, color_at, flick, heat_at, hurry, is_diamond, ledger,
  open_first_planet, open_second_planet, play, point_at, probed_heat, start_from, start_snap_at_35,
  twin_of_second_planet, watch,
}
import ../planet/presets { Preset }
import ../rules/survey

with test_tabs

test "holding on a plume turns it into a shower of diamonds" {
  set_time_limit(10m)
  tab = open_first_planet(is_paused: false)
  watch(tab)
  expect color_at(tab, (0.64, 7.6)).r > 180
  expect not arc(tab, 0.62, 7.5, 7.7, 24).any(is_diamond)

  point_at(tab, (0.67, 7.6))
  tab.pointer_down()
  watch(tab, 2s)
  expect arc(tab, 0.62, 7.5, 7.7, 24).any(is_diamond)
  expect arc(tab, 0.62, 7.5, 7.7, 24).all(color => color.b >= color.r)
}

test "one tap with the warm tool lights up the cold shallows, inside a ring" {
  set_time_limit(10m)
  tab = open_second_planet(chart: "Thaw")
  tab.click("Warm")
  expect tab.is_visible("Hold near the core to send up a plume.")
  watch(tab)
  expect color_at(tab, (0.95, 3.0)).r < 90 and color_at(tab, (1.08, 3.0)).r < 90

  click_planet(tab, (0.95, 3.0))
  watch(tab, 300ms)
  expect color_at(tab, (0.95, 3.0)).r > 150 and color_at(tab, (0.95, 9.0)).r < 90
  expect color_at(tab, (1.08, 3.0)).r > 130
}

// The heat of the cell at a spot, before and after a tool is held on it.
fn hold(tab: BrowserTab, held: Str, spot: PlanetSpot, time: Duration = 2s) -> (F64, F64) {
  tab.click(held)
  before = heat_at(tab, spot)
  tab.pointer_down()
  wait(time)
  tab.pointer_up()
  (before, heat_at(tab, spot))
}

test "Cool leaves alone a cell that a snap has made colder than Cool would" {
  set_time_limit(20m)
  tab = open_first_planet()
  start_snap_at_35(tab)
  hurry(tab, 11s)
  start_from(tab, 45.0)
  expect ledger(tab)[0] == 415_065_162
  (before, after) = hold(tab, "Cool", (0.75, 0.0))
  expect before < 800.0 and after == before
}

test "Warm leaves alone a cell that the core has made hotter than Warm would" {
  set_time_limit(20m)
  tab = open_first_planet()
  tab.type("Core heat", "300")
  tab.click("Sealed")
  hurry(tab, 20s)
  (before, after) = hold(tab, "Warm", (0.32, 0.0))
  expect before > 6950.0 and after == before
}

test "two seconds take an ordinary cell to about 1,000 K with Cool, or 5,300 K with Warm" {
  set_time_limit(10m)
  tab = open_first_planet()
  for (held, hour, from, to) in [("Cool", 3.0, 2970.0, 1000.0), ("Warm", 9.0, 1900.0, 5300.0)] {
    (before, after) = hold(tab, held, (0.7, hour))
    expect before.is_near(from, 20.0) and after.is_near(to, 20.0)
  }
}

test "Cool and Warm each have a goal for the top layer and one for the bottom, and move no carbon" {
  set_time_limit(10m)
  tab = open_first_planet()
  for (held, spot, goal) in [
    ("Cool", (0.99, 9.0), 300.0), ("Cool", (0.312, 9.0), 2650.0), ("Warm", (0.99, 3.0), 4600.0),
    ("Warm", (0.312, 3.0), 6950.0),
  ] {
    expect hold(tab, held, spot, time: 3s).1.is_near(goal, 30.0)
  }

  expect ledger(tab)[0] == 190_351_451
}

test "a drag outward stirs up hotter fluid than a drag inward" {
  set_time_limit(10m)
  var heats = List<F64>()
  for (from, stride) in [(0.35, 0.06), (0.71, -0.06)] {
    tab = open_first_planet(is_paused: false)
    tab.click("Stir")
    point_at(tab, (from, 9.0))
    tab.pointer_down()
    for k in 1..=6 {
      point_at(tab, (from + F64(k) * stride, 9.0))
      wait(100ms)
    }

    tab.pointer_up()
    point_at(tab, (0.5, 9.0))
    wait(1500ms)
    heats.push(probed_heat(tab))
    tab.close()
  }

  expect heats[0] > heats[1] + 250.0
}

test "a flick stirs the planet, and a tap doesn't" {
  set_time_limit(10m)
  end = each(3.0, 4.0)
  tab = open_second_planet()
  start = twin_of_second_planet(tab)
  tab.click("Stir")
  flick(tab, 3.0, end)
  play(tab, 1s)

  var unstirred = start
  for _ in 0..30 { unstirred.step(Preset.showers.chart()) }
  expect (ledger(tab)[0] == survey.count_carbon(unstirred.mantle).crystal) == (end == 3.0)
}
