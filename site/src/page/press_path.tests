import shading { vec2 }
import test_tabs
import test_tabs { wait }
import ../helpers { flick, heat_at, open_second_planet, point_at }

with test_tabs

test "at three o'clock, down the screen is clockwise and leftward is deeper" {
  camera = Camera { window: vec2(900, 600), center: vec2(450, 300), radius: 264 }
  touch = touch_for(:stir, camera, vec2(660, 280), vec2(650, 300))
  expect touch.sector.is_near(64.0, 0.01) and touch.layer.is_near(11.31, 0.01)
  expect touch.along.is_near(4.07, 0.01) and touch.down.is_near(2.04, 0.01)
}

test "a quick drag cools what it passes over between two frames" {
  set_time_limit(10m)
  tab = open_second_planet(chart: "Thaw")
  before = heat_at(tab, (0.7, 0.0))
  point_at(tab, (0.8, 11.0))
  tab.pointer_down()
  wait(100ms)
  point_at(tab, (0.8, 1.0))
  wait(100ms)
  tab.pointer_up()
  expect heat_at(tab, (0.7, 0.0)) < before
}

test "at any frame rate, each stroke is felt all along its path, with the tool that made it" {
  set_time_limit(10m)
  tab = open_second_planet(chart: "Thaw")
  tab.set_frame_rate(each(2, 20))

  // A tap at one o'clock, then a drag from three to five, and one from seven to nine.
  cooled = [(0.8, 1.0), (0.8, 7.0), (0.72, 7.5), (0.7, 8.0), (0.72, 8.5), (0.8, 9.0)]
  warmed = [(0.8, 3.0), (0.72, 3.5), (0.7, 4.0), (0.72, 4.5), (0.8, 5.0)]
  spared = [(0.7, 2.0), (0.7, 6.0), (0.7, 11.0), (0.4, 9.0)]
  spots = cooled.map(spot => (spot, -1.0))
    + warmed.map(spot => (spot, 1.0))
    + spared.map(spot => (spot, 0.0))
  before = spots.map(((spot, _)) => heat_at(tab, spot))
  for (key, from, to) in [("c", 1.0, 1.0), ("w", 3.0, 5.0), ("c", 7.0, 9.0)] {
    tab.press(key)
    flick(tab, from, to)
  }

  for k, (spot, change) in spots {
    expect (heat_at(tab, spot) - before[k]).clamp(-1.0, 1.0) == change
  }
}
