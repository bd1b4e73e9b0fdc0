import test_tabs
import test_tabs { BrowserTab, TestColor, css, wait }
import ../helpers {
  color_at, go_to, hurry, land_finger, ledger, marks, move_finger, open_phone, open_world,
  point_mouse_at, probed_heat, start_from, watch,
}

with test_tabs

fn is_core(color: TestColor) -> Bool { color.r > color.b and color.g < 190 }

fn is_cloud(color: TestColor) -> Bool { color.b > 130 and color.b > color.r + 50 }

test "a close-up has the clouds at the top and the core at the bottom, until the wheel backs away" {
  set_time_limit(3m)
  tab = open_world()
  tab.click("Close up")
  watch(tab, 2s)
  expect is_cloud(tab.color_at(css(".stage canvas"), 450.0, 47.0))
  expect is_core(tab.color_at(css(".stage canvas"), 450.0, 590.0))
  expect tab.is_visible("Whole planet")

  for _ in 0..10 { tab.scroll_by(css(".stage canvas"), 0.0, 200.0) }
  watch(tab, 2s)
  expect is_core(color_at(tab, 0.0, 0.0)) and is_cloud(color_at(tab, 1.04, 9.0))
  expect tab.is_visible("Close up")
}

test "a pinch zooms in" {
  set_time_limit(3m)
  tab = test_tabs.open_blank_tab()
  tab.add_touch_screen()
  tab.resize(390, 800)
  tab.visit("/")
  tab.finger_down(css(".stage canvas"), 170.0, 150.0)
  tab.finger_down(css(".stage canvas"), 220.0, 150.0, finger: 2)
  tab.finger_move(css(".stage canvas"), 320.0, 150.0, finger: 2)
  expect tab.is_visible("Whole planet")
}

// The second finger lands this long after the first. Then they spread, and lift.
fn pinch(tab: BrowserTab, gap: Duration) {
  land_finger(tab, (0.6, 9.0))
  wait(gap)
  land_finger(tab, (0.6, 3.0), finger: 2)
  for finger in [1, 2] {
    move_finger(tab, (0.95, if finger == 1 { 9.0 } else { 3.0 }), finger: finger)
  }

  wait(100ms)
  for finger in [1, 2] { tab.finger_up(finger: finger) }
}

test "a pinch whose fingers land a moment apart only zooms, and a replay stays exact" {
  set_time_limit(20m)
  tab = open_phone(390, 664, is_new_planet: false)
  hurry(tab, 21s)
  for (gap, is_playing) in [(100ms, false), (20ms, false), (100ms, true)] {
    start_from(tab, 10.0)
    tab.set_frame_rate(60)
    wait(100ms)
    if is_playing { tab.press("p") }
    pinch(tab, gap)
    tab.click("Whole planet")
    tab.set_frame_rate(10)
    hurry(tab, 11s)
    go_to(tab, 20.0)
    expect marks(tab).is_empty() and ledger(tab)[0] == 127_465_375
  }
}

fn heat_at(tab: BrowserTab, spot: (F64, F64)) -> F64 {
  point_mouse_at(tab, spot)
  wait(300ms)
  probed_heat(tab)
}

test "a hold that a second finger ends is still felt, and marked" {
  set_time_limit(10m)
  tab = open_phone(390, 664, is_new_planet: false)
  before = heat_at(tab, (0.7, 3.0))
  land_finger(tab, (0.7, 3.0))
  wait(500ms)
  land_finger(tab, (0.7, 9.0), finger: 2)
  for finger in [1, 2] { tab.finger_up(finger: finger) }
  expect heat_at(tab, (0.7, 3.0)) < before - 1000.0 and marks(tab) == ["touch at 0:00"]
}
