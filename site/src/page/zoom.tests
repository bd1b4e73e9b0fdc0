import test_tabs
import test_tabs { TestColor, css }
import ../helpers { Device, color_at, open_first_planet, open_page, watch }

with test_tabs

fn is_core(color: TestColor) -> Bool { color.r > color.b and color.g < 190 }

fn is_cloud(color: TestColor) -> Bool { color.b > 130 and color.b > color.r + 50 }

test "a close-up has the clouds at the top and the core at the bottom, until the wheel backs away" {
  set_time_limit(3m)
  tab = open_first_planet(is_paused: false)
  tab.click("Close up")
  watch(tab, 2s)
  expect is_cloud(tab.color_at(css(".stage canvas"), 450.0, 47.0))
  expect is_core(tab.color_at(css(".stage canvas"), 450.0, 590.0))
  expect tab.is_visible("Whole planet")

  for _ in 0..10 { tab.scroll_by(css(".stage canvas"), 0.0, 200.0) }
  watch(tab, 2s)
  expect is_core(color_at(tab, (0.0, 0.0))) and is_cloud(color_at(tab, (1.04, 9.0)))
  expect tab.is_visible("Close up")
}

test "a pinch zooms in" {
  set_time_limit(3m)
  tab = open_page(Device { width: 390, height: 800 })
  tab.finger_down(css(".stage canvas"), 170.0, 150.0)
  tab.finger_down(css(".stage canvas"), 220.0, 150.0, finger: 2)
  tab.finger_move(css(".stage canvas"), 320.0, 150.0, finger: 2)
  expect tab.is_visible("Whole planet")
}
