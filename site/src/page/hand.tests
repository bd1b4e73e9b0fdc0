import test_tabs
import test_tabs { wait }
import ../helpers { arc, color_at, is_diamond, open_still_world, open_world, point_at, watch }

with test_tabs

test "holding on a plume turns it into a shower of diamonds" {
  set_time_limit(3m)
  tab = open_world()
  watch(tab)
  expect color_at(tab, 0.64, 7.6).r > 180
  expect not arc(tab, 0.62, 7.5, 7.7, 24).any(is_diamond)

  point_at(tab, 0.67, 7.6)
  tab.pointer_down()
  watch(tab, 2s)
  expect arc(tab, 0.62, 7.5, 7.7, 24).any(is_diamond)
  expect arc(tab, 0.62, 7.5, 7.7, 24).all(color => color.b >= color.r)
}

test "one tap with the warm tool lights up the cold shallows, inside a ring" {
  set_time_limit(3m)
  tab = open_still_world()
  tab.click("Warm")
  expect tab.is_visible("Hold near the core to send up a plume.")
  watch(tab)
  expect color_at(tab, 0.95, 3.0).r < 90 and color_at(tab, 1.08, 3.0).r < 90

  point_at(tab, 0.95, 3.0)
  tab.pointer_down()
  tab.pointer_up()
  watch(tab, 300ms)
  expect color_at(tab, 0.95, 3.0).r > 150 and color_at(tab, 0.95, 9.0).r < 90
  expect color_at(tab, 1.08, 3.0).r > 130
}
