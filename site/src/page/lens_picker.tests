import test_tabs
import test_tabs { css }
import ../helpers { arc, color_at, open_still_world, open_world, watch }

with test_tabs

test "the chart's view colors the cells at just the pressures that were painted" {
  set_time_limit(3m)
  tab = open_still_world()
  tab.click("Chart")
  expect tab.is_visible("Each cell has the color of its tile on the chart.")

  // This paints from 90 to 180 GPa, which is layers 9 to 17, or from 0.80 of the radius to 0.64.
  tab.point_at(css(".chart"), 0.5, 4.5)
  tab.pointer_down()
  tab.point_at(css(".chart"), 27.5, 4.5)
  tab.pointer_up()
  watch(tab)
  for out in [0.79, 0.655] { expect arc(tab, out).all(color => color.g > 100) }
  for out in [0.815, 0.63] { expect arc(tab, out).all(color => color.g < 60) }
}

test "the heat's view runs from cold clouds to a hot core, and the carbon's finds the plumes" {
  set_time_limit(3m)
  tab = open_world()
  tab.click("Heat")
  watch(tab)
  expect arc(tab, 0.97).all(color => color.r < 90)
  expect arc(tab, 0.33).all(color => color.r > 170)

  tab.click("Carbon")
  watch(tab)
  (plume, rained_out) = (color_at(tab, 0.64, 7.6), color_at(tab, 0.9, 6.0))
  expect plume.g > plume.r and plume.g > 100 and rained_out.g < 70
}
