import test_tabs
import test_tabs { css, wait }
import ../helpers { clock, figures, hurry, is_on_screen, open_paused }

with test_tabs

test "the clock begins at 0:00, stops with Pause and hurries with Faster" {
  set_time_limit(10m)
  tab = open_paused()
  wait(2s)
  expect figures(tab) == ["0:00", "7.7%", "4,419 K"]
  tab.click("Pause")
  wait(4900ms)
  expect clock(tab) == "0:04"
  wait(100ms)
  expect figures(tab) == ["0:05", "4.5%", "4,653 K"]

  // The figures are of the whole second, and not of the steps since.
  tab.click("Faster")
  wait(1900ms)
  expect figures(tab) == ["0:10", "8.0%", "4,984 K"]
  tab.click("New planet")
  expect clock(tab) == "0:00"
}

test "at 1280x800, the planet, the chart, the timeline and the carbon total are all in sight" {
  set_time_limit(10m)
  tab = open_paused()
  tab.resize(1280, 800)
  parts = [css(".stage"), css(".chart"), css(".timeline"), css(".ledger")]
  boxes = parts.map(part => tab.bounding_box(part))
  for k, part in parts {
    expect is_on_screen(tab, part) and not boxes[..k].any(other => other.overlaps(boxes[k]))
  }
}
