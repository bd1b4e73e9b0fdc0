import test_tabs
import test_tabs { BrowserTab, css, wait }
import ../helpers {
  Device, clock, figures, hurry, is_on_screen, middle_of, open_first_planet, open_second_planet,
  phone, tap_planet, timeline_x,
}
import ../planet/planet { Planet }
import ../planet/presets { Preset }

with test_tabs

test "the clock begins at 0:00, stops with Pause and hurries with Faster" {
  set_time_limit(10m)
  tab = open_first_planet()
  wait(2s)
  expect figures(tab) == ["0:00", "7.7%", "4,419 K"]
  tab.click("Pause")
  wait(4900ms)
  expect clock(tab) == "0:04"
  wait(100ms)
  expect figures(tab) == ["0:05", "4.5%", "4,653 K"]

  // The figures are of the whole second, and not of the steps since.
  tab.click("Faster")
  wait(1900ms)
  expect figures(tab) == ["0:10", "8.0%", "4,984 K"]
  tab.click("New planet")
  expect clock(tab) == "0:00"
}

test "at 1280x800, the planet, the chart, the timeline and the carbon total are all in sight" {
  set_time_limit(10m)
  tab = if each(false, true) {
    open_second_planet(device: Device { width: 1280, height: 800 })
  } else {
    open_first_planet()
  }

  tab.resize(1280, 800)
  parts = [css(".stage"), css(".chart"), css(".timeline"), css(".ledger")]
  boxes = parts.map(part => tab.bounding_box(part))
  for k, part in parts {
    expect is_on_screen(tab, part) and not boxes[..k].any(other => other.overlaps(boxes[k]))
  }
}

// What the page should say of a cell of the first new planet, at 0:10.
fn reading_at_ten(sector: Int, layer: Int) -> Text {
  var twin = Planet.stirring(Preset.showers.chart(), 1)
  for _ in 0..300 { twin.step(Preset.showers.chart()) }
  column = twin.mantle.columns[sector]
  "{column.pressure(layer) / 1_000_000} GPa and {(column.cells[layer].heat / 1000).with_commas()} K"
}

fn drag_finger(tab: BrowserTab, from: F64, to: F64) {
  tab.finger_down("Timeline", timeline_x(tab, from), 40.0)
  tab.finger_move("Timeline", timeline_x(tab, to), 40.0)
  tab.finger_up()
}

test "on a phone, the timeline is dragged in sight of the planet, and a tapped cell is read then" {
  set_time_limit(20m)
  tab = open_second_planet(device: phone)
  hurry(tab, 21s)
  expected = reading_at_ten(70, 14)
  for (width, height) in [(390, 664), (667, 375)] {
    tab.resize(width, height)
    tab.scroll_by(css("aside"), 0.0, -2000.0)
    wait(200ms)
    tap_planet(tab, middle_of(70, 14, 630))
    wait(600ms)
    mark = tab.bounding_box(css(".mark"))
    drag_finger(tab, 20.0, 10.0)
    wait(200ms)
    expect clock(tab) == "0:10" and tab.bounding_box(css(".mark")) == mark
    expect tab.has_text(css(".cell-reading"), expected)

    parts = [css(".stage canvas"), css(".layers"), css(".cell-reading"), "Now", "Start from here"]
    boxes = parts.map(part => tab.bounding_box(part))
    for k, part in parts {
      expect is_on_screen(tab, part) and not boxes[..k].any(other => other.overlaps(boxes[k]))
      expect boxes[k].height >= 36.0
    }

    expect not tab.overflows_horizontally(css("aside, .timeline header"))
    tab.tap(if width == 390 { "Now" } else { "Start from here" })
    expect clock(tab) == (if width == 390 { "0:21" } else { "0:10" }) and tab.is_disabled("Now")
  }
}

test "a swipe that scrolls the panel from the timeline doesn't stay in the past" {
  set_time_limit(10m)
  tab = open_second_planet(device: phone)
  tab.scroll_by(css("aside"), 0.0, -2000.0)
  top = tab.bounding_box("Timeline").y
  tab.finger_down("Timeline", 100.0, 80.0)
  tab.finger_move("Timeline", 100.0, 0.0)
  tab.finger_up()
  expect tab.bounding_box("Timeline").y < top and tab.is_disabled("Now")
}
