import test_tabs
import test_tabs { BrowserTab, css, wait }
import ./helpers {
  Device, arc, color_at, is_diamond, is_on_screen, open_first_planet, open_page, open_second_planet,
  sideways_phone, tap_planet, wait_for_readings, watch,
}

with test_tabs

test "the core, the clouds, the rings and space are each where they belong" {
  set_time_limit(3m)
  tab = open_first_planet(is_paused: false)
  watch(tab)
  stage = tab.bounding_box(css(".stage canvas"))
  expect (stage.width, stage.height) == (900.0, 600.0)
  expect arc(tab, 0.28, count: 12).all(core => core.r > 80 and core.r > core.b)
  expect arc(tab, 1.04, count: 12).all(cloud => cloud.b > 110 and cloud.b > cloud.r)
  expect color_at(tab, (1.5, 10.0)).b < 60
  expect arc(tab, 1.6, 2.0, 2.4, 20).count(ring => ring.g > 32) >= 5
  expect arc(tab, 1.6, 3.6, 4.0, 20).count(space => space.g < 25) >= 19
}

test "diamonds glitter in the middle depths, and not just under the clouds" {
  set_time_limit(12m)
  tab = open_first_planet(is_paused: false)
  watch(tab, 6s)
  expect arc(tab, 0.6, count: 300).count(is_diamond) >= 5
  expect not arc(tab, 0.96, count: 300).any(is_diamond)
}

test "hot plumes rise from the core" {
  set_time_limit(12m)
  tab = open_first_planet(is_paused: false)
  watch(tab, 3s)
  expect arc(tab, 0.35).count(plume => plume.r > 190 and plume.r > plume.b + 50) >= 10
}

test "the fluid is marbled even where it's well mixed" {
  set_time_limit(12m)
  tab = open_second_planet(chart: "Thaw")
  watch(tab)

  // The cells' own colors change smoothly, so a sharp bend comes from the grain.
  blues = arc(tab, 0.9, count: 600).map(color => Int(color.b))
  bends = List.filled_by(598, k => (blues[k] - 2 * blues[k + 1] + blues[k + 2]).abs())
  expect bends.count(bend => bend >= 5) > 60
}

test "a blizzard buries the core in drifts of diamond" {
  set_time_limit(12m)
  tab = open_first_planet(is_paused: false)
  tab.click("Blizzard")
  tab.click("Faster")
  watch(tab, 5s)
  expect tab.is_visible("Winter. Diamond lies in drifts on the core.")
  expect arc(tab, 0.33).count(drift => drift.b > 170 and drift.b >= drift.r) > 90
}

test "a phone has room for the planet, its buttons and the whole chart" {
  tab = open_page(Device { width: 390, height: 800, has_touch_screen: false })
  expect not tab.overflows_horizontally(css("aside"))
  (stage, chart) = (tab.bounding_box(css(".stage canvas")), tab.bounding_box(css(".chart")))
  expect stage.width == 390.0 and stage.height >= 390.0
  expect stage.y + stage.height <= chart.y and chart.y + chart.height <= 800.0
}

// The share of the whole planet, clouds and all, that has words or buttons over it.
fn covered_share(tab: BrowserTab) -> F64 {
  stage = tab.bounding_box(css(".stage canvas"))
  boxes = tab.bounding_boxes(css(".stage :not(canvas, .mark, footer, .tools)"))
  radius = min(stage.width, stage.height) * 0.44 * 1.055
  points = List
    .filled_by(201 * 201, k => (F64(k / 201 - 100) / 100.0, F64(k % 201 - 100) / 100.0))
    .filter(((x, y)) => x.hypot(y) <= 1.0)
    .map(((x, y)) => (stage.width / 2.0 + x * radius, stage.height / 2.0 + y * radius))
  covered = points.count(((x, y)) => {
    boxes.any(box => 0.0 <= x - box.x <= box.width and 0.0 <= y - box.y <= box.height)
  })

  F64(covered) / F64(points.size)
}

test "a phone held sideways shows nine tenths of the planet, with its controls in reach" {
  set_time_limit(10m)
  tab = open_second_planet(device: sideways_phone)
  stage = tab.bounding_box(css(".stage canvas"))
  expect stage.width >= 327.0 and stage.height == 375.0
  tap_planet(tab, (0.7, 3.0))
  wait_for_readings()
  expect tab.has_text(css(".cell-reading"), "GPa") and is_on_screen(tab, css(".cell-reading"))
  expect covered_share(tab) <= 0.1

  tab.press_in(css(".stage canvas"), "left")
  expect tab.is_visible(css("#stage-keys")) and covered_share(tab) <= 0.1

  for tool in ["Warm", "Stir", "Cool"] {
    tab.tap(tool)
    expect tab.attribute(tool, "aria-pressed") == "true"
  }

  for button in ["Close up", "Whole planet", "About"] {
    expect is_on_screen(tab, button)
    tab.tap(button)
  }

  tab.tap("Close")
}

test "five sideways phones show nine tenths of the planet, with any hint and the longest weather" {
  set_time_limit(40m)
  tab = open_second_planet(device: sideways_phone)
  for button in ["Sealed", "New planet", "Faster"] { tab.click(button) }
  wait(1500ms)
  expect tab.is_visible("Autumn. Heavy diamond rain, over a carbon-rich layer.")
  tab.click("Cold snap")
  expect tab.is_visible("Cold snap. Heavy diamond rain, over a carbon-rich layer.")
  for (width, height) in [(667, 375), (640, 360), (740, 360), (844, 390), (932, 430)] {
    tab.resize(width, height)
    stage = tab.bounding_box(css(".stage canvas"))
    expect stage.width >= F64(width - 340) and stage.height == F64(height)
    expect not tab.overflows_horizontally(css("aside"))
    for tool in ["Cool", "Warm", "Stir"] {
      tab.tap(tool)
      expect covered_share(tab) <= 0.1
    }

    tab.press_in("Timeline", "left")
    expect tab.has_text(css(".stage"), "This is the past.") and covered_share(tab) <= 0.1
    tab.press("right")

    // Each button is whole, big enough for a finger, and clear of the words and the others.
    for zoom in ["Close up", "Whole planet"] {
      tab.tap(zoom)
      parts = tab.bounding_boxes(css(".stage :is(button, hgroup, .tools p)"))
      for k, part in parts {
        expect 0.0 <= part.x <= stage.width - part.width
        expect 0.0 <= part.y <= stage.height - part.height
        expect not parts[..k].any(other => other.overlaps(part))
      }

      expect tab.bounding_boxes(css(".stage button")).all(box => min(box.width, box.height) >= 36.0)
    }
  }
}
