import test_tabs
import test_tabs { BrowserTab, css, wait }
import ../helpers {
  clock, go_to, hurry, ledger, marks, open_first_planet, open_second_planet, phone,
}

with test_tabs

fn sliders(tab: BrowserTab) -> List<Text> {
  ["Sky cooling", "Core heat"].map(slider => tab.value(slider)) + tab.texts(css(".slider .number"))
}

const usual_sliders: List<Text> = ["100", "100", "100%", "100%"]

// Lands a finger this share of the way along a control, and after a moment moves it by some pixels.
fn swipe(tab: BrowserTab, control: Str, share: F64, way: (F64, F64)) {
  box = tab.bounding_box(control)
  (x, y) = (box.width * share, box.height / 2.0)
  tab.finger_down(control, x, y)
  wait(100ms)
  tab.finger_move(control, x + way.0, y + way.1)
}

test "a swipe up from a slider only scrolls the panel, and a drag along it sets it" {
  set_time_limit(20m)
  tab = open_first_planet(device: phone)
  tab.click("Pause")
  for slider in ["Core heat", "Sky cooling"] {
    tab.scroll_by(css("aside"), 0.0, tab.bounding_box(slider).y - 620.0)
    wait(200ms)
    top = tab.bounding_box(slider).y
    swipe(tab, slider, 0.9, (0.0, -120.0))
    tab.finger_up()
    expect tab.bounding_box(slider).y < top - 90.0 and sliders(tab) == usual_sliders
  }

  hurry(tab, 20s)
  go_to(tab, 20.0)
  expect ledger(tab)[0] == 127_465_375 and marks(tab).is_empty()

  tab.click("Now")
  swipe(tab, "Core heat", 0.35, (140.0, 0.0))
  tab.finger_up()
  expect sliders(tab) == ["100", "300", "100%", "300%"]
  expect marks(tab) == ["climate at {clock(tab)}"]
}

// These all scroll. On the diagonal, Chromium both scrolls and goes on moving a slider.
const scrolling_ways = [(0.0, -90.0), (0.0, 90.0), (-60.0, -60.0), (40.0, 70.0)]

test "no swipe that scrolls the panel changes anything, even for a moment, wherever it begins" {
  set_time_limit(20m)
  tab = open_second_planet(device: phone)
  (panel, shown) = (tab.bounding_box(css("aside")), tab.screen())
  parts = css("aside :is(button, input, [role=slider], h2)")
  for k, part in tab.bounding_boxes(parts) {
    // A wide part is tried at both ends and in every way, and the rest take turns.
    is_wide = part.width > 200.0 and part.height > 20.0
    for turn in (if is_wide { 0 } else { k % 4 })..(if is_wide { 4 } else { k % 4 + 1 }) {
      tab.scroll_by(css("aside"), 0.0, tab.bounding_boxes(parts)[k].y - panel.y - 110.0)
      box = tab.bounding_boxes(parts)[k]
      x = box.x + box.width * (if turn % 2 == 0 { 0.9 } else { 0.1 })
      (y, way) = (box.y + box.height / 2.0 - panel.y, scrolling_ways[turn])

      // The panel's last parts have no room below them.
      down = if y + way.1 < panel.height { way.1 } else { -way.1 }
      tab.finger_down(css("aside"), x, y)
      expect sliders(tab) == usual_sliders
      tab.finger_move(css("aside"), x + way.0, y + down)
      expect sliders(tab) == usual_sliders
      tab.finger_up()
      expect tab.screen() == shown and marks(tab).is_empty()
    }
  }
}

test "a tap, a sideways drag, the mouse and the keys each set a slider, even after a scroll" {
  set_time_limit(20m)
  tab = open_second_planet(device: phone)
  for k, slider in ["Sky cooling", "Core heat"] {
    (setting, width) = (k + 2, tab.bounding_box(slider).width)
    for (means, expected) in [
      ("tap", "280%"), ("keys", "270%"), ("mouse", "20%"), ("nudge", "150%"), ("drag", "0%"),
    ] {
      tab.scroll_by(css("aside"), 0.0, tab.bounding_box(slider).y - 520.0)
      swipe(tab, slider, 0.7, (0.0, 40.0))
      tab.finger_up()
      match means {
        "tap" => tab.finger_down(slider, width * 0.9, 12.0)
        "nudge" => swipe(tab, slider, 0.5, (-4.0, 2.0))
        "drag" => swipe(tab, slider, 0.9, (-width, 30.0))
        "keys" => tab.press_in(slider, "left")
        else => {
          tab.point_at(slider, width * 0.5, 12.0)
          tab.pointer_down()
          tab.point_at(slider, width * 0.1, 60.0)
        }
      }

      // A drag is felt as it goes, but a tap can't be told from a swipe until it lifts.
      if means is "tap" | "nudge" { tab.finger_up() }
      expect (means, sliders(tab)[setting]) == (means, expected)
      if means == "drag" { tab.finger_up() }
      if means == "mouse" { tab.pointer_up() }
      expect "{tab.value(slider)}%" == expected and sliders(tab)[setting] == expected
    }
  }

  expect marks(tab) == ["climate at 0:00"]
}
