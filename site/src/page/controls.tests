import test_tabs
import test_tabs { BrowserTab, css, wait }
import ../helpers {
  Device, account, before, clock, draw, go_to, hurry, ledger, marks, open_first_planet,
  open_second_planet, phone, point_at, probed_heat, snap_left, start_snap_at_35, summary,
  wait_for_readings, weather,
}
import ../planet/planet { Planet }
import ../planet/presets { Preset }
import ../rules/survey

with test_tabs

// Stops the planet, and gives the page time to read it.
fn paused_ledger(tab: BrowserTab) -> List<Int> {
  tab.click("Pause")
  wait_for_readings()
  ledger(tab)
}

test "a pause holds the planet still, and a new planet is a different one" {
  set_time_limit(3m)
  tab = open_first_planet(is_paused: false)
  wait(500ms)
  held = paused_ledger(tab)
  wait(1s)
  expect ledger(tab) == held

  tab.click("New planet")
  wait(500ms)
  expect ledger(tab)[0] != held[0] and ledger(tab)[2] == held[2]
}

test "one faster second is the same as three normal ones" {
  set_time_limit(12m)
  var ledgers = List<List<Int>>()
  for (button, time) in [("Pause", 3s), ("Faster", 1s)] {
    tab = open_first_planet(is_paused: false)
    _ = paused_ledger(tab)
    tab.click(button)
    wait(time)
    ledgers.push(paused_ledger(tab))
    tab.close()
  }

  expect ledgers[0] == ledgers[1]
}

test "a colder sky makes more diamond" {
  set_time_limit(12m)
  var diamond = List<Int>()
  for cooling in ["0", "300"] {
    tab = open_first_planet(is_paused: false)
    tab.type("Sky cooling", cooling)
    expect tab.is_visible("{cooling}%")
    wait(3s)
    diamond.push(ledger(tab)[0])
    tab.close()
  }

  expect diamond[1] > diamond[0] * 11 / 10
}

test "it starts paused for someone who prefers less motion" {
  tab = test_tabs.open_blank_tab()
  tab.set_reduced_motion(true)
  tab.visit("/")
  expect tab.attribute("Pause", "aria-pressed") == "true"
}

test "a hotter core warms the cells that lie on it" {
  set_time_limit(3m)
  var heats = List<F64>()
  for setting in ["0", "300"] {
    tab = open_first_planet(is_paused: false)
    tab.type("Core heat", setting)
    point_at(tab, (0.313, 9.0))
    wait(2s)
    heats.push(probed_heat(tab))
    tab.close()
  }

  expect heats[1] > heats[0] + 500.0
}

// The diamond at 0:15 of a fresh page's planet, given which of its steps were a snap's.
fn diamond_after(is_chilled: fn(Int) -> Bool) -> Int {
  showers = Preset.showers.chart()
  var twin = Planet.stirring(showers, 0)
  for k in 0..450 {
    twin.step(showers, forcing: Climate { is_cold_snap: is_chilled(k) })
  }

  survey.count_carbon(twin.mantle).crystal
}

// At these rates a frame has from no steps to nine, and the snap ends in the middle of one.
test "a snap lasts exactly 300 steps, at any pace and frame rate" {
  set_time_limit(20m)
  (button, frame_rate, time) = each(("Pause", 47, 16s), ("Faster", 13, 6s), ("Faster", 4, 13s))
  tab = open_first_planet()
  tab.click("Cold snap")
  tab.set_frame_rate(frame_rate)
  tab.click(button)
  wait(time)
  expect snap_left(tab) is none and marks(tab) == ["climate at 0:00"]
  go_to(tab, 15.0)
  expect clock(tab) == "0:15" and ledger(tab)[0] == diamond_after(step => step < 300)
}

test "a press calls off the rest of a snap, and the next starts a whole one, and each is marked" {
  set_time_limit(10m)
  tab = open_first_planet()
  var shown = List<Int?>()
  for _ in 0..3 {
    tab.click("Cold snap")
    shown.push(snap_left(tab))
    hurry(tab, 2100ms)
    shown.push(snap_left(tab))
  }

  expect shown == [10, 8, none, none, 10, 8]
  expect marks(tab) == ["climate at 0:00", "climate at 0:02", "climate at 0:04"]
  hurry(tab, 9s)
  go_to(tab, 15.0)
  expect ledger(tab)[0] == diamond_after(step => step < 63 or 126 <= step < 426)
}

test "Undo and a lost GPU leave a snap alone, but New planet or a reload ends it" {
  set_time_limit(10m)
  tab = open_first_planet()
  tab.click("Cold snap")
  expect tab.is_disabled("Undo")
  for button in ["Thaw", "Undo"] { tab.click(button) }
  expect snap_left(tab) == 10 and summary(tab).1 == "Showers"

  tab.lose_gpu(missing_for: 3s)
  tab.click("Pause")
  wait(2s)
  expect snap_left(tab) == 10
  tab.click("New planet")
  expect snap_left(tab) is none and marks(tab).is_empty()
  tab.click("Cold snap")
  expect snap_left(tab) == 10
  tab.reload()
  expect snap_left(tab) is none
}

test "with no GPU, Cold snap is disabled and isn't lit" {
  tab = test_tabs.open_tab("/")
  wait(3s)
  expect tab.is_disabled("Cold snap") and snap_left(tab) is none
}

test "Cold snap can be pressed as soon as the planet is shown, and that's marked" {
  set_time_limit(5m)
  tab = open_first_planet(is_paused: false)
  expect test_tabs.becomes_true(1s, () => tab.is_visible("Timeline"))
  tab.click("Cold snap")
  expect snap_left(tab) == 10 and marks(tab) == ["climate at 0:00"]
}

test "Cold snap doesn't lose a drawing" {
  set_time_limit(5m)
  tab = open_first_planet()
  tab.click("Thaw")
  draw(tab, "Form", (3.5, 15.5), (12.5, 15.5))
  for button in ["Blizzard", "Cold snap", "My drawing"] { tab.click(button) }
  expect summary(tab) == (32, "My drawing") and snap_left(tab) == 10
}

test "Cold snap works by finger and keyboard, and moves nothing as it counts down" {
  set_time_limit(10m)
  tab = open_second_planet(device: Device { width: 320, height: 568 })
  for _ in 0..2 { tab.tap("Cold snap") }
  parts = css("aside :is(h2, button, input)")
  places = tab.bounding_boxes(parts)
  expect snap_left(tab) is none and tab.bounding_box("Cold snap").height >= 36.0
  tab.tap("Cold snap")
  for seconds in [10, 9] {
    expect snap_left(tab) == seconds and tab.bounding_boxes(parts) == places
    expect not tab.overflows_horizontally(css("aside, .snap"))
    hurry(tab, 1s)
  }

  tab.press_in("Cold snap", "enter")
  expect snap_left(tab) is none
  tab.press("space")
  expect snap_left(tab) == 10
}

fn account_at(tab: BrowserTab, time: F64) -> Text {
  go_to(tab, time)
  account(tab)
}

test "a snap at 0:35 brings a downpour by 0:45, and ends by itself with no mark" {
  set_time_limit(30m)
  tab = open_first_planet()
  start_snap_at_35(tab, first_run: 46s)
  expect snap_left(tab) == 10 and weather(tab).starts_with("Cold snap.")
  hurry(tab, 26s)
  expect snap_left(tab) is none and marks(tab) == ["climate at 0:35"]
  expect account_at(tab, 45.0) == "0:45 | 16.9% | 3,731 K | 415,065,162"
  expect before(tab) == ["Before 0.9%", "Before 5,115 K"] and snap_left(tab) is none
  expect account_at(tab, 60.0) == "1:00 | 4.1% | 4,037 K | 100,110,991"
}

test "Pause holds a snap and Faster hurries it, to the same downpour" {
  set_time_limit(30m)
  tab = open_first_planet()
  start_snap_at_35(tab)
  tab.click("Pause")
  wait(3500ms)
  tab.click("Pause")
  expect clock(tab) == "0:38" and snap_left(tab) == 7
  wait(10s)
  expect snap_left(tab) == 7 and tab.texts(css(".slider .number")) == ["100%", "100%"]
  hurry(tab, 7s)
  expect account_at(tab, 45.0) == "0:45 | 16.9% | 3,731 K | 415,065,162"
}

test "a snap that's called off at once leaves the planet to do what it did before" {
  set_time_limit(30m)
  tab = open_first_planet()
  start_snap_at_35(tab, first_run: 46s)
  tab.click("Cold snap")
  expect snap_left(tab) is none and weather(tab).starts_with("Winter.")
  hurry(tab, 11s)
  expect account_at(tab, 45.0) == "0:45 | 0.9% | 5,115 K | 23,319,394"
  expect before(tab) == ["Before 0.9%", "Before 5,115 K"]
}

test "a slider works during a snap, and stays where it's put" {
  set_time_limit(30m)
  tab = open_first_planet()
  start_snap_at_35(tab)
  tab.type("Sky cooling", "0")
  hurry(tab, 11s)
  expect tab.texts(css(".slider .number")) == ["0%", "100%"]
  expect account_at(tab, 45.0) == "0:45 | 17.0% | 3,732 K | 417,459,450"
}

test "a snap makes no diamond under Thaw" {
  set_time_limit(30m)
  tab = open_first_planet()
  start_snap_at_35(tab)
  tab.click("Thaw")
  hurry(tab, 11s)
  expect account_at(tab, 45.0) == "0:45 | 0.0% | 3,753 K | 0"
}

test "New planet in the middle of a snap has none, and no mark" {
  set_time_limit(30m)
  tab = open_first_planet()
  start_snap_at_35(tab)
  tab.click("Pause")
  wait(3s)
  tab.click("New planet")
  expect snap_left(tab) is none and weather(tab).starts_with("Autumn.") and marks(tab).is_empty()
  expect ledger(tab)[0]
    == survey.count_carbon(Planet.stirring(Preset.showers.chart(), 1).mantle).crystal
}

fn sliders(tab: BrowserTab) -> List<Text> {
  ["Sky cooling", "Core heat"].map(slider => tab.value(slider)) + tab.texts(css(".slider .number"))
}

const usual_sliders: List<Text> = ["100", "100", "100%", "100%"]

// Lands a finger this share of the way along a control, and after a moment moves it by some pixels.
fn swipe(tab: BrowserTab, control: Str, share: F64, way: (F64, F64)) {
  box = tab.bounding_box(control)
  (x, y) = (box.width * share, box.height / 2.0)
  tab.finger_down(control, x, y)
  wait(100ms)
  tab.finger_move(control, x + way.0, y + way.1)
}

test "a swipe up from a slider only scrolls the panel, and a drag along it sets it" {
  set_time_limit(20m)
  tab = open_first_planet(device: phone)
  tab.click("Pause")
  for slider in ["Core heat", "Sky cooling"] {
    tab.scroll_by(css("aside"), 0.0, tab.bounding_box(slider).y - 620.0)
    wait(200ms)
    top = tab.bounding_box(slider).y
    swipe(tab, slider, 0.9, (0.0, -120.0))
    tab.finger_up()
    expect tab.bounding_box(slider).y < top - 90.0 and sliders(tab) == usual_sliders
  }

  hurry(tab, 20s)
  go_to(tab, 20.0)
  expect ledger(tab)[0] == 127_465_375 and marks(tab).is_empty()

  tab.click("Now")
  swipe(tab, "Core heat", 0.35, (140.0, 0.0))
  tab.finger_up()
  expect sliders(tab) == ["100", "300", "100%", "300%"]
  expect marks(tab) == ["climate at {clock(tab)}"]
}

// These all scroll. On the diagonal, Chromium both scrolls and goes on moving a slider.
const scrolling_ways = [(0.0, -90.0), (0.0, 90.0), (-60.0, -60.0), (40.0, 70.0)]

test "no swipe that scrolls the panel changes anything, even for a moment, wherever it begins" {
  set_time_limit(20m)
  tab = open_second_planet(device: phone)
  (panel, shown) = (tab.bounding_box(css("aside")), tab.screen())
  parts = css("aside :is(button, input, [role=slider], h2)")
  for k, part in tab.bounding_boxes(parts) {
    // A wide part is tried at both ends and in every way, and the rest take turns.
    is_wide = part.width > 200.0 and part.height > 20.0
    for turn in (if is_wide { 0 } else { k % 4 })..(if is_wide { 4 } else { k % 4 + 1 }) {
      tab.scroll_by(css("aside"), 0.0, tab.bounding_boxes(parts)[k].y - panel.y - 110.0)
      box = tab.bounding_boxes(parts)[k]
      x = box.x + box.width * (if turn % 2 == 0 { 0.9 } else { 0.1 })
      (y, way) = (box.y + box.height / 2.0 - panel.y, scrolling_ways[turn])

      // The panel's last parts have no room below them.
      down = if y + way.1 < panel.height { way.1 } else { -way.1 }
      tab.finger_down(css("aside"), x, y)
      expect sliders(tab) == usual_sliders
      tab.finger_move(css("aside"), x + way.0, y + down)
      expect sliders(tab) == usual_sliders
      tab.finger_up()
      expect tab.screen() == shown and marks(tab).is_empty()
    }
  }
}

test "a tap, a sideways drag, the mouse and the keys each set a slider, even after a scroll" {
  set_time_limit(20m)
  tab = open_second_planet(device: phone)
  for k, slider in ["Sky cooling", "Core heat"] {
    (setting, width) = (k + 2, tab.bounding_box(slider).width)
    for (means, expected) in [
      ("tap", "280%"), ("keys", "270%"), ("mouse", "20%"), ("nudge", "150%"), ("drag", "0%"),
    ] {
      tab.scroll_by(css("aside"), 0.0, tab.bounding_box(slider).y - 520.0)
      swipe(tab, slider, 0.7, (0.0, 40.0))
      tab.finger_up()
      match means {
        "tap" => tab.finger_down(slider, width * 0.9, 12.0)
        "nudge" => swipe(tab, slider, 0.5, (-4.0, 2.0))
        "drag" => swipe(tab, slider, 0.9, (-width, 30.0))
        "keys" => tab.press_in(slider, "left")
        else => {
          tab.point_at(slider, width * 0.5, 12.0)
          tab.pointer_down()
          tab.point_at(slider, width * 0.1, 60.0)
        }
      }

      // A drag is felt as it goes, but a tap can't be told from a swipe until it lifts.
      if means is "tap" | "nudge" { tab.finger_up() }
      expect (means, sliders(tab)[setting]) == (means, expected)
      if means == "drag" { tab.finger_up() }
      if means == "mouse" { tab.pointer_up() }
      expect "{tab.value(slider)}%" == expected and sliders(tab)[setting] == expected
    }
  }

  expect marks(tab) == ["climate at 0:00"]
}
