// A cold snap on the page. planet/cold_snap.tests has what it does to the cells.
import test_tabs
import test_tabs { BrowserTab, css, wait }
import ../helpers {
  Device, account, before, clock, draw, go_to, hurry, ledger, marks, open_first_planet,
  open_second_planet, snap_left, start_snap_at_35, summary, weather,
}
import ../planet/climate { Climate }
import ../planet/planet { Planet }
import ../planet/presets { Preset }
import ../rules/survey

with test_tabs

// The diamond at 0:15 of a fresh page's planet, given which of its steps were a snap's.
fn diamond_after(is_chilled: fn(Int) -> Bool) -> Int {
  showers = Preset.showers.chart()
  var twin = Planet.stirring(showers, 0)
  for k in 0..450 {
    twin.step(showers, forcing: Climate { is_cold_snap: is_chilled(k) })
  }

  survey.count_carbon(twin.mantle).crystal
}

// At these rates a frame has from no steps to nine, and the snap ends in the middle of one.
test "a snap lasts exactly 300 steps, at any pace and frame rate" {
  set_time_limit(20m)
  (button, frame_rate, time) = each(("Pause", 47, 16s), ("Faster", 13, 6s), ("Faster", 4, 13s))
  tab = open_first_planet()
  tab.click("Cold snap")
  tab.set_frame_rate(frame_rate)
  tab.click(button)
  wait(time)
  expect snap_left(tab) is none and marks(tab) == ["climate at 0:00"]
  go_to(tab, 15.0)
  expect clock(tab) == "0:15" and ledger(tab)[0] == diamond_after(step => step < 300)
}

test "a press calls off the rest of a snap, and the next starts a whole one, and each is marked" {
  set_time_limit(10m)
  tab = open_first_planet()
  var shown = List<Int?>()
  for _ in 0..3 {
    tab.click("Cold snap")
    shown.push(snap_left(tab))
    hurry(tab, 2100ms)
    shown.push(snap_left(tab))
  }

  expect shown == [10, 8, none, none, 10, 8]
  expect marks(tab) == ["climate at 0:00", "climate at 0:02", "climate at 0:04"]
  hurry(tab, 9s)
  go_to(tab, 15.0)
  expect ledger(tab)[0] == diamond_after(step => step < 63 or 126 <= step < 426)
}

test "Undo and a lost GPU leave a snap alone, but New planet or a reload ends it" {
  set_time_limit(10m)
  tab = open_first_planet()
  tab.click("Cold snap")
  expect tab.is_disabled("Undo")
  for button in ["Thaw", "Undo"] { tab.click(button) }
  expect snap_left(tab) == 10 and summary(tab).1 == "Showers"

  tab.lose_gpu(missing_for: 3s)
  tab.click("Pause")
  wait(2s)
  expect snap_left(tab) == 10
  tab.click("New planet")
  expect snap_left(tab) is none and marks(tab).is_empty()
  tab.click("Cold snap")
  expect snap_left(tab) == 10
  tab.reload()
  expect snap_left(tab) is none
}

test "with no GPU, Cold snap is disabled and isn't lit" {
  tab = test_tabs.open_tab("/")
  wait(3s)
  expect tab.is_disabled("Cold snap") and snap_left(tab) is none
}

test "Cold snap can be pressed as soon as the planet is shown, and that's marked" {
  set_time_limit(5m)
  tab = open_first_planet(is_paused: false)
  expect test_tabs.becomes_true(1s, () => tab.is_visible("Timeline"))
  tab.click("Cold snap")
  expect snap_left(tab) == 10 and marks(tab) == ["climate at 0:00"]
}

test "Cold snap doesn't lose a drawing" {
  set_time_limit(5m)
  tab = open_first_planet()
  tab.click("Thaw")
  draw(tab, "Form", (3.5, 15.5), (12.5, 15.5))
  for button in ["Blizzard", "Cold snap", "My drawing"] { tab.click(button) }
  expect summary(tab) == (32, "My drawing") and snap_left(tab) == 10
}

test "Cold snap works by finger and keyboard, and moves nothing as it counts down" {
  set_time_limit(10m)
  tab = open_second_planet(device: Device { width: 320, height: 568 })
  for _ in 0..2 { tab.tap("Cold snap") }
  parts = css("aside :is(h2, button, input)")
  places = tab.bounding_boxes(parts)
  expect snap_left(tab) is none and tab.bounding_box("Cold snap").height >= 36.0
  tab.tap("Cold snap")
  for seconds in [10, 9] {
    expect snap_left(tab) == seconds and tab.bounding_boxes(parts) == places
    expect not tab.overflows_horizontally(css("aside, .snap"))
    hurry(tab, 1s)
  }

  tab.press_in("Cold snap", "enter")
  expect snap_left(tab) is none
  tab.press("space")
  expect snap_left(tab) == 10
}

fn account_at(tab: BrowserTab, time: F64) -> Text {
  go_to(tab, time)
  account(tab)
}

test "a snap at 0:35 brings a downpour by 0:45, and ends by itself with no mark" {
  set_time_limit(30m)
  tab = open_first_planet()
  start_snap_at_35(tab, first_run: 46s)
  expect snap_left(tab) == 10 and weather(tab).starts_with("Cold snap.")
  hurry(tab, 26s)
  expect snap_left(tab) is none and marks(tab) == ["climate at 0:35"]
  expect account_at(tab, 45.0) == "0:45 | 16.9% | 3,731 K | 415,065,162"
  expect before(tab) == ["Before 0.9%", "Before 5,115 K"] and snap_left(tab) is none
  expect account_at(tab, 60.0) == "1:00 | 4.1% | 4,037 K | 100,110,991"
}

test "Pause holds a snap and Faster hurries it, to the same downpour" {
  set_time_limit(30m)
  tab = open_first_planet()
  start_snap_at_35(tab)
  tab.click("Pause")
  wait(3500ms)
  tab.click("Pause")
  expect clock(tab) == "0:38" and snap_left(tab) == 7
  wait(10s)
  expect snap_left(tab) == 7 and tab.texts(css(".slider .number")) == ["100%", "100%"]
  hurry(tab, 7s)
  expect account_at(tab, 45.0) == "0:45 | 16.9% | 3,731 K | 415,065,162"
}

test "a snap that's called off at once leaves the planet to do what it did before" {
  set_time_limit(30m)
  tab = open_first_planet()
  start_snap_at_35(tab, first_run: 46s)
  tab.click("Cold snap")
  expect snap_left(tab) is none and weather(tab).starts_with("Winter.")
  hurry(tab, 11s)
  expect account_at(tab, 45.0) == "0:45 | 0.9% | 5,115 K | 23,319,394"
  expect before(tab) == ["Before 0.9%", "Before 5,115 K"]
}

test "a slider works during a snap, and stays where it's put" {
  set_time_limit(30m)
  tab = open_first_planet()
  start_snap_at_35(tab)
  tab.type("Sky cooling", "0")
  hurry(tab, 11s)
  expect tab.texts(css(".slider .number")) == ["0%", "100%"]
  expect account_at(tab, 45.0) == "0:45 | 17.0% | 3,732 K | 417,459,450"
}

test "a snap makes no diamond under Thaw" {
  set_time_limit(30m)
  tab = open_first_planet()
  start_snap_at_35(tab)
  tab.click("Thaw")
  hurry(tab, 11s)
  expect account_at(tab, 45.0) == "0:45 | 0.0% | 3,753 K | 0"
}

test "New planet in the middle of a snap has none, and no mark" {
  set_time_limit(30m)
  tab = open_first_planet()
  start_snap_at_35(tab)
  tab.click("Pause")
  wait(3s)
  tab.click("New planet")
  expect snap_left(tab) is none and weather(tab).starts_with("Autumn.") and marks(tab).is_empty()
  expect ledger(tab)[0]
    == survey.count_carbon(Planet.stirring(Preset.showers.chart(), 1).mantle).crystal
}
