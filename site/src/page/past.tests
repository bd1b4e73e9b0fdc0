import test_tabs
import test_tabs { BrowserTab, TestColor, css, wait }
import ../helpers {
  account, before, click_planet, clock, color_at, draw, go_to, hurry, layer_color, ledger, marks,
  middle_of, open_first_planet, point_at, snap_left, start_from, summary, timeline_x,
  twin_of_second_planet, visible_chart, wait_for_readings, watch,
}
import ../rules/survey

with test_tabs

test "the keys, a press and a drag go from moment to moment, and back to the present" {
  set_time_limit(20m)
  tab = open_first_planet()
  hurry(tab, 31s)
  wait_for_readings()
  present = tab.screen()
  expect tab.is_disabled("Now") and not present.contains("past")
  for (key, expected) in [
    ("home", "0:00 | 7.7% | 4,419 K | 190,351,451"),
    ("left", "0:00 | 7.7% | 4,419 K | 190,351,451"),
    ("right", "0:05 | 4.5% | 4,653 K | 111,323,621"),
    ("right", "0:10 | 8.0% | 4,984 K | 196,405,656"),
  ] {
    tab.press_in("Timeline", key)
    expect account(tab) == expected
  }

  expect tab.is_visible("In the past") and tab.has_text(css(".stage"), "This is the past.")
  go_to(tab, 19.0)
  expect clock(tab) == "0:20" and ledger(tab)[0] == 127_465_375

  tab.pointer_down()
  for (time, nearest) in [(12.6, "0:15"), (12.4, "0:10"), (-1.0, "0:00"), (55.0, "0:30")] {
    tab.point_at("Timeline", timeline_x(tab, time), -90.0)
    expect clock(tab) == nearest
  }

  tab.pointer_up()
  tab.point_at("Timeline", timeline_x(tab, 5.0), 40.0)
  expect account(tab) == "0:30 | 1.6% | 5,059 K | 38,113,910"
  for (key, time) in [
    ("right", "0:31"), ("right", "0:31"), ("left", "0:30"), ("left", "0:25"), ("end", "0:31"),
  ] {
    tab.press(key)
    expect clock(tab) == time
  }

  expect tab.screen() == present
}

test "nothing that's done in the past changes the planet, which plays on at its own pace" {
  set_time_limit(20m)
  tab = open_first_planet()
  hurry(tab, 12s)
  tab.click("Pause")
  go_to(tab, 5.0)
  tab.point_at(css(".chart"), 20.5, 3.5)
  tab.pointer_down()
  tab.point_at(css(".chart"), 20.5, 15.5)
  tab.pointer_up()
  tab.press_in(css(".chart"), "enter")
  point_at(tab, (0.7, 3.0))
  tab.pointer_down()
  for key in ["enter", "p", "f", "ctrl+z"] { tab.press(key) }
  wait(10s)
  tab.pointer_up()
  expect account(tab) == "0:05 | 4.5% | 4,653 K | 111,323,621" and summary(tab) == (158, "Showers")
  expect tab.has_text(css(".cell-reading"), "GPa")
  for control in [
    "My drawing", "Thaw", "Sky cooling", "Core heat", "Cold snap", "Pause", "Faster",
  ] {
    expect tab.is_disabled(control)
  }

  tab.click("Now")
  expect clock(tab) == "0:12" and tab.is_disabled("My drawing") and tab.is_focused("Timeline")
  wait(1900ms)
  expect clock(tab) == "0:13"
  wait(100ms)
  expect clock(tab) == "0:14"
  hurry(tab, 6s)
  go_to(tab, 20.0)
  expect clock(tab) == "0:20" and ledger(tab)[0] == 127_465_375 and marks(tab).is_empty()
}

// All that's said of the planet and its settings, and where the dots are.
fn readings(tab: BrowserTab) -> List<Text> {
  dots = tab.bounding_boxes(css(".dot, .probe")).map(dot => "{dot.x} {dot.y} {dot.width}")
  sliders = ["Sky cooling", "Core heat"].map(slider => tab.value(slider))
  tab.texts(css(".weather, .cell-reading p, .slider .number")) + dots + sliders + [account(tab)]
}

// The colors of sixty cells in each view that has no marbling, once the page has played these
// steps.
fn pictures(tab: BrowserTab, steps: Int) -> List<List<TestColor>> {
  ["Heat", "Carbon", "Chart"].map(lens => {
    tab.click(lens)
    watch(tab)
    List.filled_by(60, k => { color_at(tab, middle_of(k * 37 % 256, k % 45, steps)) })
  })
}

fn count_alike(one: [TestColor], other: [TestColor]) -> Int {
  List
    .filled_by(60, k => (one[k].r - other[k].r).abs() + (one[k].g - other[k].g).abs())
    .count(gap => gap < 25)
}

test "a moment is shown just as it was when it was the present, even after the GPU is lost" {
  set_time_limit(20m)
  tab = open_first_planet()
  tab.click("Hot snow")
  tab.type("Sky cooling", "40")
  tab.type("Core heat", "250")
  tab.click("New planet")
  point_at(tab, middle_of(64, 9, 0))
  wait_for_readings()
  (tiles, said, seen) = (visible_chart(tab), readings(tab), pictures(tab, 0))

  tab.click("Thaw")
  draw(tab, "Hold", (3.5, 3.5), (9.5, 9.5))
  for button in ["Blizzard", "Undo"] { tab.click(button) }
  for slider in ["Sky cooling", "Core heat"] { tab.type(slider, "300") }
  hurry(tab, 3s)
  later = pictures(tab, 90)

  tab.lose_gpu(missing_for: 0s)
  tab.press_in("Timeline", "home")
  expect tab.is_disabled("Undo") and tab.is_disabled("Redo")
  for key in ["ctrl+z", "ctrl+z", "ctrl+shift+z", "ctrl+z"] { tab.press(key) }
  point_at(tab, middle_of(64, 9, 90))
  wait(3s)
  expect readings(tab) == said and visible_chart(tab) == tiles and summary(tab).1 == "Hot snow"
  expect marks(tab) == ["chart at 0:00", "climate at 0:00"]

  // The rest are under glitter, which needn't repeat.
  for k, again in pictures(tab, 90) {
    expect count_alike(again, seen[k]) >= 50 and count_alike(again, later[k]) < 45
  }

  tab.click("Now")
  expect summary(tab).1 == "My drawing" and tab.value("Core heat") == "300"
}

test "a second finger that looks back ends the first one's stroke" {
  set_time_limit(10m)
  tab = open_first_planet()
  tab.click("Thaw")
  tab.finger_down(css(".chart"), 3.5, 15.5)
  tab.finger_down("Timeline", 5.0, 40.0, finger: 2)
  tab.finger_move(css(".chart"), 9.5, 15.5)
  expect summary(tab) == (158, "Showers")
  tab.press_in("Timeline", "right")
  tab.finger_move(css(".chart"), 12.5, 15.5)
  expect summary(tab) == (5, "My drawing")
}

test "started from a moment, the planet does just what it did, whatever had been done since" {
  set_time_limit(20m)
  tab = open_first_planet()
  hurry(tab, 31s)
  for button in ["Blizzard", "Stir"] { tab.click(button) }
  tab.type("Sky cooling", "300")
  point_at(tab, (0.7, 3.0))
  tab.pointer_down()
  point_at(tab, (0.7, 4.0))
  tab.pointer_up()
  hurry(tab, 5s)

  // The rest of this tap has to be forgotten.
  tab.click("Cool")
  click_planet(tab, (0.7, 9.0))
  go_to(tab, 10.0)
  expect summary(tab) == (158, "Showers") and tab.value("Sky cooling") == "100"
  tab.click("Start from here")
  expect account(tab) == "0:10 | 8.0% | 4,984 K | 196,405,656" and marks(tab).is_empty()
  hurry(tab, 21s)
  go_to(tab, 30.0)
  expect account(tab) == "0:30 | 1.6% | 5,059 K | 38,113,910"
  expect before(tab) == ["Before 1.6%", "Before 5,059 K"]

  for button in ["Now", "Undo"] { tab.click(button) }
  expect summary(tab) == (424, "Blizzard") and clock(tab) == "0:31"
  expect tab.value("Sky cooling") == "100" and marks(tab) == ["chart at 0:31"]
}

test "Sealed from 0:10 builds a layer that traps warmth, which Before shows" {
  set_time_limit(30m)
  tab = open_first_planet()
  hurry(tab, 61s)
  expect before(tab).is_empty()
  start_from(tab, 10.0)
  tab.click("Sealed")
  hurry(tab, 51s)
  expect before(tab).size == 2
  hurry(tab, 1s)
  expect clock(tab) == "1:02" and before(tab).is_empty()
  go_to(tab, 60.0)
  expect account(tab) == "1:00 | 3.1% | 5,437 K | 76,175,148"
  expect before(tab) == ["Before 2.3%", "Before 4,902 K"] and summary(tab).1 == "Sealed"
  expect layer_color(tab, 30, 43).g > layer_color(tab, 10, 43).g + 60
  expect layer_color(tab, 30, 43).r > layer_color(tab, 10, 43).r + 150
  go_to(tab, 10.0)
  expect summary(tab) == (158, "Showers") and marks(tab) == ["chart at 0:10"]

  // Sealed's downpour raises the top of the scale, and 2.3% is 227 tenths below that.
  expect tab.texts(css(".diamond-axis span")) == ["25%", "0%"]
  faint = (tab.attribute(css(".before-line"), "points") else "").split(' ').list()
  expect faint.size == 62 and faint[60] == "60,227"
  expect tab.attribute(css(".before-casing"), "points") == faint.join(" ")
}

test "a moment has what was left of its snap, and Start from here carries on with just that" {
  set_time_limit(20m)
  tab = open_first_planet()
  hurry(tab, 3s)
  tab.click("Cold snap")
  hurry(tab, 9s)

  // The present's snap waits while other moments' are shown.
  tab.click("Pause")
  for (time, seconds) in [(0.0, none), (5.0, some(8)), (10.0, some(3))] {
    go_to(tab, time)
    wait(1s)
    expect snap_left(tab) == seconds
  }

  for button in ["Now", "Pause"] { tab.click(button) }
  expect snap_left(tab) == 1
  hurry(tab, 3s)
  go_to(tab, 15.0)
  first_run = account(tab)
  expect snap_left(tab) is none

  start_from(tab, 5.0)
  expect snap_left(tab) == 8
  hurry(tab, 10s)
  tab.click("Cold snap")
  go_to(tab, 15.0)
  expect account(tab) == first_run and marks(tab) == ["climate at 0:03", "climate at 0:15"]

  // This moment had no snap, so the present's ends.
  start_from(tab, 0.0)
  expect snap_left(tab) is none and marks(tab).is_empty()
  hurry(tab, 5s)
  go_to(tab, 5.0)
  expect account(tab) == "0:05 | 4.5% | 4,653 K | 111,323,621"
}

// The lit chart, the two sliders, and what's left of a snap.
fn settings_shown(tab: BrowserTab) -> (Text, Text, Int?) {
  (summary(tab).1, tab.texts(css(".slider .number")).join(" "), snap_left(tab))
}

test "a moment's chart, sliders and snap are shown together, and are started from together" {
  set_time_limit(20m)
  tab = open_first_planet()
  tab.click("Two decks")
  tab.type("Sky cooling", "200")
  tab.type("Core heat", "50")
  tab.click("Cold snap")
  hurry(tab, 16s)
  go_to(tab, 15.0)
  expect ledger(tab)[0] == 116_314_350

  for button in ["Now", "Thaw"] { tab.click(button) }
  tab.type("Sky cooling", "0")
  tab.type("Core heat", "300")
  go_to(tab, 5.0)
  expect settings_shown(tab) == ("Two decks", "200% 50%", 5) and ledger(tab)[0] == 222_238_112
  tab.click("Now")
  expect settings_shown(tab) == ("Thaw", "0% 300%", none)

  start_from(tab, 5.0)
  hurry(tab, 11s)
  go_to(tab, 15.0)
  expect account(tab) == "0:15 | 4.7% | 3,429 K | 116,314,350"
  expect before(tab) == ["Before 4.7%", "Before 3,429 K"]
}

test "a moment's drawing lights My drawing only if it's the kept one, and never replaces it" {
  set_time_limit(20m)
  tab = open_first_planet()
  tab.click("Thaw")
  draw(tab, "Form", (3.5, 15.5), (12.5, 15.5))
  hurry(tab, 12s)
  go_to(tab, 10.0)
  expect summary(tab) == (32, "My drawing")
  tab.click("Now")
  draw(tab, "Form", (20.5, 3.5), (20.5, 3.5))
  expect summary(tab) == (37, "My drawing")
  tab.click("Faster")
  go_to(tab, 10.0)
  expect summary(tab) == (32, "")
  tab.click("Start from here")
  wait(1s)
  expect summary(tab) == (32, "") and clock(tab) == "0:10"
  expect tab.attribute("Pause", "aria-pressed") == "true"
  for (button, forming, lit) in [
    ("My drawing", 37, "My drawing"), ("Undo", 32, ""), ("Undo", 37, "My drawing"),
  ] {
    tab.click(button)
    expect summary(tab) == (forming, lit)
  }
}

test "starting from a moment that has the same tiles lights its button, and isn't a change" {
  set_time_limit(10m)
  tab = open_first_planet()
  for ink in ["Form", "Dissolve"] { draw(tab, ink, (25.5, 3.5), (25.5, 3.5)) }
  for button in ["Thaw", "Undo"] { tab.click(button) }
  expect summary(tab) == (158, "My drawing")
  start_from(tab, 0.0)
  expect summary(tab) == (158, "Showers") and tab.is_enabled("Redo") and marks(tab).is_empty()

  // This still undoes the paint, and so restores the drawing that was kept before it.
  for button in ["Undo", "Thaw", "My drawing"] { tab.click(button) }
  expect summary(tab) == (163, "My drawing")
}

test "with no GPU, a moment can still be started from, and is the planet when that's back" {
  set_time_limit(10m)
  tab = open_first_planet()
  hurry(tab, 6s)
  tab.lose_gpu(missing_for: 1s)
  wait(200ms)
  start_from(tab, 5.0)
  expect account(tab) == "0:05 | 4.5% | 4,653 K | 111,323,621"
  wait(3s)
  expect layer_color(tab, 3, 40).g > 40
  hurry(tab, 5s)
  go_to(tab, 10.0)
  expect account(tab) == "0:10 | 8.0% | 4,984 K | 196,405,656"
}

test "New planet, even in the past, starts an empty record by the present's chart and climate" {
  set_time_limit(10m)
  tab = open_first_planet()
  hurry(tab, 6s)
  start_from(tab, 5.0)
  tab.click("Blizzard")
  tab.type("Core heat", "200")
  go_to(tab, 0.0)
  expect before(tab).size == 2 and tab.count(css(".before-line")) == 1
  tab.click("New planet")
  expect clock(tab) == "0:00" and tab.is_disabled("Now") and marks(tab).is_empty()
  expect before(tab).is_empty() and tab.count(css(".before-line")) == 0

  go_to(tab, 5.0)
  expect clock(tab) == "0:00"
    and summary(tab) == (424, "Blizzard")
    and tab.value("Core heat") == "200"
  twin = twin_of_second_planet(tab)
  expect ledger(tab)[0] == survey.count_carbon(twin.mantle).crystal
}

// This takes too long for the gate, so slow/five_minutes.sh runs it.
test "after five minutes the oldest seconds leave the record, and memory stops growing" {
  test_tabs.browser_only()
  set_time_limit(60m)
  tab = open_first_planet()
  empty = tab.memory()
  hurry(tab, 300s)
  full = tab.memory()
  hurry(tab, 22s)

  // These four moments would have added four sixtieths.
  expect clock(tab) == "5:22" and tab.memory() - full < (full - empty) / 60
  tab.press_in("Timeline", "home")
  watch(tab)
  expect clock(tab) == "0:25" and color_at(tab, (0.28, 3.0)).r > 80
  tab.click("Start from here")
  for key in ["left", "left", "home", "right"] {
    tab.press_in("Timeline", key)
    expect clock(tab) == "0:25" and tab.is_disabled("Now") == (key == "right")
  }

  expect before(tab).size == 2 and tab.count(css(".before-line")) == 1
  tab.click("New planet")
  expect clock(tab) == "0:00" and before(tab).is_empty() and tab.count(css(".before-line")) == 0
}
