import test_tabs
import test_tabs { BrowserTab, TestColor, css, wait }
import ../helpers {
  clock, color_at, draw, figures, go_to, hurry, ledger, marks, middle_of, open_paused, point_at,
  summary, timeline_x, visible_chart, watch,
}

with test_tabs

// The clock, the two figures and the ledger's diamond. The carbon has to add up too.
fn account(tab: BrowserTab) -> Text {
  [diamond, dissolved, total] = ledger(tab) else panic("no ledger")
  expect diamond + dissolved == 2_457_600_000 and total == 2_457_600_000
  (figures(tab) + [diamond.with_commas()]).join(" | ")
}

test "the keys, a press and a drag go from moment to moment, and back to the present" {
  set_time_limit(20m)
  tab = open_paused()
  hurry(tab, 31s)
  wait(400ms)
  present = tab.screen()
  expect tab.is_disabled("Now") and not present.contains("past")
  for (key, expected) in [
    ("home", "0:00 | 7.7% | 4,419 K | 190,351,451"),
    ("left", "0:00 | 7.7% | 4,419 K | 190,351,451"),
    ("right", "0:05 | 4.5% | 4,653 K | 111,323,621"),
    ("right", "0:10 | 8.0% | 4,984 K | 196,405,656"),
  ] {
    tab.press_in("Timeline", key)
    expect account(tab) == expected
  }

  expect tab.is_visible("In the past") and tab.has_text(css(".stage"), "This is the past.")
  go_to(tab, 19.0)
  expect clock(tab) == "0:20" and ledger(tab)[0] == 127_465_375

  tab.pointer_down()
  for (time, nearest) in [(12.6, "0:15"), (12.4, "0:10"), (-1.0, "0:00"), (55.0, "0:30")] {
    tab.point_at("Timeline", timeline_x(tab, time), -90.0)
    expect clock(tab) == nearest
  }

  tab.pointer_up()
  tab.point_at("Timeline", timeline_x(tab, 5.0), 40.0)
  expect account(tab) == "0:30 | 1.6% | 5,059 K | 38,113,910"
  for (key, time) in [
    ("right", "0:31"), ("right", "0:31"), ("left", "0:30"), ("left", "0:25"), ("end", "0:31"),
  ] {
    tab.press(key)
    expect clock(tab) == time
  }

  expect tab.screen() == present
}

test "nothing that's done in the past changes the planet, which plays on at its own pace" {
  set_time_limit(20m)
  tab = open_paused()
  hurry(tab, 12s)
  tab.click("Pause")
  go_to(tab, 5.0)
  tab.point_at(css(".chart"), 20.5, 3.5)
  tab.pointer_down()
  tab.point_at(css(".chart"), 20.5, 15.5)
  tab.pointer_up()
  tab.press_in(css(".chart"), "enter")
  point_at(tab, 0.7, 3.0)
  tab.pointer_down()
  for key in ["enter", "p", "f", "ctrl+z"] { tab.press(key) }
  wait(10s)
  tab.pointer_up()
  expect account(tab) == "0:05 | 4.5% | 4,653 K | 111,323,621" and summary(tab) == (158, "Showers")
  expect tab.has_text(css(".cell-reading"), "GPa")
  for control in ["My drawing", "Thaw", "Sky cooling", "Core heat", "Pause", "Faster"] {
    expect tab.is_disabled(control)
  }

  tab.click("Now")
  expect clock(tab) == "0:12" and tab.is_disabled("My drawing") and tab.is_focused("Timeline")
  wait(1900ms)
  expect clock(tab) == "0:13"
  wait(100ms)
  expect clock(tab) == "0:14"
  hurry(tab, 6s)
  go_to(tab, 20.0)
  expect clock(tab) == "0:20" and ledger(tab)[0] == 127_465_375 and marks(tab).is_empty()
}

// All that's said of the planet and its settings, and where the dots are.
fn readings(tab: BrowserTab) -> List<Text> {
  dots = tab.bounding_boxes(css(".dot, .probe")).map(dot => "{dot.x} {dot.y} {dot.width}")
  sliders = ["Sky cooling", "Core heat"].map(slider => tab.value(slider))
  tab.texts(css(".weather, .cell-reading p, .slider .number")) + dots + sliders + [account(tab)]
}

// The colors of sixty cells in each view that has no marbling, once the page has played these
// steps.
fn pictures(tab: BrowserTab, steps: Int) -> List<List<TestColor>> {
  ["Heat", "Carbon", "Chart"].map(lens => {
    tab.click(lens)
    watch(tab)
    List.filled_by(60, k => {
      (out, hour) = middle_of(k * 37 % 256, k % 45, steps)
      color_at(tab, out, hour)
    })
  })
}

fn count_alike(one: [TestColor], other: [TestColor]) -> Int {
  List
    .filled_by(60, k => (one[k].r - other[k].r).abs() + (one[k].g - other[k].g).abs())
    .count(gap => gap < 25)
}

fn point_at_cell(tab: BrowserTab, steps: Int) {
  (out, hour) = middle_of(64, 9, steps)
  point_at(tab, out, hour)
}

test "a moment is shown just as it was when it was the present, even after the GPU is lost" {
  set_time_limit(20m)
  tab = open_paused()
  tab.click("Hot snow")
  tab.type("Sky cooling", "40")
  tab.type("Core heat", "250")
  tab.click("New planet")
  point_at_cell(tab, 0)
  wait(400ms)
  (tiles, said, seen) = (visible_chart(tab), readings(tab), pictures(tab, 0))

  tab.click("Thaw")
  draw(tab, "Hold", (3.5, 3.5), (9.5, 9.5))
  for button in ["Blizzard", "Undo"] { tab.click(button) }
  for slider in ["Sky cooling", "Core heat"] { tab.type(slider, "300") }
  hurry(tab, 3s)
  later = pictures(tab, 90)

  tab.lose_gpu(missing_for: 0s)
  tab.press_in("Timeline", "home")
  expect tab.is_disabled("Undo") and tab.is_disabled("Redo")
  for key in ["ctrl+z", "ctrl+z", "ctrl+shift+z", "ctrl+z"] { tab.press(key) }
  point_at_cell(tab, 90)
  wait(3s)
  expect readings(tab) == said and visible_chart(tab) == tiles and summary(tab).1 == "Hot snow"
  expect marks(tab) == ["chart at 0:00", "climate at 0:00"]

  // The rest are under glitter, which needn't repeat.
  for k, again in pictures(tab, 90) {
    expect count_alike(again, seen[k]) >= 50 and count_alike(again, later[k]) < 45
  }

  tab.click("Now")
  expect summary(tab).1 == "My drawing" and tab.value("Core heat") == "300"
}

test "looking back in the middle of a tap, and zooming there, leaves the same planet" {
  set_time_limit(20m)
  var accounts = List<Text>()
  for looks_back in [true, false] {
    tab = open_paused()
    tab.click("Pause")
    point_at(tab, 0.64, 7.6)
    tab.pointer_down()
    tab.pointer_up()
    wait(100ms)
    if looks_back {
      tab.press_in("Timeline", "home")
      wait(100ms)
      tab.click("Close up")
      wait(1s)
      expect tab.is_visible("Whole planet")
      tab.click("Now")
    }

    wait(1s)
    tab.click("Pause")
    wait(400ms)
    accounts.push(account(tab))
    tab.close()
  }

  expect accounts[0] == accounts[1]
}

test "a second finger that looks back ends the first one's stroke" {
  set_time_limit(10m)
  tab = open_paused()
  tab.click("Thaw")
  tab.finger_down(css(".chart"), 3.5, 15.5)
  tab.finger_down("Timeline", 5.0, 40.0, finger: 2)
  tab.finger_move(css(".chart"), 9.5, 15.5)
  expect summary(tab) == (158, "Showers")
  tab.press_in("Timeline", "right")
  tab.finger_move(css(".chart"), 12.5, 15.5)
  expect summary(tab) == (5, "My drawing")
}
