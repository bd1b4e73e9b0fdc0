import json
import random
import test_tabs
import test_tabs { BrowserTab, css, open_tab }
import ../helpers {
  click_at, draw, ledger, open_first_planet, summary, visible_chart, wait_for_readings,
}
import ./chart_editor { label_of }

with test_tabs

fn draw_line_on_thaw(tab: BrowserTab) {
  tab.click("Thaw")
  draw(tab, "Form", (3.5, 15.5), (12.5, 15.5))
}

test "undoing a stray tap on a ready-made chart brings back the drawing that it replaced" {
  tab = open_tab("/")
  draw_line_on_thaw(tab)
  expect summary(tab) == (32, "My drawing")
  tab.click("Blizzard")
  expect summary(tab) == (424, "Blizzard")
  click_at(tab, css(".chart"), 26.5, 3.5)
  expect summary(tab) == (429, "My drawing")
  tab.click("Undo")
  expect summary(tab) == (424, "Blizzard")
  tab.reload()
  tab.click("My drawing")
  expect summary(tab) == (32, "My drawing")
}

test "a tap that alters no tile isn't a change, and doesn't replace the drawing" {
  tab = open_tab("/")
  draw_line_on_thaw(tab)
  tab.click("Blizzard")
  click_at(tab, css(".chart"), 3.5, 5.5)
  expect summary(tab) == (424, "Blizzard")
  tab.click("Undo")
  expect summary(tab) == (32, "My drawing")
}

test "Undo goes back through strokes and choices to the start, and a new change empties Redo" {
  tab = open_tab("/")
  expect summary(tab) == (158, "Showers") and tab.is_disabled("Undo") and tab.is_disabled("Redo")
  draw_line_on_thaw(tab)
  click_at(tab, css(".chart"), 20.5, 3.5)
  expect summary(tab) == (37, "My drawing")
  for (button, forming, lit) in [
    ("Undo", 32, "My drawing"), ("Undo", 0, "Thaw"), ("Undo", 158, "Showers"), ("Redo", 0, "Thaw"),
    ("Redo", 32, "My drawing"),
  ] {
    tab.click(button)
    expect summary(tab) == (forming, lit)
    expect tab.is_disabled("My drawing") == (lit != "My drawing")
    expect tab.is_disabled("Undo") == (lit == "Showers") and tab.is_enabled("Redo")
  }

  tab.click("Blizzard")
  expect tab.is_disabled("Redo")
}

test "the last hundred changes can be undone and redone" {
  set_time_limit(10m)
  tab = open_tab("/")
  tab.click("Thaw")
  tab.focus(css(".chart"))
  for way in ["left", "right", "left", "right", "left", "right", "left", "right", "left", "right"] {
    for k in 0..10 {
      tab.press("enter")
      tab.press(if k < 9 { way } else { "down" })
    }
  }

  expect summary(tab) == (100, "My drawing")
  for _ in 0..100 { tab.press("ctrl+z") }
  expect summary(tab) == (0, "Thaw")
  for _ in 0..100 { tab.press("ctrl+shift+z") }
  expect summary(tab) == (100, "My drawing")
}

test "the keys still work when the button that had the focus has nothing left to do" {
  tab = open_tab("/")
  draw_line_on_thaw(tab)
  for _ in 0..2 { tab.click("Undo") }
  tab.press("ctrl+shift+z")
  expect summary(tab) == (0, "Thaw")
}

test "a stroke that begins where it alters nothing is still one change" {
  tab = open_tab("/")
  tab.click("Blizzard")
  draw(tab, "Form", (3.5, 5.5), (26.5, 5.5))
  expect summary(tab).0 > 424
  tab.click("Undo")
  expect summary(tab) == (424, "Blizzard") and tab.is_disabled("My drawing")
}

test "Undo in the middle of a stroke takes it back and ends it" {
  tab = open_tab("/")
  tab.click("Thaw")
  tab.point_at(css(".chart"), 3.5, 15.5)
  tab.pointer_down()
  tab.point_at(css(".chart"), 12.5, 15.5)
  tab.press("ctrl+z")
  tab.point_at(css(".chart"), 20.5, 15.5)
  tab.pointer_up()
  expect summary(tab) == (0, "Thaw") and tab.is_disabled("My drawing")
  tab.click("Redo")
  expect summary(tab) == (32, "My drawing")
}

test "Undo and Redo leave alone a drawing that another tab has made since" {
  (tab, other) = (open_tab("/"), open_tab("/"))
  for page in [tab, other] { page.click("Thaw") }
  tab.press_in(css(".chart"), "enter")
  for key in ["enter", "left", "enter"] { other.press_in(css(".chart"), key) }
  for (button, forming) in [("Undo", 0), ("Undo", 158), ("Redo", 0), ("Redo", 1)] {
    tab.click(button)
    expect summary(tab).0 == forming
    expect json.try_decode<Chart>(tab.stored(:local, "drawing") else "") == visible_chart(other)
  }
}

test "after Undo has left no drawing, another tab's next one is offered" {
  (tab, other) = (open_tab("/"), open_tab("/"))
  for page in [tab, other] { page.click("Thaw") }
  for key in ["enter", "ctrl+z"] { tab.press_in(css(".chart"), key) }
  expect tab.is_disabled("My drawing") and other.is_disabled("My drawing")
  for key in ["enter", "left", "enter"] { other.press_in(css(".chart"), key) }
  tab.click("My drawing")
  expect summary(tab) == (2, "My drawing")
}

test "Undo and Redo restore the drawing even if the browser has no room for it" {
  tab = open_tab("/")
  tab.set_storage_full(true)
  tab.click("Thaw")
  for key in ["enter", "left", "enter", "ctrl+z", "ctrl+z"] { tab.press_in(css(".chart"), key) }
  expect tab.is_disabled("My drawing")
  for button in ["Redo", "Blizzard", "My drawing"] { tab.click(button) }
  expect summary(tab) == (1, "My drawing")
}

test "one Ctrl+Z takes back two fingers' strokes, and leaves the zoom and the planet alone" {
  set_time_limit(10m)
  tab = open_first_planet(is_paused: false)
  for button in ["Pause", "Thaw"] { tab.click(button) }
  wait_for_readings()
  before = ledger(tab)
  tab.finger_down(css(".chart"), 3.5, 3.5)
  tab.finger_down(css(".chart"), 20.5, 15.5, finger: 2)
  tab.finger_move(css(".chart"), 5.5, 3.5)
  tab.finger_move(css(".chart"), 23.5, 15.5, finger: 2)
  for finger in [1, 2] { tab.finger_up(finger: finger) }
  expect tab.count(css(".tile.form")) == 25
  for preset in [Preset.thaw, :showers] {
    tab.press("ctrl+z")
    wait_for_readings()
    expect visible_chart(tab) == preset.chart()
    expect tab.attribute(preset.label, "aria-pressed") == "true"
    expect tab.is_visible("Close up") and ledger(tab) == before
  }
}

// A plain model of the editor: each state that it has been in, and which of them it's in now.
data State { tiles: Chart, lit: Text, kept: Chart? }
data Model { states: List<State>, at: Int = 0 }

fn Model.new(kept: Chart?) -> Model {
  Model { states: [State { tiles: Preset.showers.chart(), lit: "Showers", kept }] }
}

fn Model.now(self) -> State { @states[@at] }

fn Model.change(edit self, next: State) {
  @states.truncate(@at + 1)
  @states.push(next)
  @at += 1
}

fn Model.choose(edit self, lit: Str, tiles: Chart) {
  if lit != @now().lit { @change(State { ..@now(), tiles, lit }) }
}

fn Model.paint(edit self, painted: [(Int, Int)], verdict: Verdict) {
  var tiles = @now().tiles
  for (column, row) in painted { tiles.paint(Tile { row, column }, verdict) }
  if tiles != @now().tiles { @change(State { tiles, lit: "My drawing", kept: tiles }) }
}

fn dot_at(x: Int, y: Int) -> List<(Int, Int)> {
  [(x, y), (x - 1, y), (x + 1, y), (x, y - 1), (x, y + 1)]
}

// This looks at every tile in one question, which is far quicker than `visible_chart`.
fn shows(tab: BrowserTab, tiles: Chart) -> Bool {
  selectors = List.filled_by(560, k => {
    ".{tiles.at(Tile { row: k / 28, column: k % 28 }).name}[x='{k % 28}'][y='{k / 28}']"
  })

  tab.count(css(selectors.join(","))) == 560
}

type Move = preset | my_drawing | click | two_fingers | enter | undo | redo | new_planet | reload

test "whatever is done to the chart, Undo and Redo go through just the states that it was in" {
  set_time_limit(10m)
  var dice = random.new(each(1, 2, 3))
  tab = open_tab("/")
  var model = Model(none)

  // Undo and Redo come up more often than the rest, so that there are runs of them.
  moves = Move.all[..] + [Move.undo, :undo, :undo, :undo, :redo, :redo, :preset, :click]
  for _ in 0..80 {
    (x, verdict) = ([3, 24][dice.below(2)], [Verdict.form, :dissolve][dice.below(2)])
    match moves[dice.below(moves.size)] {
      :preset => {
        choice = [Preset.thaw, :blizzard][dice.below(2)]
        tab.click(choice.label)
        model.choose(choice.label, choice.chart())
      }
      :my_drawing => if model.now().kept is some(kept) {
        tab.click("My drawing")
        model.choose("My drawing", kept)
      }
      :click => {
        tab.click(label_of(verdict))
        click_at(tab, css(".chart"), F64(x) + 0.5, 3.5)
        model.paint(dot_at(x, 3), verdict)
      }
      :two_fingers => {
        tab.click(label_of(verdict))
        tab.finger_down(css(".chart"), F64(x) + 0.5, 3.5)
        tab.finger_down(css(".chart"), 12.5, 15.5, finger: 2)
        tab.finger_up()
        tab.finger_move(css(".chart"), 13.5, 15.5, finger: 2)
        tab.finger_up(finger: 2)
        model.paint(dot_at(x, 3) + dot_at(12, 15) + dot_at(13, 15), verdict)
      }
      :enter => {
        tab.click(label_of(verdict))
        tab.press_in(css(".chart"), "enter")
        model.paint([(14, 10)], verdict)
      }
      :undo => {
        tab.press(["ctrl+z", "meta+z"][dice.below(2)])
        model.at = max(model.at - 1, 0)
      }
      :redo => {
        tab.press(["ctrl+shift+z", "meta+shift+z"][dice.below(2)])
        model.at = min(model.at + 1, model.states.size - 1)
      }
      :new_planet => tab.click("New planet")
      :reload => {
        tab.reload()
        model = Model(model.now().kept)
      }
    }

    now = model.now()
    expect shows(tab, now.tiles) and summary(tab).1 == now.lit
    expect json.try_decode<Chart>(tab.stored(:local, "drawing") else "") == now.kept
    expect tab.is_disabled("My drawing") == (now.kept is none)
    expect tab.is_disabled("Undo") == (model.at == 0)
    expect tab.is_disabled("Redo") == (model.at == model.states.size - 1)
  }
}
