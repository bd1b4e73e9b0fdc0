import json
import random
import test_tabs
import test_tabs { BrowserTab, css, open_tab, role }
import ../helpers { click_at, draw, summary, visible_chart }

with test_tabs

// What the page shows for one tile.
fn shown(tab: BrowserTab, row: Int, column: Int) -> Text? {
  tab.attribute(css(".tile[x='{column}'][y='{row}']"), "class")
}

test "the page shows every tile of the chosen chart" {
  tab = open_tab("/")
  tab.click("Two decks")
  decks = Preset.decks.chart()
  for row in 0..rows {
    for column in 0..columns {
      expect shown(tab, row, column) == "tile {decks.at(Tile { row, column }).name}"
    }
  }
}

test "a drag paints the tiles under it, and no others" {
  tab = open_tab("/")
  tab.click("Thaw")
  tab.click("Hold")
  tab.point_at(css(".chart"), 3.5, 15.5)
  tab.pointer_down()
  tab.point_at(css(".chart"), 12.5, 15.5)
  tab.pointer_up()
  tab.point_at(css(".chart"), 20.5, 5.5)
  expect shown(tab, 15, 2) == "tile hold" and shown(tab, 15, 13) == "tile hold"
  expect tab.count(css(".tile.hold")) == 32
  expect tab.attribute("Thaw", "aria-pressed") == "false"
}

test "the keys can paint too" {
  tab = open_tab("/")
  tab.click("Thaw")
  for key in ["up", "up", "down", "left", "left", "right", "enter"] {
    tab.press_in(css(".chart"), key)
  }

  expect shown(tab, 9, 13) == "tile form"
  expect tab.count(css(".tile.form")) == 1
}

test "the axes give the chart's scale, from one edge of it to the other" {
  tab = open_tab("/")
  expect tab.texts(css(".heat-axis span")) == ["0", "Heat →", "7,000 K"]
  expect tab.texts(css(".pressure-axis span")) == ["0", "Pressure →", "600+ GPa"]

  [cold, _, hot] = tab.bounding_boxes(css(".heat-axis span")) else panic("no heat axis")
  [low, _, high] = tab.bounding_boxes(css(".pressure-axis span")) else panic("no pressure axis")
  first = tab.bounding_box(css(".tile[x='0'][y='0']"))
  last = tab.bounding_box(css(".tile[x='27'][y='19']"))
  expect cold.x.is_near(first.x, 1.0) and (hot.x + hot.width).is_near(last.x + last.width, 1.0)
  expect low.y.is_near(first.y, 1.0) and (high.y + high.height).is_near(last.y + last.height, 1.0)
}

test "each ink paints what its name and its swatch say, on the tile that the cursor shows" {
  tab = open_tab("/")
  for _ in 0..30 { tab.press_in(css(".chart"), "right") }
  for _ in 0..30 { tab.press_in(css(".chart"), "up") }
  expect tab.count(css(".cursor[x='27'][y='0']")) == 1
  for (ink, color) in [("Form", "42 143 208"), ("Hold", "74 79 124"), ("Dissolve", "74 22 49")] {
    tab.click(ink)
    tab.press_in(css(".chart"), "enter")
    expect shown(tab, 0, 27) == "tile {ink.lower_ascii()}"
    expect tab.attribute(css(".tile[x='27'][y='0']"), "fill") == "rgb({color})"
    swatch = tab.attribute(css("[aria-pressed=true] .swatch"), "style") else ""
    expect swatch.replace(",", "").contains("rgb({color})")
  }
}

test "a drag that's let go outside the chart paints no more when the pointer comes back" {
  tab = open_tab("/")
  tab.click("Thaw")
  draw(tab, "Form", (3.5, 15.5), (-9.0, 15.5))
  expect tab.count(css(".tile.form")) == 13
  tab.point_at(css(".chart"), 20.5, 5.5)
  expect tab.count(css(".tile.form")) == 13
}

test "two fingers each paint the tiles under them, and none in between" {
  tab = test_tabs.open_blank_tab()
  tab.add_touch_screen()
  tab.visit("/")
  tab.click("Thaw")
  tab.finger_down(css(".chart"), 3.5, 3.5)
  tab.finger_down(css(".chart"), 20.5, 15.5, finger: 2)
  expect tab.count(css(".tile.form")) == 10

  tab.finger_move(css(".chart"), 5.5, 3.5)
  tab.finger_up()
  tab.finger_move(css(".chart"), 23.5, 15.5, finger: 2)
  expect tab.count(css(".tile.form")) == 25
  expect shown(tab, 3, 6) == "tile form" and shown(tab, 15, 24) == "tile form"
}

test "a drawing can be had back after trying a ready-made chart" {
  tab = open_tab("/")
  tab.click("Thaw")
  draw(tab, "Form", (3.5, 15.5), (12.5, 15.5))
  tab.click("Blizzard")
  tab.click("My drawing")
  expect tab.count(css(".tile.form")) == 32
}

test "no button loses a drawing, and nor does a reload or closing the tab" {
  set_time_limit(10m)
  tab = open_tab("/")
  draw(tab, "Hold", (3.5, 2.5), (20.5, 15.5))
  tab.click("Form")
  for key in ["right", "right", "right", "right", "enter"] { tab.press_in(css(".chart"), key) }
  drawn = visible_chart(tab)
  holding = tab.count(css(".tile.hold"))
  tab.click("Undo")
  tab.click("Redo")

  // The timeline's buttons and Cold snap are disabled until there's a planet, so past.tests and
  // cold_snap.tests try those.
  buttons = tab.texts(css("aside button:not(.timeline *, .snap)"))
  expect buttons.size == 19
  for button in buttons.filter(name => name != "Undo" and name != "Redo") {
    tab.click(role(:button, button))
    tab.click("My drawing")
    expect tab.count(css(".tile.hold")) == holding
  }

  tab.reload()
  tab.close()
  later = open_tab("/")
  later.click("My drawing")
  expect visible_chart(later) == drawn
}

test "a drawing that the browser kept on an earlier visit opens" {
  verdicts = List.filled_by(560, k => if k == 30 { `"form"` } else { `"hold"` })
  tab = test_tabs.open_blank_tab()
  tab.store(:local, "drawing", `{"verdicts":[` + verdicts.join(",") + "]}")
  tab.visit("/")
  tab.click("My drawing")
  expect summary(tab) == (1, "My drawing") and shown(tab, 1, 2) == "tile form"
}

test "a saved drawing that can't be read isn't offered" {
  tab = test_tabs.open_blank_tab()
  tab.store(:local, "drawing", each("", "[", `{"verdicts":["form"]}`))
  tab.visit("/")
  expect tab.is_disabled("My drawing") and tab.count(css(".tile")) == 560
}

test "a drawing that the browser has no room for is still kept while the page is open" {
  tab = open_tab("/")
  tab.set_storage_full(true)
  tab.click("Thaw")
  tab.press_in(css(".chart"), "enter")
  tab.click("Blizzard")
  tab.click("My drawing")
  expect tab.count(css(".tile.form")) == 1
}

fn draw_line_on_thaw(tab: BrowserTab) {
  tab.click("Thaw")
  draw(tab, "Form", (3.5, 15.5), (12.5, 15.5))
}

test "undoing a stray tap on a ready-made chart brings back the drawing that it replaced" {
  tab = open_tab("/")
  draw_line_on_thaw(tab)
  expect summary(tab) == (32, "My drawing")
  tab.click("Blizzard")
  expect summary(tab) == (424, "Blizzard")
  click_at(tab, css(".chart"), 26.5, 3.5)
  expect summary(tab) == (429, "My drawing")
  tab.click("Undo")
  expect summary(tab) == (424, "Blizzard")
  tab.reload()
  tab.click("My drawing")
  expect summary(tab) == (32, "My drawing")
}

test "a tap that alters no tile isn't a change, and doesn't replace the drawing" {
  tab = open_tab("/")
  draw_line_on_thaw(tab)
  tab.click("Blizzard")
  click_at(tab, css(".chart"), 3.5, 5.5)
  expect summary(tab) == (424, "Blizzard")
  tab.click("Undo")
  expect summary(tab) == (32, "My drawing")
}

test "Undo goes back through strokes and choices to the start, and a new change empties Redo" {
  tab = open_tab("/")
  expect summary(tab) == (158, "Showers") and tab.is_disabled("Undo") and tab.is_disabled("Redo")
  draw_line_on_thaw(tab)
  click_at(tab, css(".chart"), 20.5, 3.5)
  expect summary(tab) == (37, "My drawing")
  for (button, forming, lit) in [
    ("Undo", 32, "My drawing"), ("Undo", 0, "Thaw"), ("Undo", 158, "Showers"), ("Redo", 0, "Thaw"),
    ("Redo", 32, "My drawing"),
  ] {
    tab.click(button)
    expect summary(tab) == (forming, lit)
    expect tab.is_disabled("My drawing") == (lit != "My drawing")
    expect tab.is_disabled("Undo") == (lit == "Showers") and tab.is_enabled("Redo")
  }

  tab.click("Blizzard")
  expect tab.is_disabled("Redo")
}

test "the last hundred changes can be undone and redone" {
  set_time_limit(10m)
  tab = open_tab("/")
  tab.click("Thaw")
  tab.focus(css(".chart"))
  for way in ["left", "right", "left", "right", "left", "right", "left", "right", "left", "right"] {
    for k in 0..10 {
      tab.press("enter")
      tab.press(if k < 9 { way } else { "down" })
    }
  }

  expect summary(tab) == (100, "My drawing")
  for _ in 0..100 { tab.press("ctrl+z") }
  expect summary(tab) == (0, "Thaw")
  for _ in 0..100 { tab.press("ctrl+shift+z") }
  expect summary(tab) == (100, "My drawing")
}

test "the keys still work when the button that had the focus has nothing left to do" {
  tab = open_tab("/")
  draw_line_on_thaw(tab)
  for _ in 0..2 { tab.click("Undo") }
  tab.press("ctrl+shift+z")
  expect summary(tab) == (0, "Thaw")
}

test "a stroke that begins where it alters nothing is still one change" {
  tab = open_tab("/")
  tab.click("Blizzard")
  draw(tab, "Form", (3.5, 5.5), (26.5, 5.5))
  expect summary(tab).0 > 424
  tab.click("Undo")
  expect summary(tab) == (424, "Blizzard") and tab.is_disabled("My drawing")
}

test "Undo in the middle of a stroke takes it back and ends it" {
  tab = open_tab("/")
  tab.click("Thaw")
  tab.point_at(css(".chart"), 3.5, 15.5)
  tab.pointer_down()
  tab.point_at(css(".chart"), 12.5, 15.5)
  tab.press("ctrl+z")
  tab.point_at(css(".chart"), 20.5, 15.5)
  tab.pointer_up()
  expect summary(tab) == (0, "Thaw") and tab.is_disabled("My drawing")
  tab.click("Redo")
  expect summary(tab) == (32, "My drawing")
}

test "Undo and Redo leave alone a drawing that another tab has made since" {
  (tab, other) = (open_tab("/"), open_tab("/"))
  for page in [tab, other] { page.click("Thaw") }
  tab.press_in(css(".chart"), "enter")
  for key in ["enter", "left", "enter"] { other.press_in(css(".chart"), key) }
  for (button, forming) in [("Undo", 0), ("Undo", 158), ("Redo", 0), ("Redo", 1)] {
    tab.click(button)
    expect summary(tab).0 == forming
    expect json.try_decode<Chart>(tab.stored(:local, "drawing") else "") == visible_chart(other)
  }
}

test "after Undo has left no drawing, another tab's next one is offered" {
  (tab, other) = (open_tab("/"), open_tab("/"))
  for page in [tab, other] { page.click("Thaw") }
  for key in ["enter", "ctrl+z"] { tab.press_in(css(".chart"), key) }
  expect tab.is_disabled("My drawing") and other.is_disabled("My drawing")
  for key in ["enter", "left", "enter"] { other.press_in(css(".chart"), key) }
  tab.click("My drawing")
  expect summary(tab) == (2, "My drawing")
}

test "Undo and Redo restore the drawing even if the browser has no room for it" {
  tab = open_tab("/")
  tab.set_storage_full(true)
  tab.click("Thaw")
  for key in ["enter", "left", "enter", "ctrl+z", "ctrl+z"] { tab.press_in(css(".chart"), key) }
  expect tab.is_disabled("My drawing")
  for button in ["Redo", "Blizzard", "My drawing"] { tab.click(button) }
  expect summary(tab) == (1, "My drawing")
}

// A plain model of the editor: each state that it has been in, and which of them it's in now.
data State { tiles: Chart, lit: Text, kept: Chart? }
data Model { states: List<State>, at: Int = 0 }

fn Model.new(kept: Chart?) -> Model {
  Model { states: [State { tiles: Preset.showers.chart(), lit: "Showers", kept }] }
}

fn Model.now(self) -> State { @states[@at] }

fn Model.change(edit self, next: State) {
  @states.truncate(@at + 1)
  @states.push(next)
  @at += 1
}

fn Model.choose(edit self, lit: Str, tiles: Chart) {
  if lit != @now().lit { @change(State { ..@now(), tiles, lit }) }
}

fn Model.paint(edit self, painted: [(Int, Int)], verdict: Verdict) {
  var tiles = @now().tiles
  for (column, row) in painted { tiles.paint(Tile { row, column }, verdict) }
  if tiles != @now().tiles { @change(State { tiles, lit: "My drawing", kept: tiles }) }
}

fn dot_at(x: Int, y: Int) -> List<(Int, Int)> {
  [(x, y), (x - 1, y), (x + 1, y), (x, y - 1), (x, y + 1)]
}

// This looks at every tile in one question, which is far quicker than `visible_chart`.
fn shows(tab: BrowserTab, tiles: Chart) -> Bool {
  selectors = List.filled_by(560, k => {
    ".{tiles.at(Tile { row: k / 28, column: k % 28 }).name}[x='{k % 28}'][y='{k / 28}']"
  })

  tab.count(css(selectors.join(","))) == 560
}

type Move = preset | my_drawing | click | two_fingers | enter | undo | redo | new_planet | reload

test "whatever is done to the chart, Undo and Redo go through just the states that it was in" {
  set_time_limit(10m)
  var dice = random.new(each(1, 2, 3))
  tab = open_tab("/")
  var model = Model(none)

  // Undo and Redo come up more often than the rest, so that there are runs of them.
  moves = Move.all[..] + [Move.undo, :undo, :undo, :undo, :redo, :redo, :preset, :click]
  for _ in 0..80 {
    (x, verdict) = ([3, 24][dice.below(2)], [Verdict.form, :dissolve][dice.below(2)])
    match moves[dice.below(moves.size)] {
      :preset => {
        choice = [Preset.thaw, :blizzard][dice.below(2)]
        tab.click(choice.label)
        model.choose(choice.label, choice.chart())
      }
      :my_drawing => if model.now().kept is some(kept) {
        tab.click("My drawing")
        model.choose("My drawing", kept)
      }
      :click => {
        tab.click(label_of(verdict))
        click_at(tab, css(".chart"), F64(x) + 0.5, 3.5)
        model.paint(dot_at(x, 3), verdict)
      }
      :two_fingers => {
        tab.click(label_of(verdict))
        tab.finger_down(css(".chart"), F64(x) + 0.5, 3.5)
        tab.finger_down(css(".chart"), 12.5, 15.5, finger: 2)
        tab.finger_up()
        tab.finger_move(css(".chart"), 13.5, 15.5, finger: 2)
        tab.finger_up(finger: 2)
        model.paint(dot_at(x, 3) + dot_at(12, 15) + dot_at(13, 15), verdict)
      }
      :enter => {
        tab.click(label_of(verdict))
        tab.press_in(css(".chart"), "enter")
        model.paint([(14, 10)], verdict)
      }
      :undo => {
        tab.press(["ctrl+z", "meta+z"][dice.below(2)])
        model.at = max(model.at - 1, 0)
      }
      :redo => {
        tab.press(["ctrl+shift+z", "meta+shift+z"][dice.below(2)])
        model.at = min(model.at + 1, model.states.size - 1)
      }
      :new_planet => tab.click("New planet")
      :reload => {
        tab.reload()
        model = Model(model.now().kept)
      }
    }

    now = model.now()
    expect shows(tab, now.tiles) and summary(tab).1 == now.lit
    expect json.try_decode<Chart>(tab.stored(:local, "drawing") else "") == now.kept
    expect tab.is_disabled("My drawing") == (now.kept is none)
    expect tab.is_disabled("Undo") == (model.at == 0)
    expect tab.is_disabled("Redo") == (model.at == model.states.size - 1)
  }
}
