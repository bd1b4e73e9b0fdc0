import test_tabs
import test_tabs { BrowserTab, css, open_tab, role }
import ../helpers { draw, summary, visible_chart }

with test_tabs

// What the page shows for one tile.
fn shown(tab: BrowserTab, row: Int, column: Int) -> Text? {
  tab.attribute(css(".tile[x='{column}'][y='{row}']"), "class")
}

test "the page shows every tile of the chosen chart" {
  tab = open_tab("/")
  tab.click("Two decks")
  decks = Preset.decks.chart()
  for row in 0..rows {
    for column in 0..columns {
      expect shown(tab, row, column) == "tile {decks.at(Tile { row, column }).name}"
    }
  }
}

test "a drag paints the tiles under it, and no others" {
  tab = open_tab("/")
  tab.click("Thaw")
  tab.click("Hold")
  tab.point_at(css(".chart"), 3.5, 15.5)
  tab.pointer_down()
  tab.point_at(css(".chart"), 12.5, 15.5)
  tab.pointer_up()
  tab.point_at(css(".chart"), 20.5, 5.5)
  expect shown(tab, 15, 2) == "tile hold" and shown(tab, 15, 13) == "tile hold"
  expect tab.count(css(".tile.hold")) == 32
  expect tab.attribute("Thaw", "aria-pressed") == "false"
}

test "the keys can paint too" {
  tab = open_tab("/")
  tab.click("Thaw")
  for key in ["up", "up", "down", "left", "left", "right", "enter"] {
    tab.press_in(css(".chart"), key)
  }

  expect shown(tab, 9, 13) == "tile form"
  expect tab.count(css(".tile.form")) == 1
}

test "the axes give the chart's scale, from one edge of it to the other" {
  tab = open_tab("/")
  expect tab.texts(css(".heat-axis span")) == ["0", "Heat →", "7,000 K"]
  expect tab.texts(css(".pressure-axis span")) == ["0", "Pressure →", "600+ GPa"]

  [cold, _, hot] = tab.bounding_boxes(css(".heat-axis span")) else panic("no heat axis")
  [low, _, high] = tab.bounding_boxes(css(".pressure-axis span")) else panic("no pressure axis")
  first = tab.bounding_box(css(".tile[x='0'][y='0']"))
  last = tab.bounding_box(css(".tile[x='27'][y='19']"))
  expect cold.x.is_near(first.x, 1.0) and (hot.x + hot.width).is_near(last.x + last.width, 1.0)
  expect low.y.is_near(first.y, 1.0) and (high.y + high.height).is_near(last.y + last.height, 1.0)
}

test "each ink paints what its name and its swatch say, on the tile that the cursor shows" {
  tab = open_tab("/")
  for _ in 0..30 { tab.press_in(css(".chart"), "right") }
  for _ in 0..30 { tab.press_in(css(".chart"), "up") }
  expect tab.count(css(".cursor[x='27'][y='0']")) == 1
  for (ink, color) in [("Form", "42 143 208"), ("Hold", "74 79 124"), ("Dissolve", "74 22 49")] {
    tab.click(ink)
    tab.press_in(css(".chart"), "enter")
    expect shown(tab, 0, 27) == "tile {ink.lower_ascii()}"
    expect tab.attribute(css(".tile[x='27'][y='0']"), "fill") == "rgb({color})"
    swatch = tab.attribute(css("[aria-pressed=true] .swatch"), "style") else ""
    expect swatch.replace(",", "").contains("rgb({color})")
  }
}

test "a drag that's let go outside the chart paints no more when the pointer comes back" {
  tab = open_tab("/")
  tab.click("Thaw")
  draw(tab, "Form", (3.5, 15.5), (-9.0, 15.5))
  expect tab.count(css(".tile.form")) == 13
  tab.point_at(css(".chart"), 20.5, 5.5)
  expect tab.count(css(".tile.form")) == 13
}

test "two fingers each paint the tiles under them, and none in between" {
  tab = test_tabs.open_blank_tab()
  tab.add_touch_screen()
  tab.visit("/")
  tab.click("Thaw")
  tab.finger_down(css(".chart"), 3.5, 3.5)
  tab.finger_down(css(".chart"), 20.5, 15.5, finger: 2)
  expect tab.count(css(".tile.form")) == 10

  tab.finger_move(css(".chart"), 5.5, 3.5)
  tab.finger_up()
  tab.finger_move(css(".chart"), 23.5, 15.5, finger: 2)
  expect tab.count(css(".tile.form")) == 25
  expect shown(tab, 3, 6) == "tile form" and shown(tab, 15, 24) == "tile form"
}

test "a drawing can be had back after trying a ready-made chart" {
  tab = open_tab("/")
  tab.click("Thaw")
  draw(tab, "Form", (3.5, 15.5), (12.5, 15.5))
  tab.click("Blizzard")
  tab.click("My drawing")
  expect tab.count(css(".tile.form")) == 32
}

test "no button loses a drawing, and nor does a reload or closing the tab" {
  set_time_limit(10m)
  tab = open_tab("/")
  draw(tab, "Hold", (3.5, 2.5), (20.5, 15.5))
  tab.click("Form")
  for key in ["right", "right", "right", "right", "enter"] { tab.press_in(css(".chart"), key) }
  drawn = visible_chart(tab)
  holding = tab.count(css(".tile.hold"))
  tab.click("Undo")
  tab.click("Redo")

  // The timeline's buttons and Cold snap are disabled until there's a planet, so past.tests and
  // cold_snap.tests try those.
  buttons = tab.texts(css("aside button:not(.timeline *, .snap)"))
  expect buttons.size == 19
  for button in buttons.filter(name => name != "Undo" and name != "Redo") {
    tab.click(role(:button, button))
    tab.click("My drawing")
    expect tab.count(css(".tile.hold")) == holding
  }

  tab.reload()
  tab.close()
  later = open_tab("/")
  later.click("My drawing")
  expect visible_chart(later) == drawn
}

test "a drawing that the browser kept on an earlier visit opens" {
  verdicts = List.filled_by(560, k => if k == 30 { `"form"` } else { `"hold"` })
  tab = test_tabs.open_blank_tab()
  tab.store(:local, "drawing", `{"verdicts":[` + verdicts.join(",") + "]}")
  tab.visit("/")
  tab.click("My drawing")
  expect summary(tab) == (1, "My drawing") and shown(tab, 1, 2) == "tile form"
}

test "a saved drawing that can't be read isn't offered" {
  tab = test_tabs.open_blank_tab()
  tab.store(:local, "drawing", each("", "[", `{"verdicts":["form"]}`))
  tab.visit("/")
  expect tab.is_disabled("My drawing") and tab.count(css(".tile")) == 560
}

test "a drawing that the browser has no room for is still kept while the page is open" {
  tab = open_tab("/")
  tab.set_storage_full(true)
  tab.click("Thaw")
  tab.press_in(css(".chart"), "enter")
  tab.click("Blizzard")
  tab.click("My drawing")
  expect tab.count(css(".tile.form")) == 1
}
