import test_tabs
import test_tabs { BrowserTab, css, open_tab }

with test_tabs

// What the page shows for one tile.
fn shown(tab: BrowserTab, row: Int, column: Int) -> Text? {
  tab.attribute(css(".tile[x='{column}'][y='{row}']"), "class")
}

test "the page shows every tile of the chosen chart" {
  tab = open_tab("/")
  tab.click("Two decks")
  decks = Preset.decks.chart()
  for row in 0..rows {
    for column in 0..columns {
      expect shown(tab, row, column) == "tile {decks.at(Tile { row, column }).name}"
    }
  }
}

test "a drag paints the tiles under it, and no others" {
  tab = open_tab("/")
  tab.click("Thaw")
  tab.click("Hold")
  tab.point_at(css(".chart"), 3.5, 15.5)
  tab.pointer_down()
  tab.point_at(css(".chart"), 12.5, 15.5)
  tab.pointer_up()
  tab.point_at(css(".chart"), 20.5, 5.5)
  expect shown(tab, 15, 2) == "tile hold" and shown(tab, 15, 13) == "tile hold"
  expect tab.count(css(".tile.hold")) == 32
  expect tab.attribute("Thaw", "aria-pressed") == "false"
}

test "the keys can paint too" {
  tab = open_tab("/")
  tab.click("Thaw")
  for key in ["up", "up", "down", "left", "left", "right", "enter"] {
    tab.press_in(css(".chart"), key)
  }

  expect shown(tab, 9, 13) == "tile form"
  expect tab.count(css(".tile.form")) == 1
}
