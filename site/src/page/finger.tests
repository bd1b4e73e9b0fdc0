import test_tabs
import test_tabs { BrowserTab, css, wait }
import ../helpers { is_on_screen, ledger, middle_of, open_phone, pixel_on, tap_planet }

with test_tabs

fn reading(tab: BrowserTab) -> List<Text> { tab.texts(css(".cell-reading p")) }

fn point_mouse_at(tab: BrowserTab, spot: (F64, F64)) {
  (x, y) = pixel_on(tab, spot)
  tab.point_at(css("canvas"), x, y)
}

fn play(tab: BrowserTab, time: Duration) {
  for pause in [time, 400ms] {
    tab.click("Pause")
    wait(pause)
  }
}

test "a tapped cell is read on screen as the planet turns, and feels no more than a click" {
  set_time_limit(10m)
  (start, end) = (middle_of(64, 14, 0), middle_of(64, 14, 300))
  mouse = open_phone(390, 664)
  point_mouse_at(mouse, start)
  mouse.pointer_down()
  mouse.pointer_up()
  wait(2s)
  clicked = reading(mouse)
  play(mouse, 10s)
  point_mouse_at(mouse, end)
  wait(400ms)
  (later, carbon) = (reading(mouse), ledger(mouse))
  expect later != clicked and later[0].contains(" GPa and ")
  mouse.close()

  tab = open_phone(390, 664)
  tap_planet(tab, start)
  wait(2s)
  expect reading(tab) == clicked and is_on_screen(tab, css(".cell-reading"))
  play(tab, 10s)
  expect reading(tab) == later and ledger(tab) == carbon
  expect tab.count(css(".mark, .probe")) == 2

  tap_planet(tab, (0.1, 0.0))
  wait(400ms)
  expect tab.count(css(".mark, .probe")) == 0 and not reading(tab)[0].contains("GPa")
}
