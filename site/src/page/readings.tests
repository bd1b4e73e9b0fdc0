import test_tabs
import test_tabs { BrowserTab, css, wait }
import ../helpers { arc, is_diamond, ledger, open_world, point_at, watch }

with test_tabs

test "a thaw clears the diamonds from the picture and the ledger, and the total stays" {
  set_time_limit(3m)
  tab = open_world()
  wait(500ms)
  expect tab.texts(css(".ledger dt")) == ["Diamond", "Dissolved", "Total"]
  expect ledger(tab)[0] > 100_000_000 and ledger(tab)[2] == 2_457_600_000
  expect tab.is_visible("Autumn. Heavy diamond rain.")

  tab.click("Thaw")
  watch(tab, 9s)
  expect ledger(tab) == [0, 2_457_600_000, 2_457_600_000]
  expect tab.is_visible("Autumn. No rain.")
  expect not arc(tab, 0.7, count: 300).any(is_diamond)
}

fn number(tab: BrowserTab, selector: Str, attribute: Str) -> F64 {
  tab.attribute(css(selector), attribute)?.to_float() else panic("no such number")
}

test "pointing at a cell reads it, and finds it on the chart" {
  set_time_limit(3m)
  tab = open_world()
  point_at(tab, 0.8, 0.0)
  wait(500ms)
  words =
    tab.texts(css(".cell-reading p"))[0].replace(",", "").words().map(word => word.utf8_lossy())
  [pressure, "GPa", "and", heat, "K:", verdict] = words else panic("read {words.join(" ")}")

  // Nine layers are above this one, and most of their carbon has rained out.
  expect 72.0 <= (pressure.to_float() else 0.0) <= 94.0
  expect (number(tab, ".probe", "cy") * 30.0).is_near(pressure.to_float() else 0.0, 1.0)
  expect (number(tab, ".probe", "cx") * 250.0).is_near(heat.to_float() else 0.0, 1.0)
  (x, y) =
    (number(tab, ".probe", "cx").to_int_clamped(), number(tab, ".probe", "cy").to_int_clamped())
  expect tab.count(css(".tile.{verdict.lower_ascii()}[x='{x}'][y='{y}']")) == 1
  expect tab.count(css(".dot[cx='{x}.5'][cy='{y}.5']")) == 1

  for outside in [1.03, 0.2] {
    point_at(tab, outside, 0.0)
    wait(500ms)
    expect tab.count(css(".probe")) == 0
  }
}
