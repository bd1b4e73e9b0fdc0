// Helpers for the tests that open the page.
import math { tau }
import test_tabs { BrowserTab, TestColor, becomes_true, css, open_blank_tab, wait }
import ./planet/planet { Planet }
import ./rules/chart { Chart, Tile, Verdict, columns, rows }

pub data Device { width: Int, height: Int, has_touch_screen: Bool = true }

pub const desktop = Device { width: 1240, height: 800, has_touch_screen: false }
pub const phone = Device { width: 390, height: 664 }
pub const sideways_phone = Device { width: 667, height: 375 }

// With no GPU, the page has no planet. With one, it has ten frames a second, and only `watch` draws
// them.
pub fn open_page(device: Device, has_gpu: Bool = false) -> BrowserTab {
  tab = open_blank_tab()
  if device.has_touch_screen { tab.add_touch_screen() }
  tab.resize(device.width, device.height)
  if has_gpu {
    tab.add_gpu()
    tab.set_frame_rate(10)
    tab.set_gpu_drawing(false)
  }

  tab.visit("/")
  tab
}

// The planet that a fresh page begins with, which is number 0, at 0:00.
pub fn open_first_planet(device: Device = desktop, is_paused: Bool = true) -> BrowserTab {
  tab = open_page(device, has_gpu: true)
  if is_paused {
    tab.click("Pause")
    wait_for_readings()
  }

  tab
}

// The one that New planet gives next, which is number 1, paused at 0:00. Under Showers it's in the
// middle of a downpour. Under Thaw it has never rained, so its carbon is even, each layer adds
// 10.4 GPa, and no glitter hides its cells.
pub fn open_second_planet(device: Device = desktop, chart: Str = "Showers") -> BrowserTab {
  tab = open_page(device, has_gpu: true)
  if chart != "Showers" { tab.click(chart) }
  for button in ["Pause", "New planet"] { tab.click(button) }
  wait_for_readings()
  tab
}

// The second planet as it begins under the chart that's on the page, worked out without the page.
pub fn twin_of_second_planet(tab: BrowserTab) -> Planet { Planet.stirring(visible_chart(tab), 1) }

// The page reads its planet about every other frame, and a new planet takes two frames to appear.
pub fn wait_for_readings() { wait(400ms) }

// Even the quickest tap is felt for this long.
pub fn wait_out_tap() { wait(400ms) }

// Plays a paused planet at the normal pace, and pauses it again.
pub fn play(tab: BrowserTab, time: Duration) {
  tab.click("Pause")
  wait(time)
  tab.click("Pause")
  wait_for_readings()
}

// Drawing in software is slow, so only the last frame or two are drawn.
pub fn watch(tab: BrowserTab, time: Duration = 0s) {
  wait(time)
  tab.set_gpu_drawing(true)
  wait(200ms)
  tab.set_gpu_drawing(false)
}

// How far out a spot is from the planet's center, in radii, and its direction as an hour on a
// clock.
pub type PlanetSpot = (F64, F64)

// Where the middle of a cell is drawn, once the page has played this many steps.
pub fn middle_of(sector: Int, layer: Int, steps: Int) -> PlanetSpot {
  cell_angle = tau / 256.0
  angle = (F64(sector) + 0.5) * cell_angle + F64(steps) * 0.00035
  ((-(F64(layer) + 0.5) * cell_angle).exp(), angle / tau * 12.0)
}

// Where a spot is on the stage, while that shows the whole planet.
pub fn pixel_at(tab: BrowserTab, spot: PlanetSpot) -> (F64, F64) {
  (stage, (out, hour)) = (tab.bounding_box(css(".stage canvas")), spot)
  (far, angle) = (out * min(stage.width, stage.height) * 0.44, hour / 12.0 * tau)
  (stage.width / 2.0 + angle.sin() * far, stage.height / 2.0 - angle.cos() * far)
}

pub fn point_at(tab: BrowserTab, spot: PlanetSpot) {
  (x, y) = pixel_at(tab, spot)
  tab.point_at(css(".stage canvas"), x, y)
}

// The mouse goes down and up with no time in between.
pub fn click_at(tab: BrowserTab, target: Str, x: F64, y: F64) {
  tab.point_at(target, x, y)
  tab.pointer_down()
  tab.pointer_up()
}

pub fn click_planet(tab: BrowserTab, spot: PlanetSpot) {
  (x, y) = pixel_at(tab, spot)
  click_at(tab, css(".stage canvas"), x, y)
}

// Presses at one hour and lets go at another, both at 0.8 radii, with no time in between.
pub fn flick(tab: BrowserTab, from: F64, to: F64) {
  point_at(tab, (0.8, from))
  tab.pointer_down()
  point_at(tab, (0.8, to))
  tab.pointer_up()
}

pub fn land_finger(tab: BrowserTab, spot: PlanetSpot, finger: Int = 1) {
  (x, y) = pixel_at(tab, spot)
  tab.finger_down(css(".stage canvas"), x, y, finger: finger)
}

pub fn move_finger(tab: BrowserTab, spot: PlanetSpot, finger: Int = 1) {
  (x, y) = pixel_at(tab, spot)
  tab.finger_move(css(".stage canvas"), x, y, finger: finger)
}

pub fn tap_planet(tab: BrowserTab, spot: PlanetSpot) {
  land_finger(tab, spot)
  tab.finger_up()
}

pub fn color_at(tab: BrowserTab, spot: PlanetSpot) -> TestColor {
  (x, y) = pixel_at(tab, spot)
  tab.color_at(css(".stage canvas"), x, y)
}

// Colors that are evenly spaced along an arc, between two hours.
pub fn arc(
  tab: BrowserTab,
  out: F64,
  from: F64 = 0.0,
  to: F64 = 12.0,
  count: Size = 120,
) -> List<TestColor> {
  List.filled_by(count, k => color_at(tab, (out, from + (to - from) * F64(k) / F64(count))))
}

// Nothing else in the mantle is as bright as this in both green and blue.
pub fn is_diamond(color: TestColor) -> Bool { color.g > 150 and color.b > 170 }

// The carbon that the page lists as diamond, as dissolved and in total.
pub fn ledger(tab: BrowserTab) -> List<Int> {
  tab.texts(css(".ledger dd")).map(text => text.replace(",", "").to_int() else panic("no number"))
}

// The heat of the cell under the pointer, in kelvins, going by its ring on the chart.
pub fn probed_heat(tab: BrowserTab) -> F64 {
  (tab.attribute(css(".probe"), "cx")?.to_float() else panic("no cell is pointed at")) * 250.0
}

// Points at a spot, and gives its cell's heat just after the frame that reads it. Going by way of
// the core clears the last reading, so this works at any frame rate.
pub fn heat_at(tab: BrowserTab, spot: PlanetSpot) -> F64 {
  point_at(tab, (0.0, 0.0))
  expect becomes_true(3s, () => tab.count(css(".probe")) == 0)
  point_at(tab, spot)
  expect becomes_true(3s, () => tab.count(css(".probe")) == 1)
  probed_heat(tab)
}

// The chart as the viewer sees it, read back from the page's tiles.
pub fn visible_chart(tab: BrowserTab) -> Chart {
  var seen = Chart.filled(:hold)
  for row in 0..rows {
    for column in 0..columns {
      class = tab.attribute(css(".tile[x='{column}'][y='{row}']"), "class") else panic("no tile")
      verdict = Verdict.from_name(class.replace("tile ", "")) else panic("no verdict")
      seen.paint(Tile { row, column }, verdict)
    }
  }

  seen
}

// Drags across the chart with an ink. The ends are in tiles, across and down.
pub fn draw(tab: BrowserTab, ink: Str, from: (F64, F64), to: (F64, F64)) {
  tab.click(ink)
  tab.point_at(css(".chart"), from.0, from.1)
  tab.pointer_down()
  tab.point_at(css(".chart"), to.0, to.1)
  tab.pointer_up()
}

pub fn is_on_screen(tab: BrowserTab, target: Str) -> Bool {
  (box, screen) = (tab.bounding_box(target), tab.bounding_box(css("html")))
  0.0 <= box.x <= screen.width - box.width + 0.5
    and 0.0 <= box.y <= screen.height - box.height + 0.5
}

// What the timeline says: the clock, and then the two figures.
pub fn figures(tab: BrowserTab) -> List<Text> { tab.texts(css(".clock, .figure")) }

pub fn clock(tab: BrowserTab) -> Text { figures(tab)[0] }

// Hurries a paused planet on, and pauses it again. Each frame is a tenth of a second and nine
// steps, so this stops up to three tenths of a second late.
pub fn hurry(tab: BrowserTab, time: Duration) {
  tab.press("f")
  wait(100ms * time.ms().ceil_div(300))
  tab.press("p")
}

// The timeline's color for a layer in a second.
pub fn layer_color(tab: BrowserTab, time: Int, layer: Int) -> TestColor {
  (plot, picture) = (tab.bounding_box("Timeline"), tab.bounding_box(css(".layers canvas")))
  x = plot.x + timeline_x(tab, F64(time)) - picture.x
  tab.color_at(css(".layers canvas"), x, picture.height * (F64(layer) + 0.5) / 48.0)
}

// The timeline's marks, such as "chart at 0:05", by kind and then by time.
pub fn marks(tab: BrowserTab) -> List<Text> {
  var found = List<Text>()
  for k in 1..=tab.count(css(".deed")) {
    mark = css(".deed:nth-child({k})")
    kind = (tab.attribute(mark, "class") else "").replace("deed by-", "")
    found.push("{kind} at {tab.attribute(mark, "data-time") else ""}")
  }

  found.sorted()
}

// Where a time is on the timeline, in pixels from its left edge.
pub fn timeline_x(tab: BrowserTab, time: F64) -> F64 {
  scale = (tab.attribute(css(".layers svg"), "viewBox") else "").words()
  [first, _, span, _] =
    scale.filter_map(word => word.utf8_lossy().to_float()) else panic("no scale")
  tab.bounding_box("Timeline").width * (time - first) / span
}

pub fn go_to(tab: BrowserTab, time: F64) { click_at(tab, "Timeline", timeline_x(tab, time), 40.0) }

// How many tiles say Form, and which chart's button is lit.
pub fn summary(tab: BrowserTab) -> (Int, Text) {
  lit = tab.texts(css("[aria-label='Charts to try'] [aria-pressed=true]"))
  (tab.count(css(".tile.form")), lit.join(" and "))
}

pub fn weather(tab: BrowserTab) -> Text { tab.texts(css(".weather")).join("") }

// The seconds that the Cold snap button shows. Its light and the weather have to agree.
pub fn snap_left(tab: BrowserTab) -> Int? {
  words = tab.texts(css(".snap"))[0].replace("Cold snap", "").trim()
  expect tab.attribute("Cold snap", "aria-pressed") == "{not words.is_empty()}"
  expect weather(tab).starts_with("Cold snap. ") == not words.is_empty()
  (try words.strip_suffix(" s")).to_int()
}

// The clock, the two figures and the ledger's diamond. The carbon has to add up too.
pub fn account(tab: BrowserTab) -> Text {
  [diamond, dissolved, total] = ledger(tab) else panic("no ledger")
  expect diamond + dissolved == 2_457_600_000 and total == 2_457_600_000
  (figures(tab) + [diamond.with_commas()]).join(" | ")
}

pub fn start_from(tab: BrowserTab, time: F64) {
  go_to(tab, time)
  tab.click("Start from here")
}

// Plays from 0:00, starts again from 0:35 and presses Cold snap. Before has all of the first run.
pub fn start_snap_at_35(tab: BrowserTab, first_run: Duration = 35s) {
  hurry(tab, first_run)
  start_from(tab, 35.0)
  tab.click("Cold snap")
}

pub fn before(tab: BrowserTab) -> List<Text> { tab.texts(css(".before")) }
