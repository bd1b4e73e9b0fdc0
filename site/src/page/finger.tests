import test_tabs
import test_tabs { BrowserTab, css, wait }
import ../helpers {
  PlanetSpot, click_planet, is_on_screen, land_finger, ledger, middle_of, move_finger,
  open_second_planet, phone, pixel_at, play, point_at, probed_heat, sideways_phone, tap_planet,
  wait_for_readings,
}
import ../planet/planet { Planet }
import ../planet/presets { Preset }

with test_tabs

fn reading(tab: BrowserTab) -> List<Text> { tab.texts(css(".cell-reading p")) }

test "a tapped cell is read on screen as the planet turns, and feels no more than a click" {
  set_time_limit(10m)
  (start, end) = (middle_of(64, 14, 0), middle_of(64, 14, 300))
  mouse = open_second_planet(device: phone)
  click_planet(mouse, start)
  wait(2s)
  clicked = reading(mouse)
  play(mouse, 10s)
  point_at(mouse, end)
  wait_for_readings()
  (later, carbon) = (reading(mouse), ledger(mouse))
  expect later != clicked and later[0].contains(" GPa and ")
  mouse.close()

  tab = open_second_planet(device: phone)
  tap_planet(tab, start)
  wait(2s)
  expect reading(tab) == clicked and is_on_screen(tab, css(".cell-reading"))
  play(tab, 10s)
  expect reading(tab) == later and ledger(tab) == carbon
  expect tab.count(css(".mark, .probe")) == 2

  tap_planet(tab, (0.1, 0.0))
  wait_for_readings()
  expect tab.count(css(".mark, .probe")) == 0 and not reading(tab)[0].contains("GPa")
}

// Whether the words and the ring on the chart are those of this cell.
fn reads(tab: BrowserTab, planet: Planet, sector: Int, layer: Int) -> Bool {
  column = planet.mantle.columns[sector]
  (pressure, heat) = (column.pressure(layer), column.cells[layer].heat)
  reading(tab)[0].starts_with("{pressure / 1_000_000} GPa and {(heat / 1000).with_commas()} K")
    and probed_heat(tab).is_near(F64(heat) / 1000.0, 0.01)
}

fn is_marked(tab: BrowserTab, spot: PlanetSpot) -> Bool {
  (mark, (x, y)) = (tab.bounding_box(css(".mark")), pixel_at(tab, spot))
  (mark.x + mark.width / 2.0 - x).hypot(mark.y + mark.height / 2.0 - y) < 0.5
}

// What may come after a finger has tapped a cell. A new planet is last, since it has no twin.
type Sequel =
  | nothing
  | other_buttons
  | lost_gpu
  | tap
  | drag
  | drag_into_space
  | tap_core
  | tap_space
  | interrupted_touch
  | pinch
  | mouse
  | mouse_on_core
  | mouse_click_and_leave
  | arrow_key
  | new_planet

type Outcome = marked(sector: Int, layer: Int) | pointed(sector: Int, layer: Int) | cleared

// Carries it out, and says which cell should then be read.
fn Sequel.happen(self, tab: BrowserTab) -> Outcome {
  other = middle_of(200, 30, 0)
  match self {
    :nothing => wait(2s)
    :other_buttons => for button in ["Heat", "About", "Close", "Thaw", "Undo"] { tab.tap(button) }
    :lost_gpu => {
      tab.lose_gpu(missing_for: 0s)
      wait(3s)
    }
    :tap => tap_planet(tab, other)
    :drag => {
      land_finger(tab, middle_of(180, 10, 0))
      move_finger(tab, other)
      tab.finger_up()
    }
    :drag_into_space => {
      land_finger(tab, middle_of(32, 0, 0))
      move_finger(tab, (1.3, 1.5))
      tab.finger_up()
    }
    :tap_core => tap_planet(tab, (0.1, 0.0))
    :tap_space => tap_planet(tab, (1.08, 3.0))
    :interrupted_touch => {
      land_finger(tab, middle_of(180, 10, 0))
      move_finger(tab, other)
      tab.cancel_touch()
    }
    :pinch => {
      (x, y) = pixel_at(tab, other)
      tab.finger_down(css(".stage canvas"), x, y)
      tab.finger_down(css(".stage canvas"), x - 20.0, y, finger: 2)
      tab.finger_up()
      tab.finger_move(css(".stage canvas"), x - 30.0, y, finger: 2)
      tab.finger_up(finger: 2)
    }
    :new_planet => tab.tap("New planet")
    :mouse => point_at(tab, other)
    :mouse_on_core => point_at(tab, (0.1, 0.0))
    :mouse_click_and_leave => {
      click_planet(tab, other)
      tab.hover("Glow")
    }
    :arrow_key => tab.press_in(css(".stage canvas"), "left")
  }

  match self {
    :nothing | :other_buttons | :lost_gpu => :marked(70, 14)
    :tap | :drag => :marked(200, 30)
    :drag_into_space => :marked(32, 0)
    :mouse => :pointed(200, 30)
    :arrow_key => :pointed(253, 15)
    else => :cleared
  }
}

test "whatever follows a tap, the right cell is read, and it's marked only if a finger left it" {
  set_time_limit(10m)
  tab = open_second_planet(device: phone)
  twin = Planet.stirring(Preset.showers.chart(), 1)

  // Stirring changes no cell while the planet is paused.
  tab.tap("Stir")
  for sequel in Sequel.all {
    tap_planet(tab, middle_of(70, 14, 0))
    wait_for_readings()
    expect reads(tab, twin, 70, 14)
    outcome = sequel.happen(tab)
    wait_for_readings()
    match outcome {
      :marked(sector, layer) =>
        expect reads(tab, twin, sector, layer) and is_marked(tab, middle_of(sector, layer, 0))
      :pointed(sector, layer) =>
        expect reads(tab, twin, sector, layer) and tab.count(css(".mark")) == 0
      :cleared =>
        expect tab.count(css(".mark, .probe")) == 0 and not reading(tab)[0].contains("GPa")
    }
  }
}

test "a finger's reading is in sight, held or lifted, however far the panel has been scrolled" {
  set_time_limit(10m)
  tab = open_second_planet(device: each(phone, sideways_phone))
  for scroll in [-2000.0, 150.0, 2000.0] {
    tab.scroll_by(css("aside"), 0.0, scroll)
    land_finger(tab, (0.5, 3.0))
    move_finger(tab, (0.7, 3.0))
    for is_held in [true, false] {
      if not is_held { tab.finger_up() }
      wait_for_readings()
      expect reading(tab)[0].contains("GPa") and is_on_screen(tab, css(".cell-reading"))

      // The panel cuts off whatever is above it.
      expect tab.bounding_box(css(".cell-reading")).y >= tab.bounding_box(css("aside")).y
    }
  }
}

test "the mark stays on its cell as the planet turns and the picture zooms" {
  set_time_limit(10m)
  tab = open_second_planet(device: phone)
  tap_planet(tab, middle_of(10, 14, 0))
  play(tab, 2s)
  expect is_marked(tab, middle_of(10, 14, 60))

  before = reading(tab)
  tab.tap("Close up")
  wait(2s)
  mark = tab.bounding_box(css(".mark"))
  expect reading(tab) == before and not is_marked(tab, middle_of(10, 14, 60))
  tab.point_at(css(".stage canvas"), mark.x + mark.width / 2.0, mark.y + mark.height / 2.0)
  wait_for_readings()
  expect reading(tab) == before
}
