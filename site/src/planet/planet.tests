import ../rules/cell { Cell }
import ./presets { Preset }

pub fn run(edit planet: Planet, chart: Chart, seconds: Int) {
  for _ in 0..seconds * climate.steps_per_second { planet.step(chart) }
}

// The mean of something over the layers from `top` to just above `bottom`.
fn mean(planet: Planet, top: Int, bottom: Int, value: fn(Cell) -> Int) -> Int {
  planet.mantle.columns.sum(column => column.cells[top..bottom].sum(value))
    / (sectors * (bottom - top))
}

test "under the usual chart it rains, and the rain moves carbon into the depths" {
  var planet = Planet()
  run(edit planet, Preset.showers.chart(), 8)
  expect mean(planet, 0, layers, cell => cell.crystal) > 2000
  expect mean(planet, 8, 24, cell => cell.carbon()) < 190_000
  expect mean(planet, 30, layers, cell => cell.carbon()) > 210_000
  expect mean(planet, 0, layers, cell => cell.carbon()) == 200_000
}

test "where the chart forms nothing, there are no crystals, however cold it gets" {
  var planet = Planet()
  run(edit planet, Chart.filled(:hold), 2)
  expect planet.mantle.columns.all(column => column.cells.all(cell => cell.crystal == 0))
}

test "a whole step, with its currents, takes a shower down by one layer" {
  // Only the top three layers are under 30 GPa.
  var shallow = Chart.filled(:hold), planet = Planet()
  for column in 0..chart.columns { shallow.paint(chart.Tile { row: 0, column }, :form) }
  for front in 2..6 {
    planet.step(shallow)
    expect mean(planet, front, front + 1, cell => cell.crystal) > 0
    expect planet.mantle.columns.all(column => column.cells[front + 1..].all(c => c.crystal == 0))
  }
}

// The mean speed of the currents that cross the depth where the sealed chart builds its layer.
fn mixing(planet: Planet) -> F64 {
  List.filled_by(sectors, sector => planet.currents.down(sector, 33).abs()).sum() / F64(sectors)
}

test "a carbon-rich layer blocks the currents and traps warmth, until it boils over" {
  set_time_limit(2m)
  var sealed = Planet(), open = Planet()
  run(edit sealed, Preset.sealed.chart(), 40)
  run(edit open, Preset.thaw.chart(), 40)
  expect mean(sealed, 38, layers, cell => cell.carbon()) > 500_000
  expect mixing(sealed) < mixing(open) / 2.0
  expect mean(sealed, 38, layers, cell => cell.heat)
    > mean(open, 38, layers, cell => cell.heat) + 500 * chart.kelvin

  // However rich the layer is, enough heat must be able to lift it.
  expect mean(sealed, 0, 24, cell => cell.carbon()) < 10_000
  run(edit sealed, Preset.showers.chart(), 80)
  expect mean(sealed, 0, 24, cell => cell.carbon()) > 50_000
}

test "the harshest climate and the wildest hand leave the currents sound" {
  set_time_limit(2m)
  var planet = Planet(number: 3)
  for k in 0..600 {
    (tool, place) = (brush.Tool.all[k % 3], F64(k / 60))
    touch = Touch {
      tool,
      sector: place * 28.0,
      layer: place * 6.0 - 3.0,
      reach: 17.0,
      along: 900.0,
      down: -900.0,
    }

    planet.touch(touch, 0.1)
    planet.step(Preset.all[k / 100].chart(), forcing: Climate { sky: 3.0, core: 3.0 })
    expect 0.0 < planet.currents.top_speed() < currents.speed_limit + 1e-9
  }

  expect planet.mantle.columns.sum(column => column.carbon()) == 2_457_600_000
}

test "a planet that's stored and restored is the same, currents and all" {
  planet = Planet.stirring(Preset.showers.chart(), 2)
  expect planet.store().restore() == planet and planet.currents.top_speed() > 0.0
}
