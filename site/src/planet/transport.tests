import ../rules/chart { Chart, Tile }

// Currents that run one way through sector 100 of layer 24.
fn pushed(along: F64, down: F64) -> Currents {
  patch = Field.of_cells((sector, layer) => {
    if 94 <= sector <= 106 and 18 <= layer <= 30 { 1.0 } else { 0.0 }
  })

  var currents = Currents()
  currents.push(patch, along, down)
  for _ in 0..5 { currents.step(Field()) }
  currents
}

// A mantle at rest, but for that one cell, which is 3,000 K warmer.
fn with_hot_spot() -> Mantle {
  var mantle = Mantle.new(0)
  for sector in 0..sectors {
    for layer in 0..layers { climate.pull(edit mantle, sector, layer, 0.0, 1.0) }
  }

  climate.warm(edit mantle, 100, 24, 3000.0)
  mantle
}

// For each of that cell's neighbors, the share of the cell that flows into it in a step.
fn outflows(currents: Currents) -> List<(Sector, Layer, F64)> {
  [
    (101, 24, max(currents.along(101, 24), 0.0)),
    (99, 24, max(-currents.along(100, 24), 0.0)),
    (100, 25, max(currents.down(100, 25), 0.0)),
    (100, 23, max(-currents.down(100, 24), 0.0)),
  ]
}

test "heat goes downstream, a hundredth seeps to each side, and none is lost on the way" {
  currents = pushed(each(0.4, -0.4), each(0.2, -0.2))
  var mantle = with_hot_spot()
  carry_heat(edit mantle, currents)
  var passed_on = 0.0
  for (sector, layer, share) in outflows(currents) {
    expect climate.warmth(mantle, sector, layer).is_near(3000.0 * (share + 0.01), 0.01)
    passed_on += climate.warmth(mantle, sector, layer)
  }

  expect passed_on > 600.0
  expect (climate.warmth(mantle, 100, 24) + passed_on).is_near(3000.0, 0.01)
}

test "dissolved carbon goes with the currents, and crystals only go with them sideways" {
  currents = pushed(each(0.4, -0.4), each(0.2, -0.2))

  // Only the hot spot is on this tile, so it alone turns 5,000 parts into crystal.
  var mantle = with_hot_spot(), chart = Chart.filled(:hold)
  chart.paint(Tile { row: 8, column: 24 }, :form)
  mantle.react(chart)
  carry_carbon(edit mantle, currents)
  for (sector, layer, share) in outflows(currents) {
    cell = mantle.at(sector, layer)

    // Each of a cell's four walls rounds to a whole part.
    expect F64(cell.dissolved).is_near(200_000.0 - 5000.0 * share, 4.0)
    expect F64(cell.crystal).is_near(if layer == 24 { 5000.0 * share } else { 0.0 }, 1.0)
  }
}

test "crystals fall faster in a downdraft, and no updraft stops them" {
  expect falling_shares(Currents(), 100).all(share => share == 160)

  sinking = pushed(0.0, 0.4)
  expect sinking.down(100, 25) > 0.1
  for layer in 18..30 {
    expect F64(falling_shares(sinking, 100)[layer])
      .is_near(160.0 + sinking.down(100, layer + 1) * 1000.0, 1.0)
  }

  expect falling_shares(pushed(0.0, -9.0), 100)[24] == 20
}

// On a slope it carries what's halfway along the fluid that leaves, and at a peak just the peak.
expect flux(0.5, 10.0, 20.0, 30.0) == 11.25
expect flux(-0.5, 30.0, 20.0, 10.0) == -8.75
expect flux(0.5, 10.0, 20.0, 10.0) == 10.0
expect flux(0.5, 20.0, 20.0, 90.0) == 10.0
