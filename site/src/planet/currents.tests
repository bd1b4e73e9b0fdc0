// The currents after a blob in the middle of one sector has been pushed upward for a while.
fn stirred_at(middle: Int, strength: F64) -> Currents {
  lift = Field.of_cells((sector, layer) => {
    is_in_blob = (sector - middle + 3).floor_mod(sectors) <= 6 and 21 <= layer <= 27
    if is_in_blob { strength } else { 0.0 }
  })

  var currents = Currents()
  for _ in 0..20 { currents.step(lift) }
  currents
}

test "a light blob rises, spreads out above, and draws fluid down beside it" {
  for middle in [0, 100] {
    currents = stirred_at(middle, 0.005)
    expect currents.down(middle, 24) < -0.02
    expect currents.down(middle - 8, 24) > 0.0 and currents.down(middle + 8, 24) > 0.0
    expect currents.along(middle - 3, 19) < 0.0 and currents.along(middle + 4, 19) > 0.0
  }
}

test "a violent push stays under the speed limit, and no cell fills or empties" {
  currents = stirred_at(0, 10.0)
  expect currents.top_speed().is_near(speed_limit, 1e-9)
  for sector in 0..sectors {
    expect currents.down(sector, 0) == 0.0 and currents.down(sector, layers) == 0.0
    for layer in 0..layers {
      inflow = currents.along(sector, layer) + currents.down(sector, layer)
      outflow = currents.along(sector + 1, layer) + currents.down(sector, layer + 1)
      expect inflow.is_near(outflow, 1e-9)
    }
  }
}
