import ../planet/planet { Planet }
import ../planet/presets { Preset }
import ../rules/chart { Chart }

// Every crystal that can fall drops by a layer.
fn let_fall(edit mantle: Mantle) { mantle.sink(List.filled(256, List.filled(48, 1000))) }

test "it isn't raining once all the diamond has landed on the core" {
  var mantle = Mantle.new(0)
  for _ in 0..3 { mantle.react(Chart.filled(:form)) }
  for _ in 0..48 { let_fall(edit mantle) }
  expect describe(mantle) == "No rain."
}

fn crystals(mantle: Mantle) -> List<Int> { mantle.columns[0].cells.map(cell => Int(cell.crystal)) }

// All the carbon is in a rich band, deep down but clear of the core.
fn banded() -> Mantle {
  var mantle = Mantle.new(0)
  for sector in 0..256 {
    for _ in 0..12 {
      for layer in 0..36 { mantle.pass_down(sector, layer, 1_000_000) }
      for layer in reverse 37..47 { mantle.pass_down(sector, layer, -1_000_000) }
    }
  }

  mantle
}

test "all through any shower, it rains just while crystals fall, and drifts are on the core" {
  set_time_limit(5m)
  var mantle = if each(false, true) { banded() } else { Mantle.new(0) }
  for _ in 0..each(1, 10, 200) { mantle.react(Chart.filled(:form)) }
  for _ in 0..50 {
    (said, before) = (describe(mantle), crystals(mantle))
    let_fall(edit mantle)
    if said.contains("drifts") {
      expect before[47] > 500_000
    } else {
      expect said.contains("No rain") == (crystals(mantle) == before)
    }
  }
}

test "drifts stay drifts while the currents sweep them about" {
  set_time_limit(5m)
  var planet = Planet()
  blizzard = Preset.blizzard.chart()
  for step in 0..1800 {
    planet.step(blizzard)
    if step >= 900 {
      expect describe(planet.mantle) == "Diamond lies in drifts on the core."
    }
  }
}

test "the rain ends on a planet whose chart holds everything" {
  set_time_limit(5m)
  var planet = Planet.stirring(Preset.showers.chart(), 0)
  for _ in 0..1800 { planet.step(Chart.filled(:hold)) }
  expect describe(planet.mantle) == "No rain."
}
