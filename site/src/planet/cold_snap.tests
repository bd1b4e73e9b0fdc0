import ../rules/cell { Cell }
import ../rules/survey
import ./climate { Climate }
import ./planet { Planet }
import ./presets { Preset }

test "every cell loses 5 K, or all of its heat if it has less" {
  (before, after) = each((0, 0), (4999, 0), (5000, 0), (5001, 1), (6_999_999, 6_994_999))
  var mantle = Mantle.new(before)
  chill(edit mantle)
  chilled = Cell { dissolved: 200_000, crystal: 0, heat: after }
  expect mantle.columns.all(column => column.cells.all(cell => cell == chilled))
}

test "ten seconds of it turn the drizzle of 0:35 into a downpour" {
  set_time_limit(10m)
  showers = Preset.showers.chart()
  var planet = Planet.stirring(showers, 0)
  for _ in 0..35 * 30 { planet.step(showers) }
  for (seconds, is_cold_snap, diamond) in [(10, true, 415_065_162), (15, false, 100_110_991)] {
    for _ in 0..seconds * 30 { planet.step(showers, forcing: Climate { is_cold_snap }) }
    expect survey.count_carbon(planet.mantle).crystal == diamond
  }
}

expect [300, 271, 270, 31, 30, 1, 0].map(steps_left => Snap { steps_left }.seconds_left())
  == [10, 10, 9, 2, 1, 1, 0]
