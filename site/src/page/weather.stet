// The planet's weather, in words.
import ../planet/climate { Season }
import ../rules/mantle { Mantle, total_carbon }
import ../rules/survey

// A cold snap takes the season's place.
pub fn heading(season: Season, is_cold_snap: Bool) -> Str {
  if is_cold_snap { "Cold snap" } else { name_of(season) }
}

pub fn describe(mantle: Mantle) -> Text {
  landed = survey.landed_crystals(mantle)
  falling = survey.count_carbon(mantle).crystal - landed
  report(percent(falling), percent(landed), percent(survey.deep_carbon(mantle)))
}

fn percent(carbon: Int) -> F64 { F64(carbon) * 100.0 / F64(total_carbon) }

// The falling diamond, the landed diamond and the deep carbon are percentages of all the carbon.
fn report(falling: F64, landed: F64, deep: F64) -> Text {
  if landed >= 30.0 and deep >= 95.0 { return "Diamond lies in drifts on the core." }
  layer = if deep >= 85.0 and falling + landed < 30.0 { ", over a carbon-rich layer" } else { "" }
  "{rainfall(falling)}{layer}."
}

pub table name_of(season: Season) -> Str {
  :autumn => "Autumn"
  :winter => "Winter"
  :spring => "Spring"
  :summer => "Summer"
}

fn rainfall(diamond: F64) -> Str {
  if diamond >= 30.0 { return "A diamond blizzard" }
  if diamond >= 4.0 { return "Heavy diamond rain" }
  if diamond >= 1.0 { return "Scattered showers" }
  if diamond >= 0.01 { "A fine drizzle" } else { "No rain" }
}

expect Season.all.map(season => "{heading(season, false)}")
  == ["Autumn", "Winter", "Spring", "Summer"]

expect Season.all.all(season => heading(season, true) == "Cold snap")

expect report(2.0, 0.0, 90.0) == "Scattered showers, over a carbon-rich layer."
expect report(0.5, 0.0, 84.0) == "A fine drizzle."
expect report(80.0, 0.0, 90.0) == "A diamond blizzard."
expect report(0.0, 80.0, 99.0) == "Diamond lies in drifts on the core."

test "each kind of weather begins where the last one ends" {
  for (edge, below, from) in [
    (0.01, "No rain", "A fine drizzle"),
    (1.0, "A fine drizzle", "Scattered showers"),
    (4.0, "Scattered showers", "Heavy diamond rain"),
    (30.0, "Heavy diamond rain", "A diamond blizzard"),
  ] {
    expect rainfall(edge - 0.001) == below and rainfall(edge) == from
  }

  expect report(29.9, 0.0, 85.0) == "Heavy diamond rain, over a carbon-rich layer."
  expect report(30.0, 30.0, 94.9) == "A diamond blizzard."
  expect report(30.0, 29.9, 95.0) == "A diamond blizzard."
  expect report(30.0, 30.0, 95.0) == "Diamond lies in drifts on the core."
}
