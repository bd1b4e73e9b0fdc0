// The planet's weather, in a sentence.
import ../planet/climate { Season }
import ../rules/mantle { Mantle, total_carbon }
import ../rules/survey

pub fn describe(season: Season, mantle: Mantle) -> Text {
  landed = survey.landed_crystals(mantle)
  falling = survey.count_carbon(mantle).crystal - landed
  report(season, percent(falling), percent(landed), percent(survey.deep_carbon(mantle)))
}

fn percent(carbon: Int) -> F64 { F64(carbon) * 100.0 / F64(total_carbon) }

// The falling diamond, the landed diamond and the deep carbon are percentages of all the carbon.
fn report(season: Season, falling: F64, landed: F64, deep: F64) -> Text {
  if landed >= 30.0 and deep >= 95.0 {
    return "{name_of(season)}. Diamond lies in drifts on the core."
  }

  layer = if deep >= 85.0 and falling + landed < 30.0 { ", over a carbon-rich layer" } else { "" }
  "{name_of(season)}. {rainfall(falling)}{layer}."
}

pub table name_of(season: Season) -> Str {
  :autumn => "Autumn"
  :winter => "Winter"
  :spring => "Spring"
  :summer => "Summer"
}

fn rainfall(diamond: F64) -> Str {
  if diamond >= 30.0 { return "A diamond blizzard" }
  if diamond >= 4.0 { return "Heavy diamond rain" }
  if diamond >= 1.0 { return "Scattered showers" }
  if diamond >= 0.01 { "A fine drizzle" } else { "No rain" }
}

expect report(:winter, 2.0, 0.0, 90.0) == "Winter. Scattered showers, over a carbon-rich layer."
expect report(:spring, 0.5, 0.0, 84.0) == "Spring. A fine drizzle."
expect report(:summer, 80.0, 0.0, 90.0) == "Summer. A diamond blizzard."
expect report(:autumn, 0.0, 80.0, 99.0) == "Autumn. Diamond lies in drifts on the core."

test "each kind of weather begins where the last one ends" {
  for (edge, below, from) in [
    (0.01, "No rain", "A fine drizzle"),
    (1.0, "A fine drizzle", "Scattered showers"),
    (4.0, "Scattered showers", "Heavy diamond rain"),
    (30.0, "Heavy diamond rain", "A diamond blizzard"),
  ] {
    expect rainfall(edge - 0.001) == below and rainfall(edge) == from
  }

  expect report(:winter, 29.9, 0.0, 85.0) == "Winter. Heavy diamond rain, over a carbon-rich layer."
  expect report(:winter, 30.0, 30.0, 94.9) == "Winter. A diamond blizzard."
  expect report(:winter, 30.0, 29.9, 95.0) == "Winter. A diamond blizzard."
  expect report(:winter, 30.0, 30.0, 95.0) == "Winter. Diamond lies in drifts on the core."
}
