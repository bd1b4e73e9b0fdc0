// Where the planet's heat comes from and goes. The core warms it from below, and the sky cools it
// from above, hardest in winter. Temperatures here are in kelvins.
import math { tau }
import ../rules/chart { kelvin }
import ../rules/column { Layer, layers }
import ../rules/mantle { Mantle, Sector, keeps_crystals_in_layers, sectors }

pub const steps_per_second = 30
pub const steps_per_year = 160 * steps_per_second

pub fn seconds_in(steps: Size) -> F32 { F32(steps) / F32(steps_per_second) }

// Fluid is warmed by being squeezed as it sinks. This is the temperature that ordinary fluid has in
// each layer.
pub inline fn resting_temperature(layer: Int) -> F64 { 1800.0 + 50.0 * F64(layer) }

// How much warmer a cell is than that. Unlike its temperature, this travels with the fluid.
pub fn warmth(mantle: Mantle, sector: Sector, layer: Layer) -> F64 {
  F64(mantle.at(sector, layer).heat) / F64(kelvin) - resting_temperature(layer)
}

// The same amount, in the whole numbers that a cell's heat is kept in.
inline fn heat_of(kelvins: F64) -> Int {
  (kelvins * F64(kelvin)).to_int_clamped(-9_000_000, 9_000_000)
}

pub fn warm(edit mantle: Mantle, sector: Sector, layer: Layer, kelvins: F64) {
  mantle.warm(sector, layer, heat_of(kelvins))
}

// The heat that would take a cell this fraction of the way to a warmth.
pub inline fn heat_toward(
  mantle: Mantle,
  sector: Sector,
  layer: Layer,
  goal: F64,
  fraction: F64,
) -> Int {
  heat_of((goal - warmth(mantle, sector, layer)) * fraction)
}

pub fn pull(edit mantle: Mantle, sector: Sector, layer: Layer, goal: F64, fraction: F64) {
  mantle.warm(sector, layer, heat_toward(mantle, sector, layer, goal, fraction))
}

pub type Season = autumn | winter | spring | summer

// A year begins in the middle of autumn.
pub fn season(step: Size) -> Season {
  Season.all[(step + steps_per_year / 8) % steps_per_year * 4 / steps_per_year]
}

// How hard the season has the sky cool, from 0.2 at midsummer to 1.8 at midwinter.
fn season_strength(step: Size) -> F64 { 1.0 + 0.8 * (F64(step) / F64(steps_per_year) * tau).sin() }

const sky_warmth = -1200.0
const sky_layers = 9
const core_warmth = 4000.0
const core_layers = 2

// How hard the sky cools and the core warms, where 1 is the usual.
pub data Climate { sky: F64 = 1.0, core: F64 = 1.0, is_cold_snap: Bool = false }

pub fn Climate.step(self, edit mantle: Mantle, now: Size) {
  claim keeps_crystals_in_layers(old mantle, mantle)

  cooling = 0.014 * season_strength(now) * @sky
  for sector in 0..sectors {
    for layer in 0..sky_layers {
      pull(edit mantle, sector, layer, sky_warmth, cooling * (1.0 - F64(layer) / F64(sky_layers)))
    }

    for layer in layers - core_layers..layers {
      pull(edit mantle, sector, layer, core_warmth, 0.004 * @core)
    }
  }
}
