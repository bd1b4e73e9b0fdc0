// Carries heat and carbon with the currents. This only proposes what should cross each wall. The
// mantle makes the moves, so no rounding here can create or lose any carbon.
import ../rules/cell { capacity }
import ../rules/column { Layer, Shares, layers }
import ../rules/mantle {
  Mantle, Sector, falls_one_layer_at_most, keeps_crystals_in_layers, sectors,
}
import ./climate
import ./currents { Currents }
import ./field { Field }

// How fast crystals fall through still fluid, in cells per step.
pub const settling_speed = 0.16
pub const slowest_fall = 0.02

// Heat seeps through the fluid, but carbon only goes where it's carried.
const conductivity = 0.01

pub fn carry(edit mantle: Mantle, currents: Currents) {
  claim falls_one_layer_at_most(old mantle, mantle)

  carry_heat(edit mantle, currents)
  carry_carbon(edit mantle, currents)
  mantle.sink(List.filled_by(sectors, sector => falling_shares(currents, sector)))
}

fn carry_heat(edit mantle: Mantle, currents: Currents) {
  claim keeps_crystals_in_layers(old mantle, mantle)

  warmth = Field.of_cells((sector, layer) => climate.warmth(mantle, sector, layer))
  var gain = Field()
  for sector in 0..sectors {
    for layer in 0..layers {
      along = flux_along(warmth, currents, sector, layer)
      down = flux_down(warmth, currents, sector, layer)
      seepage = (warmth.around(sector, layer) - 4.0 * warmth.at(sector, layer)) * conductivity
      gain.add(sector, layer, seepage - along - down)
      gain.add(sector + 1, layer, along)
      gain.add(sector, layer + 1, down)
    }
  }

  for sector in 0..sectors {
    for layer in 0..layers {
      climate.warm(edit mantle, sector, layer, gain.at(sector, layer))
    }
  }
}

fn carry_carbon(edit mantle: Mantle, currents: Currents) {
  claim keeps_crystals_in_layers(old mantle, mantle)

  dissolved = Field.of_cells((sector, layer) => F64(mantle.at(sector, layer).dissolved))
  crystal = Field.of_cells((sector, layer) => F64(mantle.at(sector, layer).crystal))
  for sector in 0..sectors {
    for layer in 0..layers {
      mantle.pass_along(
        sector,
        layer,
        whole_parts(flux_along(dissolved, currents, sector, layer)),
        whole_parts(flux_along(crystal, currents, sector, layer)),
      )
      if layer < layers - 1 {
        mantle.pass_down(sector, layer, whole_parts(flux_down(dissolved, currents, sector, layer)))
      }
    }
  }
}

inline fn whole_parts(parts: F64) -> Int { parts.to_int_clamped(-capacity, capacity) }

// A downdraft hurries crystals along. An updraft can all but hold them still, but never lifts them.
fn falling_shares(currents: Currents, sector: Sector) -> Shares {
  List.filled_by(layers, layer => {
    speed = max(settling_speed + currents.down(sector, layer + 1), slowest_fall)
    (speed * 1000.0).to_int_clamped(0, 1000)
  })
}

// How much of a field leaves a cell for the next sector.
fn flux_along(field: Field, currents: Currents, sector: Sector, layer: Layer) -> F64 {
  speed = currents.along(sector + 1, layer)
  (source, way) = if speed > 0.0 { (sector, 1) } else { (sector + 1, -1) }
  flux(speed, field.at(source - way, layer), field.at(source, layer), field.at(source + way, layer))
}

// How much of a field leaves a cell for the layer below.
fn flux_down(field: Field, currents: Currents, sector: Sector, layer: Layer) -> F64 {
  speed = currents.down(sector, layer + 1)
  (source, way) = if speed > 0.0 { (layer, 1) } else { (layer + 1, -1) }
  flux(
    speed,
    field.at(sector, source - way),
    field.at(sector, source),
    field.at(sector, source + way),
  )
}

// Carrying the source cell's own value would blur every plume away. Van Leer's limiter leans toward
// the cell ahead as far as it can without making a new peak.
inline fn flux(speed: F64, behind: F64, source: F64, ahead: F64) -> F64 {
  (rise, next_rise) = (source - behind, ahead - source)
  lean = if rise * next_rise > 0.0 { rise * next_rise / (rise + next_rise) } else { 0.0 }
  speed * (source + (1.0 - speed.abs()) * lean)
}
