// The planet as a whole, and the order in which things happen to it.
import math { tau }
import ../rules/cell { capacity }
import ../rules/chart { Chart, never_says }
import ../rules/column { layers }
import ../rules/mantle {
  Mantle, StoredMantle, all_crystals, falls_one_layer_at_most, has_same_carbon, is_nowhere_warmer,
  keeps_crystals_in_layers, sectors,
}
import ./brush { Touch }
import ./climate { Climate }
import ./cold_snap { is_chilled }
import ./currents { Currents, StoredCurrents }
import ./field { Field }
import ./transport

const lift_per_kelvin = 0.000005

// The speed that stirring gives the fluid, for each cell that the hand moves.
const grip = 0.08

// A planet has taken this many steps before it's first shown.
pub const head_start = 6 * climate.steps_per_second

// `age` is in steps.
pub type Planet {
  pub readonly mantle: Mantle,
  pub readonly currents: Currents,
  pub readonly age: Size,
}
  // Between steps, whatever the viewer does, each cell keeps its crystals and its dissolved carbon.
  claim every pub method except [step] { has_same_carbon(old @mantle, @mantle) }

// Each number gives a different planet.
pub fn Planet.new(number: Size = 0) -> Planet {
  var mantle = Mantle.new(0)
  for sector in 0..sectors {
    for layer in 0..layers {
      climate.pull(edit mantle, sector, layer, first_warmth(sector, layer, F64(number)), 1.0)
    }
  }

  Planet { mantle, currents: Currents(), age: 0 }
}

// A planet whose first plumes and showers are already under way.
pub fn Planet.stirring(chart: Chart, number: Size) -> Planet {
  var planet = Planet(number: number)
  for _ in 0..head_start { planet.step(chart) }
  planet
}

// Hot blobs at uneven heights over a warm floor, which become the first plumes. The fluid between
// them is cool enough to rain.
fn first_warmth(sector: Int, layer: Int, shift: F64) -> F64 {
  (angle, depth) = (F64(sector) / F64(sectors) * tau, F64(layer) / F64(layers))
  swell = (
    angle * 9.0 + (angle * 2.0 + shift).sin() * 2.0 + (angle * 5.0 + 1.0 + shift * 2.3).sin()
  ).sin()
  top = 0.5 + 0.2 * (angle * 4.0 + 2.0 + shift * 3.7).sin()
  plume = ((swell - 0.6) * 5.0).clamp(0.0, 1.0) * ((depth - top) * 8.0).clamp(0.0, 1.0)
  50.0 + swell * 300.0 + depth.powi(4) * 900.0 + plume * 1300.0
}

// A planet that's put by, for the page to keep. It shares no list's type with Planet, since a page
// checks each write to any type that its vars can hold, and that would double the time of a step.
pub type StoredPlanet { mantle: StoredMantle, currents: StoredCurrents, pub readonly age: Size }

pub fn Planet.store(self) -> StoredPlanet {
  claim identical(result.restore(), self)

  StoredPlanet { mantle: @mantle.store(), currents: @currents.store(), age: @age }
}

pub fn StoredPlanet.restore(self) -> Planet {
  Planet { mantle: @mantle.restore(), currents: @currents.restore(), age: @age }
}

pub fn Planet.seconds(self) -> F32 { climate.seconds_in(@age) }

pub fn Planet.step(edit self, chart: Chart, forcing: Climate = Climate {}) {
  // A snap's step begins with the chill, which the currents then feel and carry. No other has one.
  claim cold_snap.chill.calls.size == (if forcing.is_cold_snap { 1 } else { 0 })
  claim before lift(felt) { is_start_of_step(old @mantle, felt, forcing) }
  claim before transport.carry(carried, _) { is_start_of_step(old @mantle, carried, forcing) }

  // Crystals fall just once, and the cells react just once, by the chart that was given.
  claim Mantle.sink.calls.size == 1 and Mantle.react.calls.size == 1
  claim before Mantle.react(_, used) { used == chart }

  // The whole step, currents and all, takes no crystal past a layer, and ends with that reaction.
  claim before Mantle.react(moved, _) { falls_one_layer_at_most(old @mantle, moved) }
  claim every Mantle.react(reacted, _) returned _ { identical(reacted, @mantle) }

  // The fall isn't thrown away: each layer comes to the reaction with the crystals that it left.
  claim before Mantle.react(moved, _) {
    every Mantle.sink(sunk, _) returned _ { keeps_crystals_in_layers(sunk, moved) }
  }

  // Diamond never appears or vanishes unless the chart says so somewhere.
  claim if never_says(chart, :form) { all_crystals(@mantle) <= all_crystals(old @mantle) }
  claim if never_says(chart, :dissolve) { all_crystals(@mantle) >= all_crystals(old @mantle) }

  // The other claims are about steps that finish, and a panic would freeze the planet.
  claim never panics except [one_step_older]

  if forcing.is_cold_snap { cold_snap.chill(edit @mantle) }
  @currents.step(lift(@mantle))
  transport.carry(edit @mantle, @currents)
  forcing.step(edit @mantle, @age)
  @mantle.react(chart)
  @age = one_step_older(@age)
}

spec fn is_start_of_step(before: Mantle, start: Mantle, forcing: Climate) -> Bool {
  if forcing.is_cold_snap { is_chilled(before, start) } else { identical(start, before) }
}

// This would overflow after 76 million years of play.
fn one_step_older(age: Size) -> Size { age + 1 }

pub fn Planet.touch(edit self, touch: Touch, seconds: F64) {
  // Cool never warms a cell, Warm never cools one, and Stir does neither.
  claim if touch.tool != :warm { is_nowhere_warmer(@mantle, old @mantle) }
  claim if touch.tool != :cool { is_nowhere_warmer(old @mantle, @mantle) }
  claim never panics

  match touch.tool {
    :cool | :warm => touch.pull(edit @mantle, seconds)
    :stir => @currents.stir(touch.footprint(), touch.along * grip, touch.down * grip)
  }
}

fn lift(mantle: Mantle) -> Field {
  Field.of_cells((sector, layer) => {
    richness = F64(mantle.at(sector, layer).carbon()) / F64(capacity)
    (climate.warmth(mantle, sector, layer) - ballast(richness)) * lift_per_kelvin
  })
}

// How many kelvins warmer carbon has to be to float, which is what lets a rich layer lie still on
// top of the heat. Past a point, more carbon adds less, so that even the richest can boil over.
fn ballast(richness: F64) -> F64 { min(richness * 4600.0, 1800.0 + richness * 1000.0) }
