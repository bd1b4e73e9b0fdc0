// A cold snap, which chills the whole planet for a while.
import ../rules/chart { kelvin }
import ../rules/column { Layer, layers }
import ../rules/mantle { Mantle, Sector, has_same_carbon, keeps_crystals_in_layers, sectors }
import ./climate { steps_per_second }

const whole_steps = 300

// What every cell loses as each of a snap's steps begins.
const heat_lost = 5 * kelvin

// It's counted in the planet's steps, so neither the pace nor the frame rate can alter its length.
pub data Snap { steps_left: Int = 0 } where 0 <= steps_left <= whole_steps

pub fn Snap.is_on(self) -> Bool { @steps_left > 0 }

pub fn Snap.seconds_left(self) -> Int {
  claim (result - 1) * 30 < @steps_left <= result * 30

  @steps_left.ceil_div(steps_per_second)
}

// Starts a whole snap, or calls off the rest of one.
pub fn Snap.toggle(edit self) {
  @steps_left = if @is_on() { 0 } else { whole_steps }
}

// Every cell has lost 5 K, or all of its heat if it had less, and nothing else.
pub spec fn is_chilled(before: Mantle, after: Mantle) -> Bool {
  has_same_carbon(before, after) and every sector in 0..sectors {
    every layer in 0..layers {
      after.at(sector, layer).heat == heat_left(before, sector, layer)
    }
  }
}

spec fn heat_left(before: Mantle, sector: Sector, layer: Layer) -> Int {
  max(before.at(sector, layer).heat - 5000, 0)
}

// The cells that come before this one have been chilled, and the rest haven't.
spec fn is_chilled_up_to(before: Mantle, after: Mantle, sector: Int, layer: Int) -> Bool {
  every s in 0..sectors {
    every l in 0..layers {
      is_done = s < sector or (s == sector and l < layer)
      after.at(s, l).heat == (if is_done { heat_left(before, s, l) } else { before.at(s, l).heat })
    }
  }
}

pub fn chill(edit mantle: Mantle) {
  claim is_chilled(old mantle, mantle)
  claim keeps_crystals_in_layers(old mantle, mantle)

  for sector in 0..sectors {
    for layer in 0..layers {
      invariant is_chilled_up_to(old mantle, mantle, sector, layer)

      mantle.warm(sector, layer, -heat_lost)
    }
  }
}
