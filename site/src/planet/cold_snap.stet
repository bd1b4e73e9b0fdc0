// A cold snap, which chills the whole planet for a while.
import ../rules/chart { kelvin }
import ../rules/column { layers }
import ../rules/mantle { Mantle, sectors }
import ./climate { steps_per_second }

const whole_steps = 300

// What every cell loses as each of a snap's steps begins.
const heat_lost = 5 * kelvin

// It's counted in the planet's steps, so neither the pace nor the frame rate can alter its length.
pub data Snap { steps_left: Int = 0 } where 0 <= steps_left <= whole_steps

pub fn Snap.is_on(self) -> Bool { @steps_left > 0 }

pub fn Snap.seconds_left(self) -> Int { @steps_left.ceil_div(steps_per_second) }

// Starts a whole snap, or calls off the rest of one.
pub fn Snap.toggle(edit self) {
  @steps_left = if @is_on() { 0 } else { whole_steps }
}

pub fn chill(edit mantle: Mantle) {
  for sector in 0..sectors {
    for layer in 0..layers { mantle.warm(sector, layer, -heat_lost) }
  }
}
