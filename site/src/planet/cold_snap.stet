// A cold snap, which chills the whole planet for a while.
import ../rules/chart { kelvin }
import ../rules/column { layers }
import ../rules/mantle { Mantle, sectors }

// What every cell loses as each of a snap's steps begins.
const heat_lost = 5 * kelvin

pub fn chill(edit mantle: Mantle) {
  for sector in 0..sectors {
    for layer in 0..layers { mantle.warm(sector, layer, -heat_lost) }
  }
}
