// Which of the chart's tiles a stroke covers.
import ../rules/chart { Tile, columns, rows }

// A place on the chart, in tiles from its top left corner.
pub data Spot { x: F64, y: F64 }

const reach = 1.2

// A quick drag is reported as a few spots that are far apart, so the whole line between two counts.
pub fn tiles_along(from: Spot, to: Spot) -> List<Tile> {
  var tiles = List<Tile>()
  for row in 0..rows {
    for column in 0..columns {
      center = Spot { x: F64(column) + 0.5, y: F64(row) + 0.5 }
      if distance_to_line(center, from, to) <= reach { tiles.push(Tile { row, column }) }
    }
  }

  tiles
}

fn distance_to_line(spot: Spot, from: Spot, to: Spot) -> F64 {
  (dx, dy) = (to.x - from.x, to.y - from.y)
  (x, y) = (spot.x - from.x, spot.y - from.y)
  along = ((x * dx + y * dy) / max(dx * dx + dy * dy, 1e-9)).clamp(0.0, 1.0)
  (x - dx * along).hypot(y - dy * along)
}
