expect tile_for(0, 0) == Tile { row: 0, column: 0 }
expect tile_for(29_999_999, 249_999) == Tile { row: 0, column: 0 }
expect tile_for(30_000_000, 250_000) == Tile { row: 1, column: 1 }
expect tile_for(100 * gigapascal, 3100 * kelvin) == Tile { row: 3, column: 12 }
expect tile_for(960 * gigapascal, max_heat) == Tile { row: 19, column: 27 }

test "painting changes one tile" (tile: Tile, other: Tile) {
  var chart = Chart.filled(:hold)
  chart.paint(tile, :form)
  expect chart.at(other) == (if other == tile { Verdict.form } else { Verdict.hold })
}
