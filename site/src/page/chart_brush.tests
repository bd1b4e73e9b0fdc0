test "a dab covers a tile and its four neighbors" {
  spot = Spot { x: 5.5, y: 2.5 }
  expect tiles_along(spot, spot).map(tile => (Int(tile.column), Int(tile.row)))
    == [(5, 1), (4, 2), (5, 2), (6, 2), (5, 3)]
}

test "a quick drag that leaves the chart has no gaps" {
  expect tiles_along(Spot { x: -9.0, y: 4.5 }, Spot { x: 99.0, y: 4.5 }).size == 3 * columns
}
