import ./cell { capacity }
import ./chart { Tile }

fn column_of(cell: Cell) -> Column { Column { cells: List.filled(layers, cell) } }

fn crystals(column: Column) -> List<Int> { column.cells.map(cell => Int(cell.crystal)) }

const clear = Cell { dissolved: 0, crystal: 0, heat: 1_000_000 }
const brine = Cell { dissolved: 200_000, crystal: 0, heat: 1_000_000 }

test "pressure is the weight above, so carbon presses only on what's below it" {
  var column = column_of(clear)
  column.cells[2].dissolved = 500_000
  expect [0, 1, 2, 3, 4].map(layer => column.pressure(layer) / 1_000_000) == [0, 8, 16, 30, 38]
}

test "crystals form in just the layers whose pressure is on the painted tile" {
  var chart = Chart.filled(:hold), column = column_of(brine)
  chart.paint(Tile { row: 1, column: 4 }, :form)
  column.cells[4].heat = 999_999
  column.react(chart)

  // Each layer adds 10.4 GPa, so 3, 4 and 5 are from 30 to 60 GPa. But 4 is too cold for the tile.
  expect crystals(column)[..7] == [0, 0, 0, 5000, 0, 5000, 0]
  expect crystals(column).sum() == 10_000
}

test "the fastest crystals visit every layer, warm it, and stop on the core" {
  var column = column_of(clear)
  column.cells[0].crystal = 4000
  for step in 1..60 {
    column.sink(List.filled(layers, 1000))
    expect column.cells[min(step, layers - 1)].crystal == 4000
  }

  expect column.cells[0].heat == 1_000_000
  expect column.cells[1..].all(cell => cell.heat == 1_000_100)
}

test "crystals pile up on a cell that's full" {
  var column = column_of(clear)
  column.cells[47].crystal = capacity - 10
  column.cells[46].crystal = 500
  column.sink(List.filled(layers, 500))
  expect crystals(column)[45..] == [0, 490, capacity]
}
