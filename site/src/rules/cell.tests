fn reacted(take cell: Cell, verdict: Verdict) -> Cell {
  cell.react(verdict)
  cell
}

const slush = Cell { dissolved: 200_000, crystal: 40_000, heat: 3_000_000 }

expect slush.fluid() == 760_000
expect slush.weight() == 10_880_000
expect reacted(slush, :hold) == slush
expect reacted(slush, :form) == Cell { dissolved: 195_000, crystal: 45_000, heat: 3_003_000 }
expect reacted(slush, :dissolve) == Cell { dissolved: 202_000, crystal: 38_000, heat: 2_998_800 }

test "even the last part changes" {
  expect reacted(Cell { dissolved: 1, crystal: 0, heat: 0 }, :form).crystal == 1
  expect reacted(Cell { dissolved: 0, crystal: 1, heat: 0 }, :dissolve).crystal == 0
}

test "heat stops at the chart's edges" (start: Cell) {
  var cell = start
  cell.warm(Int.max_value())
  expect cell.heat == max_heat
  cell.warm(Int.min_value())
  expect cell.heat == 0
}
