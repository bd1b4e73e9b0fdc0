// The chart that says where crystals form and dissolve. It's a grid of tiles, with a row for each
// band of pressure and a column for each band of heat. The page draws these same tiles, so there's
// no finer curve hidden behind them.
import json { Json }

pub const rows = 20
pub const columns = 28

// Pressure is in kilopascals, and heat in thousandths of a kelvin.
pub const gigapascal = 1_000_000
pub const kelvin = 1000
pub const row_span = 30 * gigapascal
pub const column_span = 250 * kelvin
pub const max_heat = columns * column_span - 1

pub type Pressure = Int where it >= 0
pub type Heat = Int where 0 <= it <= max_heat
pub type Row = Int where 0 <= it < rows
pub type HeatColumn = Int where 0 <= it < columns

pub type Verdict = form | hold | dissolve
Verdict is Json

pub data Tile { row: Row, column: HeatColumn }

// The last row has no end, so every pressure has a tile.
pub fn tile_for(pressure: Pressure, heat: Heat) -> Tile {
  claim result.column * column_span <= heat < (result.column + 1) * column_span
  claim result.row * row_span <= pressure
  claim pressure < (result.row + 1) * row_span or result.row == rows - 1

  Tile { row: min(pressure / row_span, rows - 1), column: heat / column_span }
}

pub type Chart { verdicts: List<Verdict> } where verdicts.size == rows * columns
pub Chart is Json

pub fn Chart.filled(verdict: Verdict) -> Chart {
  claim every tile: Tile { result.at(tile) == verdict }

  Chart { verdicts: List.filled(rows * columns, verdict) }
}

pub fn Chart.at(self, tile: Tile) -> Verdict { @verdicts[tile.row * columns + tile.column] }

pub spec fn never_says(chart: Chart, verdict: Verdict) -> Bool {
  every tile: Tile { chart.at(tile) != verdict }
}

pub fn Chart.paint(edit self, tile: Tile, verdict: Verdict) {
  claim @at(tile) == verdict
  claim every other: Tile { other == tile or @at(other) == (old self).at(other) }

  @verdicts[tile.row * columns + tile.column] = verdict
}
