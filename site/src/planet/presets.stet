// Charts to start from.
import ../rules/chart { Chart, Tile, Verdict }

pub table Preset | label: Str  | hint: Str {
  showers        | "Showers"   | "Cool fluid rains, and the depths dissolve it again"
  sealed         | "Sealed"    | "Whatever rises rains straight back, so the heat stays trapped"
  decks          | "Two decks" | "Crystals form at two depths, and dissolve in between"
  hot_snow       | "Hot snow"  | "Crystals form in the heat, so they snow from the heads of plumes"
  blizzard       | "Blizzard"  | "Almost nothing dissolves, and diamond buries the core"
  thaw           | "Thaw"      | "Everything dissolves, leaving a blank chart to draw on"
}

pub fn Preset.chart(self) -> Chart {
  var made = Chart.filled(:hold)
  for row in 0..chart.rows {
    for column in 0..chart.columns { made.paint(Tile { row, column }, @verdict(row, column)) }
  }

  made
}

// Crystals need some pressure, and in the depths they only survive in the cold.
const shower_edges: [Int; 20] = [
  -1, 8, 10, 11, 12, 12, 13, 13, 13, 13, 12, 11, 10, 8, 6, 4, 2, 0, -1, -1,
]

fn Preset.verdict(self, row: Int, column: Int) -> Verdict {
  match self {
    :showers => forms_below(shower_edges[row], column)
    :sealed => if row == 0 { :dissolve } else { forms_below(min(16 + row, 66 - 6 * row), column) }
    :decks => if row is 1..=2 | 8..=9 { forms_below(11 + row / 2, column) } else { :dissolve }
    :hot_snow => if row is 1..=4 { forms_below(column, 6 + row) } else { :dissolve }
    :blizzard => if row == 0 { :hold } else { forms_below(16 + row * 2 / 3, column) }
    :thaw => :dissolve
  }
}

// A line of tiles that hold runs between those that form and those that dissolve.
fn forms_below(edge: Int, column: Int) -> Verdict {
  if column < edge { :form } else if column == edge { :hold } else { :dissolve }
}
