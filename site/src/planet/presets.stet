// Charts to start from.
import ../rules/chart { Chart, Tile, Verdict }

pub table Preset | label: Str {
  showers        | "Showers"
}

pub fn Preset.chart(self) -> Chart {
  var made = Chart.filled(:hold)
  for row in 0..chart.rows {
    for column in 0..chart.columns { made.paint(Tile { row, column }, @verdict(row, column)) }
  }

  made
}

fn Preset.verdict(self, row: Int, column: Int) -> Verdict {
  match self {
    :showers => cooler_than(shower_edge[row], column)
  }
}

// In each row, crystals form to the left of this column. They need some pressure, and in the
// depths they only survive in the cold.
const shower_edge: [Int; 20] = [
  -1, 6, 9, 10, 11, 11, 12, 12, 13, 13, 12, 11, 10, 8, 6, 4, 2, 0, -1, -1,
]

fn cooler_than(edge: Int, column: Int) -> Verdict {
  if column < edge { :form } else if column == edge { :hold } else { :dissolve }
}
