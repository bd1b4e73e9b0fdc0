// One row of a chart, from cold to hot.
fn sketch(preset: Preset, row: chart.Row) -> Text {
  made = preset.chart()
  List
    .filled_by(chart.columns, column => made.at(Tile { row, column }).name.first_bytes(1))
    .join("")
}

expect sketch(:showers, 0) == "dddddddddddddddddddddddddddd"
expect sketch(:showers, 4) == "ffffffffffffhddddddddddddddd"
expect sketch(:hot_snow, 2) == "ddddddddhfffffffffffffffffff"
expect sketch(:decks, 5) == sketch(:thaw, 5)
expect sketch(:decks, 8) == "fffffffffffffffhdddddddddddd"
