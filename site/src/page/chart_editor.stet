// The chart as it's shown, and the controls that reshape it.
import icons { Icon }
import ../picture/inks { ink_of }
import ../planet/presets { Preset }
import ../rules/chart { Tile, Verdict, columns, rows }
import ./chart_brush { Spot }
import ./chart_history { Version }
import ./my_drawing
import ./past
import ./readings { CellReading }
import ./viewer_chart { ask }

// The far ends of the axes.
const top_kelvins = columns * chart.column_span / chart.kelvin
const top_gigapascals = rows * chart.row_span / chart.gigapascal

// The settings change with each step of a snap, and these keep that from drawing the chart again.
pub live shown_chart = past.shown_settings.chart
live shown_preset = past.shown_settings.preset

// A drawn chart that's shown in the past lights the button only if it has the same tiles.
live shows_my_drawing = if past.is_shown {
  Version.recalled(@shown_chart, @shown_preset).is_my_drawing(my_drawing.kept)
} else {
  viewer_chart.history.now.is_my_drawing(my_drawing.kept)
}

live can_undo = viewer_chart.history.can_undo() and not past.is_shown
live can_redo = viewer_chart.history.can_redo() and not past.is_shown

pub table label_of(verdict: Verdict) -> Str {
  :form     => "Form"
  :hold     => "Hold"
  :dissolve => "Dissolve"
}

pub view ChartEditor() {
  <section aria-labelledby="chart-title">
    <div class="chart-heading">
      <h2 id="chart-title">
        "Where crystals form"
        <small>
          if past.is_shown { "As it was then" } else { "Draw on the chart" }
        </small>
      </h2>
      <button class="small" disabled={not @can_undo} on.click={ask(:undo)}>
        <Icon name={icons.undo_2}/>"Undo"
      </button>
      <button class="small" disabled={not @can_redo} on.click={ask(:redo)}>
        <Icon name={icons.redo_2}/>"Redo"
      </button>
    </div>
    <div class="axes">
      <div class="heat-axis" aria-hidden="true">
        <span>"0"</span><span>"Heat →"</span><span>"{top_kelvins.with_commas()} K"</span>
      </div>
      <div class="pressure-axis" aria-hidden="true">
        <span>"0"</span><span>"Pressure →"</span><span>"{top_gigapascals}+ GPa"</span>
      </div>
      <Tiles/>
    </div>
  </section>

  // This is outside both sections, so that it can stay in sight all the way down the panel.
  <CellReading/>
  <section>
    <div class="segmented" role="group" aria-label="Ink">
      for verdict in Verdict.all {
        color = ink_of(verdict)
        <button
          aria-pressed={viewer_chart.ink == verdict}
          on.click={viewer_chart.pick_ink(verdict)}
        >
          <span class="swatch" style.background-color="rgb({color.r} {color.g} {color.b})"></span>
          {label_of(verdict)}
        </button>
      }
    </div>
    <div class="button-row" role="group" aria-label="Charts to try">
      for choice in Preset.all {
        <button
          class="small"
          aria-pressed={@shown_preset == choice}
          data-tip={choice.hint}
          disabled={past.is_shown}
          on.click={ask(:choose(choice))}
        >
          {choice.label}
        </button>
      }
      <button
        class="small drawing"
        aria-pressed={@shows_my_drawing}
        data-tip="The chart as you last drew it"
        disabled={my_drawing.kept is none or past.is_shown}
        on.click={ask(:return_to_drawing)}
      >
        "My drawing"
      </button>
    </div>
  </section>
}

fn spot_of(event: PointerEvent) -> Spot {
  Spot {
    x: event.x / max(event.width, 1.0) * F64(columns),
    y: event.y / max(event.height, 1.0) * F64(rows),
  }
}

view Tiles() {
  var cursor = Tile { row: rows / 2, column: columns / 2 }

  fn move_cursor(down: Int, across: Int) {
    @cursor = Tile {
      row: (@cursor.row + down).clamp(0, rows - 1),
      column: (@cursor.column + across).clamp(0, columns - 1),
    }
  }

  <svg
    class="chart"
    viewBox="0 0 {columns} {rows}"
    role="application"
    aria-label="Chart of pressure and heat. Arrow keys choose a tile, and Enter paints it."
    aria-disabled={past.is_shown}
    tabindex="0"
    on.pointerdown={
      if event.button == 0 and not past.is_shown { viewer_chart.draw_to(event.id, spot_of(event)) }
    }
    on.pointermove={
      if viewer_chart.is_drawing(event.id) { viewer_chart.draw_to(event.id, spot_of(event)) }
    }
    on.pointerup={viewer_chart.lift(event.id)}
    on.pointercancel={viewer_chart.lift(event.id)}
    on.keydown.up.prevent={move_cursor(-1, 0)}
    on.keydown.down.prevent={move_cursor(1, 0)}
    on.keydown.left.prevent={move_cursor(0, -1)}
    on.keydown.right.prevent={move_cursor(0, 1)}
    on.keydown.enter={ask(:paint_tile(@cursor))}
  >
    for row in 0..rows {
      for column in 0..columns {
        verdict = @shown_chart.at(Tile { row, column })
        color = ink_of(verdict)
        <rect
          class="tile {verdict.name}"
          fill="rgb({color.r} {color.g} {color.b})"
          x={column}
          y={row}
          width="1"
          height="1"
        />
      }
    }
    <Cells/>
    <rect class="cursor" x={@cursor.column} y={@cursor.row} width="1" height="1"/>
  </svg>
}

// The planet's cells, as a dot on each tile that has any, and a ring for the one that's pointed at.
view Cells() {
  for (tile, count) in readings.census key tile {
    size = min(0.06 + F64(count).sqrt() / 55.0, 0.4)
    <circle class="dot" cx={F64(tile.column) + 0.5} cy={F64(tile.row) + 0.5} r={size}/>
  }
  if readings.probe is some(probe) {
    <circle
      class="probe"
      cx={F64(probe.cell.heat) / F64(chart.column_span)}
      cy={min(F64(probe.pressure) / F64(chart.row_span), F64(rows) - 0.01)}
      r="0.6"
    />
  }
}
