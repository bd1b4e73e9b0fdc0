// The chart, and the ways to reshape it. `current` is the very chart that the planet obeys, and is
// the one that's shown except while looking back.
import icons { Icon }
import ../picture/inks { ink_of }
import ../planet/presets { Preset }
import ../rules/chart { Chart, Tile, Verdict, columns, rows }
import ./chart_brush { Spot }
import ./chart_history { ChartHistory, Version, is_painted }
import ./my_drawing
import ./past
import ./readings { CellReading }

// The far ends of the axes.
const top_kelvins = columns * chart.column_span / chart.kelvin
const top_gigapascals = rows * chart.row_span / chart.gigapascal

pub var history = ChartHistory(ready_made(:showers))
var ink = Verdict.form

// Where each pointer that's down has drawn to, by its id. Together they make one stroke, which
// becomes a change when it first alters a tile.
var stroke_ends = Map<Int, Spot>()
var has_stroke_painted = false

pub live current = @history.now.chart

pub live displayed = if past.moment is some(moment) {
  Version.recalled(moment.settings.chart, moment.settings.preset)
} else {
  @history.now
}

live shows_my_drawing = @displayed.is_my_drawing(my_drawing.kept)
live can_undo = @history.can_undo() and not past.is_shown
live can_redo = @history.can_redo() and not past.is_shown

fn ready_made(chosen: Preset) -> Version {
  Version { chart: chosen.chart(), source: :ready_made(chosen) }
}

// A stroke that went on after another change, or after Undo or Redo, would be two changes.
pub fn end_stroke() {
  @stroke_ends.clear()
  @has_stroke_painted = false
}

fn choose(chosen: Preset) {
  claim if old past.viewed is not none { identical(@history, old @history) }

  if past.is_shown or @displayed.preset() == chosen { return }
  end_stroke()
  @history.change(ready_made(chosen))
  past.mark(:chart)
}

fn return_to_drawing() {
  claim if old past.viewed is not none { identical(@history, old @history) }

  if past.is_shown or @shows_my_drawing { return }
  kept = my_drawing.kept else return
  end_stroke()
  @history.change(Version { chart: kept, source: :my_drawing })
  past.mark(:chart)
}

pub fn recall(tiles: Chart, preset: Preset?) { @history.recall(Version.recalled(tiles, preset)) }

// Returns whether any tile was altered.
fn paint(tiles: [Tile], joins_last_change: Bool) -> Bool {
  claim is_painted(old @history.now.chart, @history.now.chart, tiles, @ink)

  @history.paint(tiles, @ink, my_drawing.kept, joins_last_change)
}

fn paint_and_keep(tiles: [Tile], joins_last_change: Bool = false) -> Bool {
  claim if old past.viewed is not none { identical(@history, old @history) }

  if past.is_shown or not paint(tiles, joins_last_change) { return false }
  my_drawing.keep(@current)
  past.mark(:chart)
  true
}

pub fn undo() {
  claim if old past.viewed is not none { identical(@history, old @history) }

  if not @can_undo { return }
  end_stroke()
  if @history.now.origin is :painted(replaced) { my_drawing.exchange(@current, replaced) }
  @history.undo()
  past.mark(:chart)
}

pub fn redo() {
  claim if old past.viewed is not none { identical(@history, old @history) }

  if not @can_redo { return }
  end_stroke()
  @history.redo()
  if @history.now.origin is :painted(replaced) { my_drawing.exchange(replaced, @current) }
  past.mark(:chart)
}

pub table label_of(verdict: Verdict) -> Str {
  :form     => "Form"
  :hold     => "Hold"
  :dissolve => "Dissolve"
}

pub view ChartEditor() {
  <section aria-labelledby="chart-title">
    <div class="chart-heading">
      <h2 id="chart-title">
        "Where crystals form"
        <small>
          if past.is_shown { "As it was then" } else { "Draw on the chart" }
        </small>
      </h2>
      <button class="small" disabled={not @can_undo} on.click={undo()}>
        <Icon name={icons.undo_2}/>"Undo"
      </button>
      <button class="small" disabled={not @can_redo} on.click={redo()}>
        <Icon name={icons.redo_2}/>"Redo"
      </button>
    </div>
    <div class="axes">
      <div class="heat-axis" aria-hidden="true">
        <span>"0"</span><span>"Heat →"</span><span>"{top_kelvins.with_commas()} K"</span>
      </div>
      <div class="pressure-axis" aria-hidden="true">
        <span>"0"</span><span>"Pressure →"</span><span>"{top_gigapascals}+ GPa"</span>
      </div>
      <Tiles/>
    </div>
  </section>

  // This is outside both sections, so that it can stay in sight all the way down the panel.
  <CellReading/>
  <section>
    <div class="segmented" role="group" aria-label="Ink">
      for verdict in Verdict.all {
        color = ink_of(verdict)
        <button aria-pressed={@ink == verdict} on.click={@ink = verdict}>
          <span class="swatch" style.background-color="rgb({color.r} {color.g} {color.b})"></span>
          {label_of(verdict)}
        </button>
      }
    </div>
    <div class="button-row" role="group" aria-label="Charts to try">
      for choice in Preset.all {
        <button
          class="small"
          aria-pressed={@displayed.preset() == choice}
          data-tip={choice.hint}
          disabled={past.is_shown}
          on.click={choose(choice)}
        >
          {choice.label}
        </button>
      }
      <button
        class="small drawing"
        aria-pressed={@shows_my_drawing}
        data-tip="The chart as you last drew it"
        disabled={my_drawing.kept is none or past.is_shown}
        on.click={return_to_drawing()}
      >
        "My drawing"
      </button>
    </div>
  </section>
}

fn spot_of(event: PointerEvent) -> Spot {
  Spot {
    x: event.x / max(event.width, 1.0) * F64(columns),
    y: event.y / max(event.height, 1.0) * F64(rows),
  }
}

view Tiles() {
  var cursor = Tile { row: rows / 2, column: columns / 2 }

  fn draw_to(event: PointerEvent) {
    spot = spot_of(event)
    tiles = chart_brush.tiles_along(@stroke_ends.get(event.id) else spot, spot)
    if paint_and_keep(tiles, joins_last_change: @has_stroke_painted) { @has_stroke_painted = true }
    @stroke_ends[event.id] = spot
  }

  fn lift(event: PointerEvent) {
    _ = @stroke_ends.swap_remove(event.id)
    if @stroke_ends.is_empty() { end_stroke() }
  }

  fn move_cursor(down: Int, across: Int) {
    @cursor = Tile {
      row: (@cursor.row + down).clamp(0, rows - 1),
      column: (@cursor.column + across).clamp(0, columns - 1),
    }
  }

  <svg
    class="chart"
    viewBox="0 0 {columns} {rows}"
    role="application"
    aria-label="Chart of pressure and heat. Arrow keys choose a tile, and Enter paints it."
    aria-disabled={past.is_shown}
    tabindex="0"
    on.pointerdown={if event.button == 0 and not past.is_shown { draw_to(event) }}
    on.pointermove={if @stroke_ends.has(event.id) { draw_to(event) }}
    on.pointerup={lift(event)}
    on.pointercancel={lift(event)}
    on.keydown.up.prevent={move_cursor(-1, 0)}
    on.keydown.down.prevent={move_cursor(1, 0)}
    on.keydown.left.prevent={move_cursor(0, -1)}
    on.keydown.right.prevent={move_cursor(0, 1)}
    on.keydown.enter={if paint_and_keep([@cursor]) { end_stroke() }}
  >
    for row in 0..rows {
      for column in 0..columns {
        verdict = @displayed.chart.at(Tile { row, column })
        color = ink_of(verdict)
        <rect
          class="tile {verdict.name}"
          fill="rgb({color.r} {color.g} {color.b})"
          x={column}
          y={row}
          width="1"
          height="1"
        />
      }
    }
    <Cells/>
    <rect class="cursor" x={@cursor.column} y={@cursor.row} width="1" height="1"/>
  </svg>
}

// The planet's cells, as a dot on each tile that has any, and a ring for the one that's pointed at.
view Cells() {
  for (tile, count) in readings.census key tile {
    size = min(0.06 + F64(count).sqrt() / 55.0, 0.4)
    <circle class="dot" cx={F64(tile.column) + 0.5} cy={F64(tile.row) + 0.5} r={size}/>
  }
  if readings.probe is some(probe) {
    <circle
      class="probe"
      cx={F64(probe.cell.heat) / F64(chart.column_span)}
      cy={min(F64(probe.pressure) / F64(chart.row_span), F64(rows) - 0.01)}
      r="0.6"
    />
  }
}
