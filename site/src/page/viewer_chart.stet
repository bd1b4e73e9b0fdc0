// The viewer's chart, and the changes that can be made to it. `current` is the very chart that the
// planet obeys.
import ../planet/presets { Preset }
import ../rules/chart { Chart, Tile, Verdict }
import ./chart_brush { Spot }
import ./chart_history { ChartHistory, Version, is_painted }
import ./my_drawing
import ./past

pub var history = ChartHistory(ready_made(:showers))
pub var ink = Verdict.form

// Where each pointer that's down has drawn to, by its id. Together they make one stroke, which
// becomes a change when it first alters a tile.
var stroke_ends = Map<Int, Spot>()
var has_stroke_painted = false

pub live current = @history.now.chart

fn ready_made(chosen: Preset) -> Version {
  Version { chart: chosen.chart(), source: :ready_made(chosen) }
}

pub fn pick_ink(chosen: Verdict) { @ink = chosen }

pub type Request =
  | choose(Preset)
  | return_to_drawing
  | paint_tile(Tile)
  | extend_stroke(List<Tile>)
  | undo
  | redo

// Whatever the viewer asks of the chart comes through here.
pub fn ask(request: Request) {
  claim if old past.viewed is not none { identical(@history, old @history) }

  if past.is_shown or not carry_out(request) { return }

  // A stroke that went on after another change, or after Undo or Redo, would be two changes.
  if request is :extend_stroke(_) { @has_stroke_painted = true } else { end_stroke() }
  past.mark(:chart)
}

// This and the functions that it calls return whether they changed anything.
fn carry_out(request: Request) -> Bool {
  match request {
    :choose(preset) => choose(preset)
    :return_to_drawing => return_to_drawing()
    :paint_tile(tile) => paint_and_keep([tile], false)
    :extend_stroke(tiles) => paint_and_keep(tiles, @has_stroke_painted)
    :undo => undo()
    :redo => redo()
  }
}

fn choose(chosen: Preset) -> Bool {
  if @history.now.preset() == chosen { return false }
  @history.change(ready_made(chosen))
  true
}

fn return_to_drawing() -> Bool {
  drawing = my_drawing.kept else return false
  if @history.now.is_my_drawing(drawing) { return false }
  @history.change(Version { chart: drawing, source: :my_drawing })
  true
}

fn paint(tiles: [Tile], joins_last_change: Bool) -> Bool {
  claim is_painted(old @history.now.chart, @history.now.chart, tiles, @ink)

  @history.paint(tiles, @ink, my_drawing.kept, joins_last_change)
}

fn paint_and_keep(tiles: [Tile], joins_last_change: Bool) -> Bool {
  if not paint(tiles, joins_last_change) { return false }
  my_drawing.keep(@current)
  true
}

fn undo() -> Bool {
  if not @history.can_undo() { return false }
  if @history.now.origin is :painted(replaced) { my_drawing.exchange(@current, replaced) }
  @history.undo()
  true
}

fn redo() -> Bool {
  if not @history.can_redo() { return false }
  @history.redo()
  if @history.now.origin is :painted(replaced) { my_drawing.exchange(replaced, @current) }
  true
}

// Start from here brings back a moment's chart, which is no request, and makes no mark.
pub fn recall(tiles: Chart, preset: Preset?) { @history.recall(Version.recalled(tiles, preset)) }

pub fn is_drawing(pointer: Int) -> Bool { @stroke_ends.has(pointer) }

pub fn draw_to(pointer: Int, spot: Spot) {
  ask(:extend_stroke(chart_brush.tiles_along(@stroke_ends.get(pointer) else spot, spot)))
  @stroke_ends[pointer] = spot
}

pub fn lift(pointer: Int) {
  _ = @stroke_ends.swap_remove(pointer)
  if @stroke_ends.is_empty() { end_stroke() }
}

pub fn end_stroke() {
  @stroke_ends.clear()
  @has_stroke_painted = false
}
