// The chart as it is now, and the versions of it that Undo and Redo go to.
import extra/undo { History }
import ../planet/presets { Preset }
import ../rules/chart { Chart, Tile, Verdict }

// Which button a chart lights. A drawing that's recalled from the past may not be the kept one.
pub type Source = ready_made(Preset) | my_drawing | recalled_drawing

// How a version came about. `replaced` is what My drawing was before the paint.
pub type Origin = chosen | painted(replaced: Chart?)

pub data Version { chart: Chart, source: Source, origin: Origin = :chosen }

// A moment's chart, which is ready-made or else drawn.
pub fn Version.recalled(chart: Chart, preset: Preset?) -> Version {
  Version {
    chart,
    source: if preset is some(made) { :ready_made(made) } else { :recalled_drawing },
  }
}

pub fn Version.preset(self) -> Preset? {
  if @source is :ready_made(made) { made } else { none }
}

pub fn Version.is_my_drawing(self, kept: Chart?) -> Bool {
  @source == :my_drawing or (@source == :recalled_drawing and kept == @chart)
}

pub type ChartHistory { pub readonly now: Version, steps: History<Version> }
  claim @steps.max_steps >= 100

pub fn ChartHistory.new(first: Version) -> ChartHistory {
  ChartHistory { now: first, steps: History<Version>.new() }
}

pub fn ChartHistory.can_undo(self) -> Bool { @steps.can_undo() }

pub fn ChartHistory.can_redo(self) -> Bool { @steps.can_redo() }

// One Undo takes it back exactly, and there's nothing to redo.
spec fn is_one_change(before: ChartHistory, after: ChartHistory) -> Bool {
  after.can_undo() and undone(after).now == before.now and not after.can_redo()
}

pub fn ChartHistory.change(edit self, next: Version) {
  claim @now == next and is_one_change(old self, self)

  @steps.record(@now)
  @now = next
}

// If the tiles are the same already, only the lit button changes, and there's nothing more to undo.
pub fn ChartHistory.recall(edit self, version: Version) {
  claim @now.chart == version.chart and @now.source == version.source
  claim if version.chart != old @now.chart { is_one_change(old self, self) and @now == version }
  claim if version.chart == old @now.chart {
    identical(@steps, old @steps) and @now.origin == old @now.origin
  }

  if version.chart == @now.chart { @now.source = version.source } else { @change(version) }
}

pub spec fn is_painted(before: Chart, after: Chart, tiles: [Tile], ink: Verdict) -> Bool {
  every tile: Tile {
    after.at(tile) == (if tiles.has(tile) { ink } else { before.at(tile) })
  }
}

// Returns whether any tile was altered. All but the first part of a stroke joins the last change.
pub fn ChartHistory.paint(
  edit self,
  tiles: [Tile],
  ink: Verdict,
  replaced: Chart?,
  joins_last_change: Bool,
) -> Bool {
  claim is_painted(old @now.chart, @now.chart, tiles, ink)
  claim result == (any tile in tiles { (old @now.chart).at(tile) != ink })
  claim if not result { identical(self, old self) }
  claim if result and not joins_last_change { is_one_change(old self, self) }
  claim if joins_last_change { identical(@steps, old @steps) }

  if tiles.all(tile => @now.chart.at(tile) == ink) { return false }
  if not joins_last_change {
    @change(Version { chart: @now.chart, source: :my_drawing, origin: :painted(replaced) })
  }

  for tile in tiles { @now.chart.paint(tile, ink) }
  true
}

pub fn ChartHistory.undo(edit self) {
  claim identical(self, undone(old self))
  claim if old @can_undo() { @can_redo() and redone(self).now == old @now }

  @steps.undo(edit @now)
}

pub fn ChartHistory.redo(edit self) {
  claim identical(self, redone(old self))
  claim if old @can_redo() { @can_undo() and undone(self).now == old @now }

  @steps.redo(edit @now)
}

// These two are for the claims, to say where Undo or Redo would lead.
fn undone(take history: ChartHistory) -> ChartHistory {
  history.steps.undo(edit history.now)
  history
}

fn redone(take history: ChartHistory) -> ChartHistory {
  history.steps.redo(edit history.now)
  history
}
