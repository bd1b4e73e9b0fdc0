// The record of the planet that's on the page. It's kept apart from the GPU, which may be lost.
import ../planet/planet { Planet }
import ../record/record { Deed, Record, Settings }
import ./chart_editor
import ./controls

// This is none until there's a planet.
pub var kept: Record? = none

// What the clock says, in seconds.
pub live time: Size = @kept?.latest() else 0

live settings = Settings {
  chart: chart_editor.current,
  preset: chart_editor.preset,
  sky: controls.sky,
  core: controls.core,
}

pub fn begin(planet: Planet) { @kept = Record(planet, @settings) }

pub fn add_second(planet: Planet) {
  now = @settings
  if edit @kept is some(record) { record.add(planet, now) }
}

pub fn mark(deed: Deed) {
  // A hold is felt in every frame, and the timeline needn't be drawn again for each.
  if @kept is some(record) and record.at(record.latest()).deeds.has(deed) { return }
  if edit @kept is some(record) { record.mark(deed) }
}
