// The record of the planet that's on the page, and which of its moments is being looked at. They're
// kept apart from the GPU, which may be lost.
import ../planet/planet { Planet }
import ../record/record { Deed, Record, Settings, Snapshot, moment_gap }
import ./chart_history { ChartHistory }
import ./controls
import ./hand
import ./my_drawing
import ./readings
import ./viewer_chart

// This is none until there's a planet.
pub var record: Record? = none
pub live has_planet = @record is not none

// The time of the moment that's shown, or none in the present.
pub var viewed: Size? = none

// The moment that has been started from, until the next frame takes its planet.
pub var chosen_start: Frozen<Snapshot>? = none

pub live is_shown = @viewed is not none

// What the clock says, in seconds.
pub live time: Size = @viewed else (@record?.latest() else 0)

// Each part of the page shows this in place of the present, which is left as it was.
pub live moment: Frozen<Snapshot>? = if @record is some(record) and @viewed is some(at) {
  record.moment_at(at)
} else {
  none
}

live present_settings = Settings {
  chart: viewer_chart.current,
  preset: viewer_chart.history.now.preset(),
  climate: controls.climate,
}

pub live shown_settings = @moment?.settings else @present_settings

pub fn begin(planet: Planet) {
  (@viewed, @chosen_start) = (none, none)
  @record = Record(planet, @present_settings)
}

pub fn add_second(planet: Planet) {
  claim before Record.add(_, _, given) {
    given.chart == old viewer_chart.history.now.chart and given.climate == old controls.climate
  }

  now = @present_settings
  if edit @record is some(record) { record.add(planet, now) }
}

pub fn mark(deed: Deed) {
  // A hold is felt in every frame, and the timeline needn't be drawn again for each.
  if @record is some(record) and record.at(record.latest()).deeds.has(deed) { return }
  if edit @record is some(record) { record.mark(deed) }
}

pub fn look_near(time: Int) {
  claim identical(@record, old @record)
    and identical(viewer_chart.history, old viewer_chart.history)
  claim (controls.pace, controls.climate) == old (controls.pace, controls.climate)

  if @record is some(record) {
    viewer_chart.end_stroke()
    @viewed = record.moment_nearest(time)
  }
}

pub fn look_earlier() {
  look_near(if @is_shown { @time - moment_gap } else { @time - @time % moment_gap })
}

pub fn look_later() {
  if @record?.has_moment(@time + moment_gap) == true {
    look_near(@time + moment_gap)
  } else {
    return_to_present()
  }
}

pub fn return_to_present() { @viewed = none }

pub fn start_from_here() {
  claim if old @viewed is some(start) and old @record is some(record) {
    chosen = record.moment_at(start)
    identical(@chosen_start, some(chosen))
      and viewer_chart.history.now.chart == chosen.settings.chart
      and controls.climate == chosen.settings.climate
      and controls.pace == :paused
      and @viewed is none
  }

  claim if old @viewed is some(start) and old @record is not none {
    @record?.latest() == start and Record.start_from called and ChartHistory.recall called
  }

  claim my_drawing.keep never called

  start = @viewed else return
  chosen = @moment else return
  @viewed = none
  @chosen_start = chosen
  if edit @record is some(record) { record.start_from(start) }
  viewer_chart.recall(chosen.settings.chart, chosen.settings.preset)
  controls.pause_with(chosen.settings.climate)
  hand.abandon_presses()
  readings.catch_up(chosen.planet())
}

pub fn take_start() -> Frozen<Snapshot>? { @chosen_start.take() }
