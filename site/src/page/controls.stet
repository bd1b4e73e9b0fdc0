// The controls for the planet as a whole: its climate, and how fast its time goes.
import icons { Icon }
import ../planet/climate { Climate }
import ../planet/cold_snap { Snap }
import ./past
import ./slider { Slider }

pub type Pace = paused | normal | fast

// The planet glitters a great deal, so it waits for anyone who has asked for less motion.
pub var pace: Pace = if Window.matches_media("(prefers-reduced-motion: reduce)") {
  :paused
} else {
  :normal
}

// Each new planet has the next number.
pub var planet_number: Size = 0

// These are percentages of the usual.
pub var sky = 100
pub var core = 100

pub var snap = Snap {}
pub live displayed_snap = past.moment?.settings.snap else @snap

live can_snap = past.has_planet and not past.is_shown

pub live forcing = Climate {
  sky: F64(@sky) / 100.0,
  core: F64(@core) / 100.0,
  is_cold_snap: @snap.is_on(),
}

pub table speed_of(chosen: Pace) -> F64 {
  :paused => 0.0
  :normal => 1.0
  :fast   => 3.0
}

// Choosing the pace that it already has goes back to the normal one.
pub fn toggle(chosen: Pace) {
  claim if old past.viewed is not none { @pace == old @pace }

  if past.is_shown { return }
  @pace = if @pace == chosen { :normal } else { chosen }
}

fn set_climate(sky: Int, core: Int) {
  claim if old past.viewed is not none { (@sky, @core) == old (@sky, @core) }

  if past.is_shown or (sky, core) == (@sky, @core) { return }
  (@sky, @core) = (sky, core)
  past.mark(:climate)
}

fn toggle_snap() {
  claim if old past.viewed is not none { @snap == old @snap }
  claim if old past.viewed is none and old past.record is not none {
    @snap.steps_left == (if old @snap.steps_left == 0 { 300 } else { 0 })
  }

  claim (@pace, @sky, @core) == old (@pace, @sky, @core)

  // No press starts or ends a snap without a mark on the timeline.
  claim if @snap != old @snap {
    past.record is some(record) and record.at(record.latest()).deeds.has(:climate)
  }

  if not @can_snap { return }
  @snap.toggle()
  past.mark(:climate)
}

// The planet has just taken a step by `forcing`.
pub fn count_step() {
  if @snap.is_on() { @snap.steps_left -= 1 }
}

fn start_new_planet() {
  claim @snap.steps_left == 0

  @snap = Snap {}
  @planet_number += 1
}

pub fn pause_with(sky: Int, core: Int, snap: Snap) {
  (@pace, @sky, @core, @snap) = (:paused, sky, core, snap)
}

pub view ClimateControls() {
  <section aria-labelledby="climate-title">
    <div class="climate-heading">
      <h2 id="climate-title">"Climate"</h2>
      <SnapButton snap={@displayed_snap}/>
    </div>
    <Slider
      label="Sky cooling"
      percent={past.moment?.settings.sky else @sky}
      on.slide={set_climate(value, @core)}
    />
    <Slider
      label="Core heat"
      percent={past.moment?.settings.core else @core}
      on.slide={set_climate(@sky, value)}
    />
    <div class="button-row">
      <button
        class="small"
        aria-pressed={@pace == :paused}
        disabled={past.is_shown}
        on.click={toggle(:paused)}
      >
        <Icon name={icons.pause}/>"Pause"
      </button>
      <button
        class="small"
        aria-pressed={@pace == :fast}
        disabled={past.is_shown}
        on.click={toggle(:fast)}
      >
        <Icon name={icons.fast_forward}/>"Faster"
      </button>
      <button class="small" on.click={start_new_planet()}>"New planet"</button>
    </div>
  </section>
}

// A screen reader gets the seconds as a description, so that the name doesn't keep changing.
view SnapButton(snap: Snap) {
  <button
    class="small snap"
    aria-label="Cold snap"
    aria-describedby={if snap.is_on() { "snap-left" } else { none }}
    aria-pressed={snap.is_on()}
    disabled={not @can_snap}
    on.click={toggle_snap()}
  >
    <Icon name={icons.thermometer_snowflake}/>"Cold snap"
    if snap.is_on() { <span id="snap-left">"{snap.seconds_left()} s"</span> }
  </button>
}
