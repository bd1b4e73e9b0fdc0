// The controls for the planet as a whole: its climate, and how fast its time goes.
import icons { Icon }
import ../planet/climate { Climate }
import ../planet/cold_snap { Snap }
import ../record/record { ClimateSettings }
import ./past
import ./slider { Slider }

pub type Pace = paused | normal | fast

// The planet glitters a great deal, so it waits for anyone who has asked for less motion.
pub var pace: Pace = if Window.matches_media("(prefers-reduced-motion: reduce)") {
  :paused
} else {
  :normal
}

// Each new planet has the next number.
pub var planet_number: Size = 0

pub var climate = ClimateSettings {}
pub live shown_snap = past.shown_settings.climate.snap

live can_snap = past.has_planet and not past.is_shown

pub live forcing = Climate {
  sky: F64(@climate.sky) / 100.0,
  core: F64(@climate.core) / 100.0,
  is_cold_snap: @climate.snap.is_on(),
}

pub table speed_of(chosen: Pace) -> F64 {
  :paused => 0.0
  :normal => 1.0
  :fast   => 3.0
}

// Choosing the pace that it already has goes back to the normal one.
pub fn toggle(chosen: Pace) {
  claim if old past.viewed is not none { @pace == old @pace }

  if past.is_shown { return }
  @pace = if @pace == chosen { :normal } else { chosen }
}

fn slide_to(next: ClimateSettings) {
  claim if old past.viewed is not none { @climate == old @climate }

  if past.is_shown or next == @climate { return }
  @climate = next
  past.mark(:climate)
}

fn toggle_snap() {
  claim if old past.viewed is not none { @climate.snap == old @climate.snap }
  claim if old past.viewed is none and old past.record is not none {
    @climate.snap.steps_left == (if old @climate.snap.steps_left == 0 { 300 } else { 0 })
  }

  claim (@pace, @climate.sky, @climate.core) == old (@pace, @climate.sky, @climate.core)

  // No press starts or ends a snap without a mark on the timeline.
  claim if @climate.snap != old @climate.snap {
    past.record is some(record) and record.at(record.latest()).deeds.has(:climate)
  }

  if not @can_snap { return }
  @climate.snap.toggle()
  past.mark(:climate)
}

// The planet has just taken a step by `forcing`.
pub fn count_step() {
  if @climate.snap.is_on() { @climate.snap.steps_left -= 1 }
}

fn start_new_planet() {
  claim @climate.snap.steps_left == 0

  @climate.snap = Snap {}
  @planet_number += 1
}

pub fn pause_with(restored: ClimateSettings) { (@pace, @climate) = (:paused, restored) }

pub view ClimateControls() {
  <section aria-labelledby="climate-title">
    <div class="climate-heading">
      <h2 id="climate-title">"Climate"</h2>
      <SnapButton snap={@shown_snap}/>
    </div>
    <Slider
      label="Sky cooling"
      percent={past.shown_settings.climate.sky}
      on.slide={slide_to(ClimateSettings { ..@climate, sky: value })}
    />
    <Slider
      label="Core heat"
      percent={past.shown_settings.climate.core}
      on.slide={slide_to(ClimateSettings { ..@climate, core: value })}
    />
    <div class="button-row">
      <button
        class="small"
        aria-pressed={@pace == :paused}
        disabled={past.is_shown}
        on.click={toggle(:paused)}
      >
        <Icon name={icons.pause}/>"Pause"
      </button>
      <button
        class="small"
        aria-pressed={@pace == :fast}
        disabled={past.is_shown}
        on.click={toggle(:fast)}
      >
        <Icon name={icons.fast_forward}/>"Faster"
      </button>
      <button class="small" on.click={start_new_planet()}>"New planet"</button>
    </div>
  </section>
}

// A screen reader gets the seconds as a description, so that the name doesn't keep changing.
view SnapButton(snap: Snap) {
  <button
    class="small snap"
    aria-label="Cold snap"
    aria-describedby={if snap.is_on() { "snap-left" } else { none }}
    aria-pressed={snap.is_on()}
    disabled={not @can_snap}
    on.click={toggle_snap()}
  >
    <Icon name={icons.thermometer_snowflake}/>"Cold snap"
    if snap.is_on() { <span id="snap-left">"{snap.seconds_left()} s"</span> }
  </button>
}
