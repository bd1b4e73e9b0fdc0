// The controls for the planet as a whole: its climate, and how fast its time goes.
import icons { Icon }
import ../planet/climate { Climate }
import ./past

pub type Pace = paused | normal | fast

// The planet glitters a great deal, so it waits for anyone who has asked for less motion.
pub var pace: Pace = if Window.matches_media("(prefers-reduced-motion: reduce)") {
  :paused
} else {
  :normal
}

// Each new planet has the next number.
pub var planet_number: Size = 0

// These are percentages of the usual.
pub var sky = 100
pub var core = 100

pub live forcing = Climate { sky: F64(@sky) / 100.0, core: F64(@core) / 100.0 }

pub table speed_of(chosen: Pace) -> F64 {
  :paused => 0.0
  :normal => 1.0
  :fast   => 3.0
}

// Choosing the pace that it already has goes back to the normal one.
pub fn toggle(chosen: Pace) {
  claim if old past.viewed is not none { @pace == old @pace }

  if past.is_shown { return }
  @pace = if @pace == chosen { :normal } else { chosen }
}

fn set_climate(sky: Int, core: Int) {
  claim if old past.viewed is not none { (@sky, @core) == old (@sky, @core) }

  if past.is_shown or (sky, core) == (@sky, @core) { return }
  (@sky, @core) = (sky, core)
  past.mark(:climate)
}

pub fn pause_with(sky: Int, core: Int) { (@pace, @sky, @core) = (:paused, sky, core) }

pub view ClimateControls() {
  <section aria-labelledby="climate-title">
    <h2 id="climate-title">"Climate"</h2>
    <Slider
      label="Sky cooling"
      percent={past.moment?.settings.sky else @sky}
      on.slide={set_climate(value, @core)}
    />
    <Slider
      label="Core heat"
      percent={past.moment?.settings.core else @core}
      on.slide={set_climate(@sky, value)}
    />
    <div class="button-row">
      <button
        class="small"
        aria-pressed={@pace == :paused}
        disabled={past.is_shown}
        on.click={toggle(:paused)}
      >
        <Icon name={icons.pause}/>"Pause"
      </button>
      <button
        class="small"
        aria-pressed={@pace == :fast}
        disabled={past.is_shown}
        on.click={toggle(:fast)}
      >
        <Icon name={icons.fast_forward}/>"Faster"
      </button>
      <button class="small" on.click={@planet_number += 1}>"New planet"</button>
    </div>
  </section>
}

view Slider(label: Str, percent: Int, on.slide: Int) {
  <div class="slider">
    <span>{label}</span>
    <input
      type="range"
      aria-label={label}
      min="0"
      max="300"
      step="10"
      disabled={past.is_shown}
      value={percent}
      on.input={on.slide(value)}
    />
    <span class="number">"{percent}%"</span>
  </div>
}
