// A slider for a percentage, which a swipe can scroll past. The browser moves a range input as soon
// as a finger lands, before anyone can tell what the finger is for.
import browser
import ./past

// A browser has decided whether to scroll by the time that a finger has gone this many pixels.
const slack = 16.0

type Grip =
  // The mouse, the keys and a sideways drag set the slider at once.
  | direct
  // A finger has landed here in the window. If it's a tap, it has asked for this setting.
  | unsure(x: F64, y: F64, asked: Int?)
  | scrolling

pub view Slider(label: Str, percent: Int, on.slide: Int) {
  var field: HTMLInputElement? = none
  var grip = Grip.direct

  fn press(event: PointerEvent) {
    @grip = if event.touch or event.pen {
      :unsure(event.client_x, event.client_y, none)
    } else {
      :direct
    }
  }

  fn move(event: PointerEvent) {
    :unsure(x, y, _) = @grip else return
    (across, down) = ((event.client_x - x).abs(), (event.client_y - y).abs())
    if max(across, down) >= slack {
      @grip = if across > down { :direct } else { :scrolling }
    }
  }

  fn ask_for(asked: Int) {
    match @grip {
      :direct => return on.slide(asked)
      :unsure(x, y, _) => @grip = :unsure(x, y, asked)
      :scrolling => {}
    }

    if @field is some(input) { input.value = "{percent}" }
  }

  fn lift() {
    if @grip is :unsure(_, _, some(asked)) { on.slide(asked) }
    @grip = :direct
  }

  // The row hears the moves, since an element that hears presses too is made to capture the mouse.
  // A scroll cancels the pointer, but the finger can go on moving the input until its touch ends.
  <div class="slider" on.pointermove={move(event)}>
    <span>{label}</span>
    <input
      type="range"
      aria-label={label}
      min="0"
      max="300"
      step="10"
      disabled={past.is_shown}
      value={percent}
      on.mount={@field = element}
      on.input={ask_for(value)}
      on.pointerdown={press(event)}
      on.pointerup={lift()}
      on.pointercancel={@grip = :scrolling}
      on.touchend={@grip = :direct}
      on.touchcancel={@grip = :direct}
      on.keydown={@grip = :direct}
    />
    <span class="number">"{percent}%"</span>
  </div>
}
