// Zooming and panning: by the wheel, by two fingers, by a drag with the right button, by keys
// or by a button.
import icons { Icon }
import shading { Vec2, vec2 }
import extra/gestures { Motion }
import ../picture/camera { Camera }
import ../picture/viewpoint { Viewpoint, close_up, whole_planet }

// The picture glides toward this.
pub var goal = whole_planet

// The camera of the picture that's on the screen, which is the one that a press lands on.
pub var shown: Camera? = none

var pointers = gestures.Pointers.new()
var is_panning = false

live is_close = @goal.zoom > 1.2

pub live is_pinching = @pointers.count() > 1

pub fn note_shown(camera: Camera) { @shown = camera }

pub fn press(event: PointerEvent) {
  @pointers.press(event)
  @is_panning = event.button != 0
}

pub fn move(event: PointerEvent) {
  motion = @pointers.move(event) else return
  if @is_panning or motion.pointer_count > 1 { follow(motion, event) }
}

pub fn lift(event: PointerEvent) { @pointers.cancel(event) }

pub fn wheel(event: PointerEvent) { follow(gestures.wheel(event, always_zooms: true), event) }

// + and - zoom about a pixel, as the wheel does.
pub fn press_key(event: KeyEvent, size: Vec2, pixel: Vec2) {
  motion = gestures.key(event, size.x, size.y) else return
  @goal = @goal.moved(size, pixel, Vec2.zero(), F32(motion.scale))
}

fn follow(motion: Motion, event: PointerEvent) {
  @goal = @goal.moved(
    vec2(F32(event.width), F32(event.height)),
    vec2(F32(motion.x), F32(motion.y)),
    vec2(F32(motion.dx), F32(motion.dy)),
    F32(motion.scale),
  )
}

pub fn toggle() {
  @goal = if @is_close { whole_planet } else { close_up }
}

pub view ZoomButton() {
  <button on.click={toggle()}>
    if @is_close {
      <Icon name={icons.zoom_out}/>"Whole planet"
    } else {
      <Icon name={icons.zoom_in}/>"Close up"
    }
  </button>
}
