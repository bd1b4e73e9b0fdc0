// The viewer's hand on the planet: which tool it holds and where it is. Its pointers and keys
// come here, and are passed on to the zoom, the presses and a finger's reading.
import shading { Vec2, vec2 }
import ../picture/camera { Camera }
import ../planet/brush { Tool }
import ./finger
import ./past
import ./presses { Ending, Presses, TimedTouch }
import ./zoom

pub var tool = Tool.cool

// In CSS pixels.
pub var pointer: Vec2? = none

var unfelt = Presses()

pub live is_pressing = @unfelt.is_held()

pub fn pick_up(chosen: Tool) {
  @tool = chosen
  @unfelt.change_tool(chosen)
}

fn pixel_of(event: PointerEvent) -> Vec2 { vec2(F32(event.x), F32(event.y)) }

pub fn pointer_down(event: PointerEvent) {
  zoom.press(event)
  finger.forget()
  if zoom.is_pinching {
    withdraw(:pinched(event.time_stamp))
  } else if event.button == 0 {
    press(pixel_of(event))
    if event.touch {
      @unfelt.wait_for_pinch(event.time_stamp)
      finger.land(pixel_of(event))
    }
  }
}

pub fn pointer_move(event: PointerEvent) {
  zoom.move(event)
  if not zoom.is_pinching { move(pixel_of(event), is_finger: event.touch) }
}

pub fn pointer_up(event: PointerEvent) {
  zoom.lift(event)
  let_go()
  finger.lift(pixel_of(event))
}

pub fn pointer_cancel(event: PointerEvent) {
  zoom.lift(event)
  finger.forget()
  withdraw(:interrupted)
}

// `size` is the stage's. If the hand is away, the keys find it over the upper mantle.
pub fn key_down(event: KeyEvent, size: Vec2) {
  if event.ctrl or event.alt or event.meta { return }
  pixel = @pointer else (size / 2 - vec2(0, min(size.x, size.y) * 0.3))
  match event.key {
    "ArrowUp" => move(nudged(pixel, vec2(0, -1), size))
    "ArrowDown" => move(nudged(pixel, vec2(0, 1), size))
    "ArrowLeft" => move(nudged(pixel, vec2(-1, 0), size))
    "ArrowRight" => move(nudged(pixel, vec2(1, 0), size))
    "Enter" => press(pixel)
    else => zoom.press_key(event, size, pixel)
  }
}

pub fn key_up(event: KeyEvent) {
  if event.key == "Enter" { let_go() }
}

// An arrow key goes about a cell at the closest zoom.
fn nudged(from: Vec2, way: Vec2, size: Vec2) -> Vec2 {
  pixel = from + way * (min(size.x, size.y) / 60)
  vec2(pixel.x.clamp(0, size.x), pixel.y.clamp(0, size.y))
}

fn move(pixel: Vec2, is_finger: Bool = false) {
  @pointer = pixel
  @unfelt.move(pixel)
  if is_finger { finger.move(pixel) } else { finger.forget() }
}

fn press(pixel: Vec2) {
  move(pixel)
  if not past.is_shown { @unfelt.begin(@tool, pixel) }
}

pub fn let_go() { @unfelt.end(:lifted(zoom.shown)) }

// The pointer or the focus has left the stage.
pub fn leave() { withdraw(:lifted(zoom.shown)) }

fn withdraw(ending: Ending) {
  @unfelt.end(ending)
  @pointer = none
}

pub fn abandon_presses() { @unfelt.end(:abandoned) }

pub fn take_touches(camera: Camera, now: F64, seconds: F64) -> List<TimedTouch> {
  @unfelt.take_touches(camera, now, seconds)
}

// The place in the mantle that the hand is over.
pub fn place(camera: Camera) -> Vec2? { camera.place_at(camera.point_under(try @pointer)) }
