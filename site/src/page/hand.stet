// The viewer's hand on the planet: which tool it holds, where it is, and what it's pressing.
import shading { Vec2, vec2 }
import ../picture/camera { Camera }
import ../planet/brush { Tool }
import ./past
import ./presses { Ending, Presses, TimedTouch }
import ./zoom

pub var tool = Tool.cool

// In CSS pixels.
pub var pointer: Vec2? = none

var unfelt = Presses()

pub live is_pressing = @unfelt.is_held()

pub fn pick_up(chosen: Tool) {
  @tool = chosen
  @unfelt.change_tool(chosen)
}

// Where the hand is on a stage of this size. If it's away, the keys find it over the upper mantle.
pub fn position(size: Vec2) -> Vec2 {
  @pointer else (size / 2 - vec2(0, min(size.x, size.y) * 0.3))
}

// A finger gives the time that it landed.
pub fn press(pixel: Vec2, landed_at: F64? = none) {
  move(pixel)
  if not past.is_shown { @unfelt.begin(@tool, pixel) }
  if landed_at is some(now) { @unfelt.wait_for_pinch(now) }
}

// Moves the hand as far as one press of an arrow key does, which is about a cell at the closest
// zoom.
pub fn nudge(way: Vec2, size: Vec2) {
  pixel = position(size) + way * (min(size.x, size.y) / 60)
  move(vec2(pixel.x.clamp(0, size.x), pixel.y.clamp(0, size.y)))
}

pub fn move(pixel: Vec2) {
  @pointer = pixel
  @unfelt.move(pixel)
}

pub fn end_press(ending: Ending) { @unfelt.end(ending) }

pub fn lift() { end_press(:lifted(zoom.shown)) }

// The hand ends its press, and no longer points at anything.
pub fn withdraw(ending: Ending) {
  end_press(ending)
  @pointer = none
}

pub fn leave() { withdraw(:lifted(zoom.shown)) }

pub fn take_touches(camera: Camera, now: F64, seconds: F64) -> List<TimedTouch> {
  @unfelt.take_touches(camera, now, seconds)
}

pub fn place(camera: Camera) -> Vec2? { camera.place_at(camera.point_under(try @pointer)) }
