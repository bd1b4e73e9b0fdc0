// The viewer's hand on the planet: which tool it holds, where it is, and whether it's pressing.
import shading { Vec2, vec2 }
import ../picture/camera { Camera }
import ../planet/brush { Tool, Touch }
import ./past
import ./press_path
import ./zoom

// A tap goes on for this many seconds, so that even the quickest does something.
const shortest_press = 0.4

// A second finger that lands within this many milliseconds of the first makes a pinch of both.
const pinch_gap = 150.0

// A press that the planet hasn't finished feeling. It was last felt at `from`, and has since moved
// to `to`. Like the pointer, those are in CSS pixels. Once it's let go, `made_on` is the camera
// that they belong to, however the picture is zoomed after that.
data Press {
  tool: Tool,
  from: Vec2,
  to: Vec2,
  is_held: Bool = true,
  seconds_left: F64 = shortest_press,
  made_on: Camera? = none,
}

// A finger that has only just landed may be the first of a pinch, so its touches are held back.
// `until` is on the clock that frames and events share.
data Wait { until: F64, touches: List<(Touch, F64)> = [] }

pub var tool = Tool.cool
pub var pointer: Vec2? = none
var presses: List<Press> = []
var wait: Wait? = none

// The touches of a finger that turned out to be no pinch, which the next frame catches up on.
var overdue: List<(Touch, F64)> = []

pub live is_pressing = @presses.any(made => made.is_held)

pub fn pick_up(chosen: Tool) {
  @tool = chosen
  for edit made in @presses {
    if made.is_held { made.tool = chosen }
  }
}

// Where the hand is on a stage of this size. If it's away, the keys find it over the upper mantle.
pub fn position(size: Vec2) -> Vec2 {
  @pointer else (size / 2 - vec2(0, min(size.x, size.y) * 0.3))
}

pub fn press(pixel: Vec2) {
  move(pixel)
  if not @is_pressing and not past.is_shown {
    @presses.push(Press { tool: @tool, from: pixel, to: pixel })
  }
}

pub fn wait_for_pinch(now: F64) { @wait = Wait { until: now + pinch_gap } }

// Each frame gives its time, so that a finger which stays alone is felt without lifting.
pub fn note_time(now: F64) {
  if @wait is some(wait) and now > wait.until { end_wait() }
}

fn end_wait() {
  ended = @wait.take() else return
  @overdue.append(ended.touches)
}

// A second finger has landed. If it's in time, nothing is felt of the first.
pub fn pinch(now: F64) {
  note_time(now)
  @wait = none
  cancel()
}

// Moves the hand as far as one press of an arrow key does, which is about a cell at the closest
// zoom.
pub fn nudge(way: Vec2, size: Vec2) {
  pixel = position(size) + way * (min(size.x, size.y) / 60)
  move(vec2(pixel.x.clamp(0, size.x), pixel.y.clamp(0, size.y)))
}

pub fn move(pixel: Vec2) {
  @pointer = pixel
  for edit made in @presses {
    if made.is_held { made.to = pixel }
  }
}

pub fn lift() {
  end_wait()
  for edit made in @presses {
    if made.is_held { (made.is_held, made.made_on) = (false, zoom.shown) }
  }
}

pub fn leave() {
  lift()
  @pointer = none
}

// Unlike leaving, this cuts short the press that's held. Earlier taps carry on.
pub fn cancel() {
  @presses.retain(made => not made.is_held)
  leave()
}

pub fn forget_presses() { (@presses, @wait, @overdue) = ([], none, []) }

// What the hand has done to the planet in a frame of this many seconds, and for how long.
pub fn take_touches(camera: Camera, seconds: F64) -> List<(Touch, F64)> {
  // A frame of no length would use up a move without cooling or warming anything.
  if seconds <= 0.0 { return [] }
  var touches = replace(edit @overdue, [])
  for edit made in @presses {
    seen_by = Camera { ..(made.made_on else camera), turn: camera.turn }
    path = press_path.touches_along(made.tool, seen_by, made.from, made.to)
    timed = path.map(touch => (touch, seconds / F64(path.size)))
    if made.is_held and edit @wait is some(wait) {
      wait.touches.append(timed)
    } else {
      touches.append(timed)
    }

    made.from = made.to
    made.seconds_left -= seconds
  }

  @presses.retain(made => made.is_held or made.seconds_left > 0.0)
  touches
}

pub fn place(camera: Camera) -> Vec2? { camera.place_at(camera.point_under(try @pointer)) }
