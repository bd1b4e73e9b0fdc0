// The life of a press on the planet. It begins, is held and moved, and then ends. Each frame takes
// the touches that it has made since the last, which can go on for a little after it has ended.
import shading { Vec2 }
import ../picture/camera { Camera }
import ../planet/brush { Tool, Touch }
import ./press_path

// A tap goes on for this many seconds, so that even the quickest does something.
const shortest_press = 0.4

// A second finger that lands within this many milliseconds of the first makes a pinch of both.
const pinch_gap = 150.0

pub data TimedTouch { touch: Touch, seconds: F64 }

// It was last felt at `from`, and has since moved to `to`. Those are in CSS pixels. Once it's let
// go, `made_on` is the camera that they belong to, however the picture is zoomed after that.
data Press {
  tool: Tool,
  from: Vec2,
  to: Vec2,
  seconds_left: F64 = shortest_press,
  made_on: Camera? = none,
}

// Each `now` in this file is on the same clock as `until`, which frames and events share.
data Wait { until: F64, touches: List<TimedTouch> = [] }

// All that the planet hasn't finished feeling.
pub type Presses {
  held: Press? = none,
  // Presses that have been let go, and have some of their time left.
  let_go: List<Press> = [],
  // A finger that has only just landed may be the first of a pinch, so its touches are held back.
  wait: Wait? = none,
  // If it turns out to be no pinch, they're put here for the next frame to catch up on.
  overdue: List<TimedTouch> = [],
}

pub fn Presses.new() -> Presses { Presses {} }

pub fn Presses.is_held(self) -> Bool { @held is not none }

// Only one is held at a time.
pub fn Presses.begin(edit self, tool: Tool, pixel: Vec2) {
  if not @is_held() { @held = Press { tool, from: pixel, to: pixel } }
}

pub fn Presses.wait_for_pinch(edit self, now: F64) { @wait = Wait { until: now + pinch_gap } }

pub fn Presses.move(edit self, pixel: Vec2) {
  if edit @held is some(press) { press.to = pixel }
}

pub fn Presses.change_tool(edit self, tool: Tool) {
  if edit @held is some(press) { press.tool = tool }
}

pub type Ending = lifted(camera: Camera?) | interrupted | pinched(now: F64) | abandoned

// This is the only way for a press to end. Whatever isn't dropped here will still be felt.
pub fn Presses.end(edit self, ending: Ending) {
  held = @held.take()
  match ending {
    // Nothing is dropped, and the rest of the press stays where it was made.
    :lifted(camera) => if held is some(press) { @let_go.push(Press { ..press, made_on: camera }) }

    // The rest of the press is dropped.
    :interrupted => {}

    // So is all that was held back of it, if the second finger came in time.
    :pinched(now) => if not @has_waited(now) { @wait = none }

    // Everything is dropped, including what's left of earlier presses.
    :abandoned => self = Presses()
  }

  @stop_waiting()
}

fn Presses.has_waited(self, now: F64) -> Bool { @wait is some(wait) and now > wait.until }

fn Presses.stop_waiting(edit self) {
  ended = @wait.take() else return
  @overdue.append(ended.touches)
}

// What the planet feels in a frame of this many seconds.
pub fn Presses.take_touches(edit self, camera: Camera, now: F64, seconds: F64) -> List<TimedTouch> {
  if @has_waited(now) { @stop_waiting() }

  // A frame of no length would use up a move without cooling or warming anything.
  if seconds <= 0.0 { return [] }
  var touches = replace(edit @overdue, [])
  for edit press in @let_go { touches.append(press.advance(camera, seconds)) }
  @let_go.retain(press => press.seconds_left > 0.0)
  if edit @held is some(press) {
    made = press.advance(camera, seconds)
    if edit @wait is some(wait) { wait.touches.append(made) } else { touches.append(made) }
  }

  touches
}

// The frame's time is shared out along the way that the press has moved.
fn Press.advance(edit self, camera: Camera, seconds: F64) -> List<TimedTouch> {
  seen_by = Camera { ..(@made_on else camera), turn: camera.turn }
  path = press_path.touches_along(@tool, seen_by, @from, @to)
  @from = @to
  @seconds_left -= seconds
  path.map(touch => TimedTouch { touch, seconds: seconds / F64(path.size) })
}
