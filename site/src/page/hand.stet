// The viewer's hand on the planet: which tool it holds, where it is, and whether it's pressing.
import icons { Icon }
import shading { Rgb, Vec2, rgb, vec2 }
import ../picture/camera { Camera, cell_angle, core_radius }
import ../picture/halo { Halo }
import ../planet/brush { Tool, Touch }

// A tap goes on for this many milliseconds, so that even the quickest does something.
const shortest_press = 400.0

var tool = Tool.cool

// These are in CSS pixels. `last_touched` is where the planet last felt the pointer.
var pointer: Vec2? = none
var last_touched = Vec2.zero()
var is_down = false
var tap_ends = 0.0

// In planet radii. It's the same size on the screen at any zoom, so a close-up allows finer work.
fn reach(camera: Camera) -> F32 {
  min(camera.window.x, camera.window.y) * 0.057 / camera.radius
}

pub fn pick_up(chosen: Tool) { @tool = chosen }

pub fn press(event: PointerEvent) {
  if event.button != 0 { return }
  move(event)
  @last_touched = @pointer else Vec2.zero()
  (@is_down, @tap_ends) = (true, event.time_stamp + shortest_press)
}

pub fn move(event: PointerEvent) { @pointer = vec2(F32(event.x), F32(event.y)) }

pub fn lift() { @is_down = false }

pub fn leave() { (@pointer, @is_down) = (none, false) }

// Unlike leaving, this cuts a tap short.
pub fn cancel() {
  leave()
  @tap_ends = 0.0
}

// What the hand has done to the planet since the last frame.
pub fn take_touch(camera: Camera, now: F64) -> Touch? {
  if not @is_down and now >= @tap_ends { return none }
  pixel = if @is_down { try @pointer } else { @last_touched }
  stroke(@tool, camera, replace(edit @last_touched, pixel), pixel)
}

// A move from one pixel to another, as the cells under it feel it.
fn stroke(held: Tool, camera: Camera, from: Vec2, to: Vec2) -> Touch {
  point = camera.point_under(to)
  cell_size = max(point.length(), core_radius) * cell_angle
  moved = (point - camera.point_under(from)) / cell_size
  inward = point.normalize_or_zero() * -1
  place = camera.place_at(point)
  Touch {
    tool: held,
    sector: place.x,
    layer: place.y,
    reach: reach(camera) / cell_size,
    along: moved.cross(inward),
    down: moved.dot(inward),
  }
}

pub fn place(camera: Camera) -> Vec2? { camera.place_at(camera.point_under(try @pointer)) }

pub fn halo(camera: Camera) -> Halo {
  point = camera.point_under(@pointer else return Halo {})
  if point.length() > 1 + reach(camera) { return Halo {} }
  Halo {
    center: point,
    radius: reach(camera),
    color: color_of(@tool) * (if @is_down { 1.6 } else { 0.5 }),
  }
}

table color_of(held: Tool) -> Rgb {
  :cool => rgb(0.3, 0.7, 1)
  :warm => rgb(1, 0.45, 0.12)
  :stir => rgb(0.6, 0.6, 0.6)
}

table hint_for(held: Tool) -> Str {
  :cool => "Hold on a glowing plume to chill it into diamonds."
  :warm => "Hold near the core to send up a plume."
  :stir => "Drag through the layers to mix them."
}

pub view Tools() {
  <div class="tools">
    <p>{hint_for(@tool)}</p>
    <div class="segmented" role="group" aria-label="Tool">
      <button aria-pressed={@tool == :cool} on.click={pick_up(:cool)}>
        <Icon name={icons.snowflake}/>"Cool"
      </button>
      <button aria-pressed={@tool == :warm} on.click={pick_up(:warm)}>
        <Icon name={icons.flame}/>"Warm"
      </button>
      <button aria-pressed={@tool == :stir} on.click={pick_up(:stir)}>
        <Icon name={icons.tornado}/>"Stir"
      </button>
    </div>
  </div>
}
