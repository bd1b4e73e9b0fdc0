// A finger can't hover, so the last cell that it was on is marked and read after it lifts.
import shading { Vec2, floor, vec2 }
import ../picture/camera { grid }
import ./zoom

var is_touching = false

// The place of that cell's middle. Unlike a pixel, it turns with the planet.
var last_cell: Vec2? = none

pub live marked_cell: Vec2? = if @is_touching { none } else { @last_cell }
pub live is_reading = @last_cell is not none

pub fn land(pixel: Vec2) { (@is_touching, @last_cell) = (true, cell_under(pixel)) }

pub fn move(pixel: Vec2) {
  if @is_touching and cell_under(pixel) is some(cell) { @last_cell = cell }
}

pub fn lift(pixel: Vec2) {
  move(pixel)
  @is_touching = false
}

pub fn forget() { (@is_touching, @last_cell) = (false, none) }

fn cell_under(pixel: Vec2) -> Vec2? {
  camera = try zoom.shown

  // A drag can leave the picture, and a close-up has cells beyond its edges.
  if not (0 <= pixel.x <= camera.window.x and 0 <= pixel.y <= camera.window.y) { return none }
  place = camera.place_at(camera.point_under(pixel))
  if not (0 <= place.y < grid.y) { return none }
  vec2(min(floor(place.x), grid.x - 1), floor(place.y)) + 0.5
}

pub view Mark() {
  if @marked_cell is some(cell) and zoom.shown is some(camera) {
    pixel = camera.center + camera.point_of(cell) * camera.radius
    <div class="mark" style.left="{pixel.x}px" style.top="{pixel.y}px"></div>
  }
}
