// How a move across the picture, in CSS pixels, is felt by the cells under it.
import shading { Vec2 }
import ../picture/camera { Camera, cell_angle, core_radius }
import ../planet/brush { Tool, Touch }

// In planet radii. It's the same size on the screen at any zoom, so a close-up allows finer work.
pub fn reach(camera: Camera) -> F32 {
  min(camera.window.x, camera.window.y) * 0.057 / camera.radius
}

// A quick move is felt as a row of touches that overlap, so that it leaves no gaps.
pub fn touches_along(tool: Tool, camera: Camera, from: Vec2, to: Vec2) -> List<Touch> {
  count = ((to - from).length() / (reach(camera) * camera.radius)).ceil().to_int_clamped(1, 100)
  stride = (to - from) / F32(count)
  List.filled_by(count, k => {
    start = from + stride * F32(k)
    touch_for(tool, camera, start, start + stride)
  })
}

fn touch_for(tool: Tool, camera: Camera, from: Vec2, to: Vec2) -> Touch {
  point = camera.point_under(to)
  cell_size = max(point.length(), core_radius) * cell_angle
  moved = (point - camera.point_under(from)) / cell_size
  inward = point.normalize_or_zero() * -1
  place = camera.place_at(point)
  Touch {
    tool,
    sector: place.x,
    layer: place.y,
    reach: reach(camera) / cell_size,
    along: moved.cross(inward),
    down: moved.dot(inward),
  }
}
