// Where things are. A *point* is in the picture, in planet radii from the center, with y running
// down. A *place* is in the mantle: its x counts sectors and its y counts layers.
import math { tau }
import shading { Camera2d, Vec2, exp, ln, modulo, sin, cos, vec2 }
import ../rules/column { layers }
import ../rules/mantle { sectors }

pub const grid = vec2(F32(sectors), F32(layers))

// Each layer is as thick as its cells are wide. So the cells are square, and those in the depths
// are smaller, as if the weight above had squeezed them.
pub const cell_angle: F32 = F32(tau) / F32(sectors)
pub const core_radius: F32 = radius_at(F32(layers))

pub fn radius_at(depth: F32) -> F32 { exp(-depth * cell_angle) }

// `center` is where the planet's center is in the window, and `radius` its size there, both in CSS
// pixels. `turn` is how far the planet has turned clockwise, in radians.
pub data Camera { window: Vec2, center: Vec2, radius: F32, turn: F32 = 0.0 }

pub fn Camera.view(self) -> Camera2d {
  Camera2d { top_left: @center / -@radius, size: @window / @radius }
}

pub fn Camera.point_under(self, pixel: Vec2) -> Vec2 { (pixel - @center) / @radius }

pub fn Camera.place_at(self, point: Vec2) -> Vec2 {
  angle = point.x.atan2(-point.y) - @turn
  vec2(modulo(angle / cell_angle, grid.x), -ln(max(point.length(), 0.001)) / cell_angle)
}

pub fn Camera.point_of(self, place: Vec2) -> Vec2 {
  angle = place.x * cell_angle + @turn
  vec2(sin(angle), -cos(angle)) * radius_at(place.y)
}
