// How close the viewer is to the planet, and to which part of it.
import shading { Vec2, clamp, mix, vec2 }
import ./camera { Camera }

const closest: F32 = 5

// `focus` is the point that's in the middle of the window.
pub data Viewpoint { zoom: F32, focus: Vec2 }

pub const whole_planet = Viewpoint { zoom: 1, focus: vec2(0, 0) }

// From the clouds down to the core, at the top, where the rain falls down the screen.
pub const close_up = Viewpoint { zoom: 2.3, focus: vec2(0, -0.62) }

pub fn Viewpoint.camera(self, window: Vec2, turn: F32) -> Camera {
  radius = min(window.x, window.y) * 0.44 * @zoom
  Camera { window, center: window / 2 - @focus * radius, radius, turn }
}

// What was `shift` short of `pixel` is brought under it, and grows by `scale`. The focus can stray
// less as the viewer backs away, so the planet is never lost.
pub fn Viewpoint.moved(self, window: Vec2, pixel: Vec2, shift: Vec2, scale: F32) -> Viewpoint {
  held = @camera(window, 0).point_under(pixel - shift)
  zoom = clamp(@zoom * scale, 1, closest)
  focus = held - Viewpoint { ..whole_planet, zoom }.camera(window, 0).point_under(pixel)
  Viewpoint { zoom, focus: focus.normalize_or_zero() * min(focus.length(), min(zoom - 1, 1)) }
}

pub fn Viewpoint.toward(self, goal: Viewpoint, fraction: F32) -> Viewpoint {
  Viewpoint { zoom: mix(@zoom, goal.zoom, fraction), focus: @focus.mix(goal.focus, fraction) }
}
