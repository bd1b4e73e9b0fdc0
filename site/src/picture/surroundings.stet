// All that's drawn around the mantle: the core inside it, and the clouds, rings and stars outside.
import shading { Rgb, Vec2, abs, direction, exp, floor, noise, random, rgb, sin, smoothstep, vec2 }
import ./camera { Camera, core_radius }

pub const cloud_radius: F32 = 1.055

// Noise at three scales, from 0 to 1. Each is turned, which hides the grid that it's made on.
fn billows(at: Vec2) -> F32 {
  noise(at) * 0.57
    + noise(at.rotate(vec2(1.7, 1.2))) * 0.29
    + noise(at.rotate(vec2(2.4, 3.9))) * 0.14
}

// Dark rock, with molten veins that widen toward the mantle.
pub fn core(point: Vec2, turn: F32, time: F32) -> Rgb {
  at = point.rotate(direction(-turn)) / core_radius
  rim = at.length()

  // Stretching the pattern near the rim makes it look like a ball.
  on_ball = at * (2.6 + rim.powi(4) * 1.3)
  grain = billows(on_ball * 3 + 20)
  veins = 1 - abs(billows(on_ball + grain * 0.3 + direction(time * 0.03) + 9) * 2 - 1)
  molten = veins.powi(18) * (0.25 + rim * rim) + rim.powi(7) * grain * 0.9
  rgb(0.05, 0.008, 0.012) * (0.3 + grain + rim * rim * 2)
    + rgb(0.9, 0.13, 0.015) * molten
    + rgb(0.5, 0.4, 0.1) * molten.powi(3)
    + rgb(2.4, 1.2, 0.3) * rim.powi(50)
}

// The cut edge of the atmosphere, whose bands of cloud slide past each other.
pub fn clouds(point: Vec2, turn: F32, time: F32) -> Rgb {
  radius = point.length()
  height = (radius - 1) / (cloud_radius - 1)
  around = point.rotate(direction(sin(height * 5) * 0.05 - turn - time * 0.006)) / radius
  wisps = billows(around * 9 + vec2(height * 4.5, height * 3 + time * 0.02))
  air = rgb(0.008, 0.05, 0.24).mix(rgb(0.05, 0.3, 0.85), height)
  (air + rgb(0.3, 0.5, 0.6) * (smoothstep(0.45, 0.85, wisps) * height)) * daylight(point)
}

// The far-off sun is up and to the left.
fn daylight(point: Vec2) -> F32 { 0.75 + point.normalize_or_zero().dot(vec2(-0.3, -0.35)) }

pub fn space(point: Vec2, camera: Camera, time: F32) -> Rgb {
  altitude = max(point.length() - cloud_radius, 0)
  halo = rgb(0.08, 0.36, 0.9) * exp(altitude * -70) + rgb(0.003, 0.018, 0.08) * exp(altitude * -7)

  // The stars are too far away to move when the viewer does.
  pixel = point * camera.radius + camera.center
  dust = billows(pixel / 380 + 3).powi(3)
  rgb(0.001, 0.0015, 0.005)
    + rgb(0.007, 0.006, 0.024) * dust
    + stars(pixel, time)
    + rings(point)
    + halo * daylight(point)
}

// There's one star somewhere in each square of the sky, and most are too faint to notice.
fn stars(pixel: Vec2, time: F32) -> Rgb {
  square = (pixel / 26).map(floor)
  seed = (square.x * 3 + square.y * 3001).to_int_clamped(-9_000_000, 9_000_000)
  at = (square + 0.1 + vec2(random(seed), random(seed + 1)) * 0.8) * 26
  size = random(seed + 2)
  twinkle = 0.8 + 0.2 * sin(time * 1.5 + size * 700)
  color = rgb(0.6, 0.75, 1).mix(rgb(1, 0.8, 0.6), random(seed) * random(seed + 1))
  color * (size.powi(14) * twinkle * exp((pixel - at).length_squared() * -1.3))
}

// Only the far side of the rings is left, since the near half of everything has been cut away.
fn rings(point: Vec2) -> Rgb {
  tilted = point.rotate(direction(0.36))
  radius = vec2(tilted.x, tilted.y * 3.6).length()
  bands = noise(vec2(radius * 34, 0.5)).powi(3) + noise(vec2(radius * 95, 7.5)) * 0.25
  extent = smoothstep(1.4, 1.48, radius) * smoothstep(2.05, 1.8, radius)
  rgb(0.05, 0.075, 0.13) * (bands * extent * smoothstep(0.3, -0.1, tilted.y))
}
