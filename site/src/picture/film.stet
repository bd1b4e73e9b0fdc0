// Turns amounts of light into a picture: bright things glow, and fade gently to white.
import graphics { Frame, Sampler, Texture }
import shading { Rgb, black, direction, exp, transparent, vec2 }

// The glow reads the scene's smaller copies.
pub const scene_sampler = Sampler { repeats: false, most_mipmaps: 6 }

const glow_rows = 160
const glow_samples = 20

// Turning by this much each time spreads samples evenly around a point.
const golden_angle: F32 = 2.4

pub fn develop(take frame: Frame, scene: Texture) {
  aspect = F32(frame.width) / F32(frame.height)
  glow_columns = (aspect * F32(glow_rows)).to_int_clamped(1, 1024)
  glow = frame.render_to_texture(glow_columns, glow_rows, transparent, (edit pass) => {
    pass.fill(pixel => blurred(scene, pixel.uv, aspect))
  })

  frame.render_to_screen(black, (edit pass) => pass.fill(pixel => {
    expose(scene.sample(pixel.uv).rgb() + pixel.sample(glow, pixel.uv).rgb() * 0.3)
  }))
}

pub fn expose(light: Rgb) -> Rgb {
  light.map(amount => (1 - exp(max(amount, 0) * -1.45)).pow(1.12))
}

// Farther samples come from blurrier copies, so that a point of light doesn't make a pattern.
fn blurred(scene: Texture, uv: shading.Vec2, aspect: F32) -> Rgb {
  var sum = black
  for k in 0..glow_samples {
    reach = (F32(k + 2) / F32(glow_samples)).powi(2) * 0.04
    offset = direction(F32(k) * golden_angle) * vec2(reach / aspect, reach)
    light = scene.sample(uv + offset, shading.log2((reach + 0.006) * F32(scene.height))).rgb()
    sum += light * shading.saturate(light.r + light.g + light.b)
  }

  sum / F32(glow_samples)
}
