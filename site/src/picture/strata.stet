// The colors of the timeline, where each pixel is one layer in one second.
import shading { Rgb, srgb }
import ../record/record { Second }
import ../rules/cell { capacity }
import ../rules/chart { kelvin, max_heat }
import ../rules/column { layers }
import ./film
import ./lenses { Lens }

const shades = 256

// These are the Heat view's own colors.
const heat_shades = List.filled_by(shades, k => {
  pixel_of(film.expose(lenses.heat_light(F32(k * (max_heat / kelvin)) / F32(shades - 1))))
})

// Like the Carbon view's, these go from dark through green, but they brighten all the way to a full
// layer. There's one for each tenth.
const carbon_tenths: [u32; 11] = [
  0x080b28, 0x1c1f63, 0x1e4a86, 0x14767f, 0x1c9a72, 0x4fbb62, 0x97d65a, 0xd5e86b, 0xf2f29b,
  0xfcf9cf, 0xffffff,
]

const carbon_shades = List.filled_by(shades, k => {
  tenth = min(k * 10 / (shades - 1), 9)
  beyond = F32(k * 10) / F32(shades - 1) - F32(tenth)
  pixel_of(srgb(carbon_tenths[tenth]).mix(srgb(carbon_tenths[tenth + 1]), beyond))
})

fn pixel_of(light: Rgb) -> [u8; 4] {
  Rgb { r, g, b } = light.to_srgb() * 255
  [level(r), level(g), level(b), 255]
}

fn level(amount: F32) -> u8 { u8(amount.round().to_int_clamped(0, 255)) }

// The red, green, blue and opacity of each pixel, with a row for each layer.
pub fn pixels(seconds: [Second], lens: Lens) -> List<u8> {
  var bytes = List<u8>()
  for layer in 0..layers {
    for second in seconds {
      mean = second.means[layer]
      if lens == :heat {
        bytes.extend(heat_shades[mean.heat * (shades - 1) / max_heat])
      } else {
        bytes.extend(carbon_shades[mean.carbon * (shades - 1) / capacity])
      }
    }
  }

  bytes
}

test "each hundredth more carbon is brighter" {
  lights = carbon_shades.map(pixel => 2 * Int(pixel[0]) + 7 * Int(pixel[1]) + pixel[2])
  for k in 3..shades { expect lights[k] > lights[k - 3] }
}
