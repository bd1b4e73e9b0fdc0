// The planet's cells, copied into textures for the shaders to read.
import gpu
import graphics { Sampler, Texture, create_writable_texture }
import shading { Rgb, Rgba, Vec2, clamp, floor, rgba, vec2 }
import ../planet/climate
import ../planet/planet { Planet }
import ../rules/cell { capacity }
import ../rules/chart { Chart, Verdict }
import ../rules/column { layers }
import ../rules/mantle { sectors }
import ./camera { grid }
import ./inks { ink_of }

// `warmth` is in thousands of kelvins, and `carbon` and `crystal` are fractions of a cell.
pub data Matter { warmth: F32, carbon: F32, crystal: F32 }

data Texel { warmth: F32, carbon: F32, crystal: F32, along: F32, down: F32 }

pub type Maps { matter: Texture, flow: Texture, verdicts: Texture }

// A texture that wraps around the planet.
pub fn ring_texture(width: graphics.Extent, height: graphics.Extent) -> Texture {
  create_writable_texture(width, height, sampler: Sampler { mipmaps: false })
}

// The texture would wrap from the core to the clouds too, so the depth is kept inside it.
pub fn sample_ring(texture: Texture, place: Vec2) -> Rgba {
  margin = 0.5 / F32(texture.height)
  texture.sample(vec2(place.x / grid.x, clamp(place.y / grid.y, margin, 1 - margin)))
}

pub fn Maps.new() -> Maps {
  Maps {
    matter: ring_texture(sectors, layers),
    flow: ring_texture(sectors, layers),
    verdicts: ring_texture(sectors, layers),
  }
}

pub fn Maps.copy_from(self, planet: Planet) {
  texels =
    gpu.Buffer.of(List.filled_by(sectors * layers, k => texel(planet, k / layers, k % layers)))
  @matter.fill((sector, layer) => {
    here = texels.items()[sector * layers + layer]
    rgba(here.warmth, here.carbon, here.crystal, 0)
  })

  @flow.fill((sector, layer) => {
    here = texels.items()[sector * layers + layer]
    rgba(here.along, here.down, 0, 0)
  })
}

fn texel(planet: Planet, sector: Int, layer: Int) -> Texel {
  (cell, currents) = (planet.mantle.at(sector, layer), planet.currents)
  Texel {
    warmth: F32(climate.warmth(planet.mantle, sector, layer) / 1000.0),
    carbon: F32(cell.carbon()) / F32(capacity),
    crystal: F32(cell.crystal) / F32(capacity),
    along: F32((currents.along(sector, layer) + currents.along(sector + 1, layer)) / 2.0),
    down: F32((currents.down(sector, layer) + currents.down(sector, layer + 1)) / 2.0),
  }
}

pub fn Maps.copy_verdicts(self, planet: Planet, chart: Chart) {
  tiles = planet.mantle.columns.flat_map(column => column.tiles())
  lights = Verdict.all.map(verdict => ink_of(verdict).light())
  colors = gpu.Buffer.of(tiles.map(tile => lights[Int(chart.at(tile))]))
  @verdicts.fill((sector, layer) => colors.items()[sector * layers + layer].opaque())
}

pub fn Maps.verdict_color_at(self, place: Vec2) -> Rgb {
  @verdicts.load(place.x.to_int_clamped(0, sectors), place.y.to_int_clamped(0, layers)).rgb()
}

// In cells per step.
pub fn Maps.flow_at(self, place: Vec2) -> Vec2 { sample_ring(@flow, place).rg() }

// A cubic B-spline through the cells, made of four linear samples, hides their corners.
pub fn Maps.matter_at(self, place: Vec2) -> Matter {
  (left, right, rightward) = spline_taps(place.x)
  (top, bottom, downward) = spline_taps(place.y)
  upper =
    sample_ring(@matter, vec2(left, top)).mix(sample_ring(@matter, vec2(right, top)), rightward)
  lower = sample_ring(@matter, vec2(left, bottom))
    .mix(sample_ring(@matter, vec2(right, bottom)), rightward)
  blend = upper.mix(lower, downward)
  Matter { warmth: blend.r, carbon: blend.g, crystal: blend.b }
}

// The two places to sample along one axis, and the weight of the second.
fn spline_taps(at: F32) -> (F32, F32, F32) {
  middle = floor(at - 0.5) + 0.5
  t = at - middle
  (first, last) = ((1 - t).powi(3) / 6, t.powi(3) / 6)
  second = 2.0 / 3.0 - t * t + t.powi(3) / 2
  weight = 1 - first - second
  (middle - 1 + second / (first + second), middle + 1 + last / weight, weight)
}
