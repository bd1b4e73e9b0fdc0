// A grain that's finer than the cells. The currents stretch it into streaks, which show how the
// fluid is moving and where it lies still. It's only for show.
import graphics { Texture }
import shading { Vec2, direction, gray, mix, noise, vec2 }
import ../rules/column
import ../rules/mantle
import ./camera { cell_angle }
import ./maps { Maps, ring_texture, sample_ring }

const texels_per_cell = 5

pub type Marbling { grain: Texture, spare: Texture }

fn new_texture() -> Texture {
  ring_texture(mantle.sectors * texels_per_cell, column.layers * texels_per_cell)
}

fn place_of(x: Int, y: Int) -> Vec2 { (vec2(F32(x), F32(y)) + 0.5) / F32(texels_per_cell) }

// It drifts for a while first, so that the very first picture has streaks.
pub fn Marbling.new(maps: Maps, time: F32) -> Marbling {
  var marbling = Marbling { grain: new_texture(), spare: new_texture() }
  for _ in 0..20 { marbling.drift(maps, 4, time) }
  marbling
}

// Each texel takes what was upstream of it, and a little fresh noise so that it never blurs away.
pub fn Marbling.drift(edit self, maps: Maps, steps: F32, time: F32) {
  @spare.fill((x, y) => {
    place = place_of(x, y)
    carried = @at(place - maps.flow_at(place) * steps)
    gray(mix(carried, fresh_grain(place, time), steps * 0.012)).opaque()
  })

  swap(edit @grain, edit @spare)
}

// The noise is read around a circle, so that it has no seam.
fn fresh_grain(place: Vec2, time: F32) -> F32 {
  at = direction(place.x * cell_angle) * (75 - place.y)
  (noise(at * 1.5 + direction(time * 0.02) * 9) - 0.5) * 8
}

// This is mostly between -1 and 1.
pub fn Marbling.at(self, place: Vec2) -> F32 { sample_ring(@grain, place).r }
