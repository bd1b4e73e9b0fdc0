// The colors of the cut face. The lighter fluid is blue, and carbon glows from violet when it's
// cold to gold when it's hot.
import shading { Rgb, Vec2, abs, floor, fract, random, rgb, smoothstep }
import ./camera { grid }
import ./maps { Matter }

// `grain` is the marbling.
pub fn glow(matter: Matter, place: Vec2, grain: F32) -> Rgb {
  heat = matter.warmth + place.y / grid.y * 0.7 + grain * 0.1
  dissolved = (matter.carbon - matter.crystal) * (1 + grain * 0.07)
  liquid = fluid_color(heat).mix(carbon_color(heat), smoothstep(0.04, 0.25, dissolved))
  mist = rgb(0.012, 0.11, 0.25) * (matter.crystal / (matter.crystal + 0.09))
  slush = liquid * (0.8 + grain * 0.18 + strata(dissolved) * 0.55) + mist
  if matter.crystal < packed {
    slush
  } else {
    slush.mix(facets(place), smoothstep(packed, 0.55, matter.crystal))
  }
}

// Crystals that fill more of a cell than this have begun to pack into a solid drift.
pub const packed: F32 = 0.3

// A drift is cut into triangles, and each catches its own share of the light.
fn facets(place: Vec2) -> Rgb {
  (rising, falling) = (floor(place.x / 2 + place.y / 3), floor(place.x / 2 - place.y / 3))
  facet = (rising * 7 + falling * 1009 + floor(place.y / 1.5) * 90_001).to_int_clamped()
  rgb(0.03, 0.2, 0.5).mix(rgb(0.8, 1.2, 1.6), random(facet).powi(3))
}

fn fluid_color(heat: F32) -> Rgb {
  rgb(0.001, 0.005, 0.03)
    .mix(rgb(0.002, 0.03, 0.1), smoothstep(-1.1, 0.2, heat))
    .mix(rgb(0.01, 0.08, 0.16), smoothstep(0.2, 1, heat))
    .mix(rgb(0.1, 0.6, 0.55), smoothstep(0.9, 3, heat))
}

fn carbon_color(heat: F32) -> Rgb {
  rgb(0.018, 0.008, 0.085)
    .mix(rgb(0.11, 0.012, 0.14), smoothstep(-0.7, 0.5, heat))
    .mix(rgb(0.48, 0.045, 0.05), smoothstep(0.5, 1.3, heat))
    .mix(rgb(1.2, 0.28, 0.025), smoothstep(1.2, 2.2, heat))
    .mix(rgb(2.6, 1.3, 0.25), smoothstep(2, 3.6, heat))
}

// Contour lines of carbon, like the bands in an agate. They crowd together at a layer's edge.
fn strata(dissolved: F32) -> F32 { smoothstep(0.25, 0, abs(fract(dissolved * 16) - 0.5)) }
