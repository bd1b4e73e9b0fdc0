// Ways to look at the mantle. Each but the first shows one thing plainly.
import shading { Rgb, Vec2, abs, fract, rgb, smoothstep }
import ../planet/climate { resting_temperature }
import ./interior
import ./maps { Maps }
import ./marbling { Marbling }

pub type Lens = glow | heat | carbon | chart

pub fn Lens.color_at(self, place: Vec2, maps: Maps, marbling: Marbling) -> Rgb {
  matter = maps.matter_at(place)
  match self {
    :glow => interior.glow(matter, place, marbling.at(place))
    :heat => heat_color(matter.warmth * 1000 + top_temperature + (place.y - 0.5) * layer_step)
    :carbon => carbon_color(matter.carbon)
    :chart => maps.verdict_color_at(place) * cell_edges(place)
  }
}

const top_temperature = F32(resting_temperature(0))
const layer_step = F32(resting_temperature(1) - resting_temperature(0))

fn heat_color(kelvins: F32) -> Rgb { heat_light(kelvins) * contour(kelvins / 500) }

pub fn heat_light(kelvins: F32) -> Rgb {
  rgb(0.002, 0.01, 0.08)
    .mix(rgb(0.01, 0.12, 0.3), smoothstep(500, 2000, kelvins))
    .mix(rgb(0.25, 0.03, 0.2), smoothstep(2000, 3300, kelvins))
    .mix(rgb(0.9, 0.15, 0.02), smoothstep(3300, 4600, kelvins))
    .mix(rgb(1.8, 1.4, 0.5), smoothstep(4600, 6500, kelvins))
}

fn carbon_color(fraction: F32) -> Rgb {
  color = rgb(0.003, 0.005, 0.012)
    .mix(rgb(0.005, 0.14, 0.11), smoothstep(0, 0.25, fraction))
    .mix(rgb(0.55, 1.3, 0.5), smoothstep(0.2, 0.7, fraction))

  // A line at 20% would darken all the fluid that hasn't rained yet.
  color * contour(fraction * 10 + 0.5)
}

// This darkens a line along each whole number.
fn contour(value: F32) -> F32 { 1 - 0.5 * smoothstep(0.42, 0.5, abs(fract(value) - 0.5)) }

fn cell_edges(place: Vec2) -> F32 { min(contour(place.x), contour(place.y)) }
