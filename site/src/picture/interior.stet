// The colors of the cut face. The lighter fluid is blue, and carbon glows from violet when it's
// cold to gold when it's hot.
import shading { Rgb, Vec2, rgb, smoothstep, exp }
import ./camera { grid }
import ./maps { Matter }

pub fn glow(matter: Matter, place: Vec2) -> Rgb {
  depth = place.y / grid.y
  heat = matter.warmth + depth * 0.7
  fluid = rgb(0.002, 0.012, 0.06)
    .mix(rgb(0.004, 0.07, 0.2), smoothstep(-1.1, 0.1, heat))
    .mix(rgb(0.05, 0.05, 0.25), smoothstep(0.1, 0.9, heat))
    .mix(rgb(0.6, 0.1, 0.2), smoothstep(0.8, 2.2, heat))
  carbon = rgb(0.06, 0.02, 0.2)
    .mix(rgb(0.32, 0.025, 0.17), smoothstep(-0.2, 0.7, heat))
    .mix(rgb(0.9, 0.17, 0.04), smoothstep(0.6, 1.6, heat))
    .mix(rgb(2.0, 0.95, 0.2), smoothstep(1.4, 2.8, heat))
  fluid.mix(carbon, smoothstep(0.03, 0.32, matter.carbon))
}
