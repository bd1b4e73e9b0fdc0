// The colors of the cut face. The lighter fluid is blue, and carbon glows from violet when it's
// cold to gold when it's hot.
import shading { Rgb, abs, fract, rgb, smoothstep }
import ./maps { Matter }

// `depth` runs from 0 at the clouds to 1 at the core, and `grain` is the marbling.
pub fn glow(matter: Matter, depth: F32, grain: F32) -> Rgb {
  heat = matter.warmth + depth * 0.7 + grain * 0.1
  dissolved = (matter.carbon - matter.crystal) * (1 + grain * 0.07)
  liquid = fluid_color(heat).mix(carbon_color(heat), smoothstep(0.04, 0.25, dissolved))
  mist = rgb(0.015, 0.13, 0.28) * smoothstep(0, 0.16, matter.crystal)
  liquid * (0.8 + grain * 0.18 + strata(dissolved) * 0.55) + mist
}

fn fluid_color(heat: F32) -> Rgb {
  rgb(0.001, 0.005, 0.03)
    .mix(rgb(0.002, 0.03, 0.1), smoothstep(-1.1, 0.2, heat))
    .mix(rgb(0.01, 0.08, 0.16), smoothstep(0.2, 1, heat))
    .mix(rgb(0.7, 0.3, 0.12), smoothstep(1, 2.6, heat))
}

fn carbon_color(heat: F32) -> Rgb {
  rgb(0.018, 0.008, 0.085)
    .mix(rgb(0.11, 0.012, 0.14), smoothstep(-0.7, 0.5, heat))
    .mix(rgb(0.48, 0.045, 0.05), smoothstep(0.5, 1.3, heat))
    .mix(rgb(1.2, 0.28, 0.025), smoothstep(1.1, 1.9, heat))
    .mix(rgb(2.6, 1.3, 0.25), smoothstep(1.7, 3, heat))
}

// Contour lines of carbon, like the bands in an agate. They crowd together at a layer's edge.
fn strata(dissolved: F32) -> F32 { smoothstep(0.25, 0, abs(fract(dissolved * 16) - 0.5)) }
