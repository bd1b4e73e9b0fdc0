// Puts the picture together. All that it holds is on the GPU, and can be made again from the
// planet.
import browser
import graphics { Frame }
import shading { Rgb, Vec2, smoothstep, transparent }
import ../planet/planet { Planet }
import ../rules/chart { Chart }
import ./camera { Camera, core_radius }
import ./diamonds { Diamonds }
import ./film
import ./halo { Halo }
import ./lenses { Lens }
import ./maps { Maps }
import ./marbling { Marbling }
import ./surroundings { cloud_radius }

pub type Scene { maps: Maps, marbling: Marbling, diamonds: Diamonds, lens: Lens = :glow }

pub fn Scene.new(planet: Planet) -> Scene {
  maps = Maps()
  maps.copy_from(planet)
  Scene { marbling: Marbling(maps, planet.seconds()), maps, diamonds: Diamonds() }
}

// Catches up with a planet that has taken this many steps since it was last shown.
pub fn Scene.show(edit self, planet: Planet, steps: Size, chart: Chart, lens: Lens) {
  @lens = lens
  @maps.copy_from(planet)
  if lens == :chart { @maps.copy_verdicts(planet, chart) }
  @marbling.drift(@maps, F32(steps), planet.seconds())
}

// Moves what's only for show. It can move by part of a step, so it's smooth on any screen.
pub fn Scene.animate(edit self, steps: F32) { @diamonds.fall(@maps, steps) }

// `time` is in seconds.
pub fn Scene.draw(self, canvas: HTMLCanvasElement, camera: Camera, time: F32, halo: Halo) {
  var frame = Frame.new(canvas)
  light = frame.render_to_texture(
    frame.width,
    frame.height,
    transparent,
    sampler: film.scene_sampler,
    (edit pass) => {
      pass.camera = camera.view()
      pass.fill(pixel => {
        point = pixel.position_2d()
        @cutaway(point, camera, time) + halo.light_at(point, camera)
      })

      @diamonds.draw(edit pass, camera)
    },
  )
  film.develop(frame, light)
}

// The shells are painted from the outside in, each with an edge that fades over a pixel or so.
fn Scene.cutaway(self, point: Vec2, camera: Camera, time: F32) -> Rgb {
  (radius, blur) = (point.length(), 1 / camera.radius)
  var color = shading.black
  if radius > cloud_radius - blur { color = surroundings.space(point, camera, time) }
  if 1 - blur < radius < cloud_radius + blur {
    clouds = surroundings.clouds(point, camera.turn, time)
    color = color.mix(clouds, coverage(radius, cloud_radius, blur))
  }

  if core_radius - blur < radius < 1 + blur {
    mantle = @lens.color_at(camera.place_at(point), @maps, @marbling)
    color = color.mix(mantle, coverage(radius, 1, blur))
  }

  if radius < core_radius + blur {
    core = surroundings.core(point, camera.turn, time)
    color = color.mix(core, coverage(radius, core_radius, blur))
  }

  color
}

fn coverage(radius: F32, edge: F32, blur: F32) -> F32 {
  smoothstep(edge + blur, edge - blur, radius)
}
