// Puts the picture together. All that it holds is on the GPU, and can be made again from the
// planet.
import browser
import graphics { Frame }
import shading { Rgb, Vec2, black, exp }
import ../planet/planet { Planet }
import ./camera { Camera, core_radius }
import ./interior
import ./maps { Maps }

pub type Scene { maps: Maps }

pub fn Scene.new() -> Scene { Scene { maps: Maps() } }

pub fn Scene.show(edit self, planet: Planet) { @maps.copy_from(planet) }

pub fn Scene.draw(self, canvas: HTMLCanvasElement, camera: Camera) {
  Frame.new(canvas).render_to_screen(black, (edit pass) => {
    pass.camera = camera.view()
    pass.fill(pixel => {
      point = pixel.position_2d()
      place = camera.place_at(point)
      if core_radius < point.length() < 1 {
        interior.glow(@maps.matter_at(place), place)
      } else {
        black
      }
    })
  })
}
