// The canvas, and the loop that steps the planet and draws it there.
import browser
import gpu
import graphics
import shading { vec2 }
import ../picture/camera { Camera }
import ../picture/scene { Scene }
import ../planet/climate { steps_per_second }
import ../planet/planet { Planet }
import ./chart_editor
import ./hand
import ./readings

var screen: HTMLCanvasElement? = none
var has_gpu: Bool? = none

// A browser may take its GPU away, as after a long sleep, and then have none for a while.
task find_gpu {
  loop {
    @has_gpu = await gpu.start()
    if @has_gpu == true {
      await gpu.lost()
      @has_gpu = none
    }

    await sleep(2s)
  }
}

task play {
  run while @has_gpu == true and @screen is some(canvas)

  var planet = Planet.stirring(chart_editor.current), scene = Scene(planet)
  var last_frame = await Window.next_frame(), steps_due = 1.0, next_reading = 0.0
  loop {
    now = await Window.next_frame()

    // A hidden tab gets no frames, so the gap is limited.
    seconds = min(now - last_frame, 100.0) / 1000.0
    steps = seconds * F64(steps_per_second)
    steps_due += steps
    last_frame = now
    age = planet.age
    while steps_due >= 1.0 {
      planet.step(chart_editor.current)
      steps_due -= 1.0
    }

    if planet.age > age { scene.show(planet, planet.age - age) }
    scene.animate(F32(steps))
    graphics.resize_to_display(canvas)
    size = vec2(F32(canvas.client_width), F32(canvas.client_height))
    camera = Camera { window: size, center: size / 2, radius: min(size.x, size.y) * 0.44 }
    if hand.take_touch(camera, now, seconds) is some(touch) { planet.touch(touch, seconds) }

    // Numbers that changed on every frame couldn't be read.
    if now >= next_reading {
      readings.survey_planet(planet)
      readings.probe_place(planet.mantle, hand.place(camera))
      next_reading = now + 150.0
    }

    scene.draw(canvas, camera, planet.seconds(), hand.halo(camera))
  }
}

pub view Stage() {
  <canvas
    role="img"
    aria-label="A cutaway of an ice giant, in which diamonds form, fall and dissolve"
    on.mount={@screen = element}
    on.pointerdown={hand.press(event)}
    on.pointermove={hand.move(event)}
    on.pointerup={hand.lift()}
    on.pointercancel={hand.leave()}
    on.pointerleave={hand.leave()}
  ></canvas>
  if @has_gpu == false {
    <p class="notice" role="alert">"This page needs a browser that has WebGPU."</p>
  }
}
