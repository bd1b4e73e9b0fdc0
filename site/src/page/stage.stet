// The canvas, and the loop that steps the planet and draws it there.
import browser
import gpu
import ../picture/scene { Scene }
import ./controls
import ./finger { Mark }
import ./hand
import ./show { Show, size_of }
import ./zoom

// A hidden tab gets no frames, so the time from one to the next is limited.
const longest_frame = 0.1

var screen: HTMLCanvasElement? = none
var has_gpu: Bool? = none
var gpus_found: Size = 0

// A browser may take its GPU away, as after a long sleep, and then have none for a while.
task find_gpu {
  loop {
    @has_gpu = await gpu.start()
    if @has_gpu == true {
      @gpus_found += 1
      await gpu.lost()
      @has_gpu = none
    }

    await sleep(2s)
  }
}

// The planet is kept apart from the GPU, so it carries on where it was if that's lost.
task play {
  run while @gpus_found > 0 and @screen is some(canvas)
  restart on controls.planet_number

  var show = Show(controls.planet_number)
  loop {
    if @has_gpu == true { await play_on(canvas, edit show) }
    _ = await Window.next_frame()
  }
}

// Plays for as long as this GPU lasts. In a hidden tab, another may replace it between two frames.
fn play_on(canvas: HTMLCanvasElement, edit show: Show) {
  gpu_number = @gpus_found
  var scene = Scene(show.planet)

  // Whatever was pressed until now, it wasn't on this picture.
  hand.abandon_presses()
  var last_frame = await Window.next_frame()
  loop {
    now = await Window.next_frame()
    if @has_gpu != true or @gpus_found != gpu_number { return }
    show.play_frame(edit scene, canvas, now, min((now - last_frame) / 1000.0, longest_frame))
    last_frame = now
  }
}

pub view Stage() {
  <canvas
    role="application"
    aria-label="A cutaway of an ice giant, in which diamonds form, fall and dissolve"
    aria-describedby="stage-keys"
    tabindex="0"
    on.mount={@screen = element}
    on.pointerdown={hand.pointer_down(event)}
    on.pointermove={hand.pointer_move(event)}
    on.pointerup={hand.pointer_up(event)}
    on.pointercancel={hand.pointer_cancel(event)}
    on.pointerleave={hand.leave()}
    on.wheel.prevent={zoom.wheel(event)}
    on.contextmenu={event.prevent_default()}
    on.keydown={if @screen is some(canvas) { hand.key_down(event, size_of(canvas)) }}
    on.keyup={hand.key_up(event)}
    on.blur={hand.leave()}
  ></canvas>
  <p id="stage-keys">"Arrow keys move, Enter presses, and + and − zoom."</p>
  <Mark/>
  if @has_gpu == false {
    <p class="notice" role="alert">
      if @gpus_found > 0 {
        "Waiting for the GPU to come back…"
      } else {
        "This page needs a browser that has WebGPU."
      }
    </p>
  }
}
