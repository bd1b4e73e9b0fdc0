// What happens in each frame: the planet is touched, stepped, read and drawn.
import browser
import graphics
import shading { Vec2, vec2 }
import ../picture/camera { Camera }
import ../picture/maps { Maps }
import ../picture/scene { Scene }
import ../picture/viewpoint { Viewpoint }
import ../planet/climate { seconds_in, steps_per_second }
import ../planet/cold_snap { Snap }
import ../planet/planet { Planet }
import ../record/record { Record, Snapshot, is_on_a_second }
import ./controls
import ./finger
import ./hand
import ./lens_picker
import ./past
import ./readings
import ./tools
import ./viewer_chart
import ./zoom

// Numbers that changed on every frame couldn't be read.
const seconds_between_readings = 0.15

// The planet turns by this many radians in each step, or once in about ten minutes.
const turning_speed = 0.00035

// `steps_due` is what's left over after the last whole step. `next_reading` is in seconds from now.
// `marked` is the cell that a finger had left at the last reading. The scene is stale if it was
// last shown some other planet than this one.
pub type Show {
  pub readonly planet: Planet,
  steps_due: F64 = 0.0,
  viewpoint: Viewpoint,
  turn: F64 = 0.0,
  next_reading: F64 = 0.0,
  marked: Vec2? = none,
  is_scene_stale: Bool = false,
}

pub fn Show.new(number: Size) -> Show {
  claim before Planet.step(_, used) { used == old viewer_chart.history.now.chart }
  claim before Planet.step(_, _, forcing) { not forcing.is_cold_snap }

  planet = Planet.stirring(viewer_chart.current, number)
  past.begin(planet)
  finger.forget()
  readings.catch_up(planet)
  Show { planet, viewpoint: zoom.goal }
}

// In CSS pixels.
pub fn size_of(canvas: HTMLCanvasElement) -> Vec2 {
  vec2(F32(max(canvas.client_width, 1)), F32(max(canvas.client_height, 1)))
}

// `now` is the frame's time in milliseconds, and `seconds` is how long it has been since the last.
pub fn Show.play_frame(
  edit self,
  edit scene: Scene,
  canvas: HTMLCanvasElement,
  now: F64,
  seconds: F64,
) {
  graphics.resize_to_display(canvas)
  @viewpoint = @viewpoint.toward(zoom.goal, F32(1.0 - (seconds * -10.0).exp()))
  camera = @viewpoint.camera(size_of(canvas), F32(@turn))
  zoom.note_shown(camera)

  @take_start()
  @pass_time(edit scene, camera, now, seconds)
  @take_readings(camera, seconds)
  scene.draw(
    canvas,
    camera,
    seconds_in(past.moment?.stored.age else @planet.age),
    tools.halo(camera),
  )
}

fn Show.take_start(edit self) {
  claim identical(
    @planet,
    if old past.chosen_start is some(start) { start.planet() } else { old @planet },
  )

  start = past.take_start() else return
  (@planet, @is_scene_stale) = (start.planet(), true)
}

fn Show.pass_time(edit self, edit scene: Scene, camera: Camera, now: F64, seconds: F64) {
  // Time stands still in the past, and the picture is made from that moment alone.
  claim if old past.viewed is not none and old past.record is not none {
    identical(@planet, old @planet) and Record.add never called and Record.mark never called
  }

  claim if old past.viewed is not none and old past.record is not none {
    controls.count_step never called
  }

  claim before Scene.show(_, planet, _, chart, _) {
    if old past.moment is some(moment) {
      identical(planet, moment.planet()) and chart == moment.settings.chart
    }
  }

  if past.moment is some(moment) {
    // What's left of each press waits for the present.
    hand.let_go()
    @draw_moment(edit scene, moment)
  } else {
    @feel_hand(camera, now, seconds)
    @advance(edit scene, seconds)
  }
}

fn Show.draw_moment(edit self, edit scene: Scene, moment: Snapshot) {
  scene.show(moment.planet(), 0, moment.settings.chart, lens_picker.lens)
  scene.animate(0)
  @is_scene_stale = true
}

fn Show.feel_hand(edit self, camera: Camera, now: F64, seconds: F64) {
  for felt in hand.take_touches(camera, now, seconds) {
    @planet.touch(felt.touch, felt.seconds)
    if felt.touch.is_on_mantle() { past.mark(:touch) }
  }
}

fn Show.advance(edit self, edit scene: Scene, seconds: F64) {
  // The planet is stepped and colored by the very chart that the page shows.
  claim before Planet.step(_, used) { used == old viewer_chart.history.now.chart }
  claim before Maps.copy_verdicts(_, _, used) { used == old viewer_chart.history.now.chart }

  steps = seconds * F64(steps_per_second) * controls.speed_of(controls.pace)
  @turn += steps * turning_speed
  @steps_due += steps
  whole_steps = @steps_due.to_int_clamped(0, 100)
  @steps_due -= F64(whole_steps)
  @take_steps(whole_steps)

  // A paused planet can still be touched.
  if whole_steps > 0 or controls.pace == :paused or @is_scene_stale {
    scene.show(@planet, whole_steps, viewer_chart.current, lens_picker.lens)
    @is_scene_stale = false
  }

  scene.animate(F32(steps))
}

spec fn left_after(snap: Snap, steps: Int) -> Int { max(snap.steps_left - steps, 0) }

fn Show.take_steps(edit self, count: Int) {
  // However many steps a frame has, just those that were left of a snap are chilled, and each is
  // counted. So a snap is as long at any pace and frame rate, and none starts by itself.
  claim before Planet.step(stepped, _, forcing) {
    forcing.is_cold_snap == (stepped.age - old @planet.age < old controls.climate.snap.steps_left)
  }

  claim controls.climate.snap.steps_left
    == left_after(old controls.climate.snap, @planet.age - old @planet.age)
  claim before past.add_second(reached) {
    controls.climate.snap.steps_left
      == left_after(old controls.climate.snap, reached.age - old @planet.age)
  }

  claim Record.mark never called

  for _ in 0..count {
    invariant viewer_chart.history.now.chart == old viewer_chart.history.now.chart
    invariant @planet.age >= old @planet.age
    invariant controls.climate.snap.steps_left
      == left_after(old controls.climate.snap, @planet.age - old @planet.age)

    @planet.step(viewer_chart.current, controls.forcing)
    controls.count_step()
    if is_on_a_second(@planet) { past.add_second(@planet) }
  }
}

fn Show.take_readings(edit self, camera: Camera, seconds: F64) {
  @next_reading -= seconds

  // One cell's figures mustn't linger beside another's mark.
  if @next_reading > 0.0 and @marked == finger.marked_cell { return }
  (@next_reading, @marked) = (seconds_between_readings, finger.marked_cell)
  readings.read_present(@planet, finger.marked_cell else hand.place(camera))
}
