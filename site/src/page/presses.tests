import shading { vec2 }
import test_tabs
import test_tabs { BrowserTab, css, wait }
import ../helpers {
  account, click_planet, go_to, heat_at, hurry, land_finger, ledger, marks, move_finger,
  open_first_planet, open_second_planet, phone, point_at, probed_heat, start_from, tap_planet,
  wait_for_readings, wait_out_tap,
}

with test_tabs

// For how many milliseconds a tool is felt, over some frames of 64 ms.
fn time_felt(edit presses: Presses, tool: Tool, first_frame: Int, frames: Int) -> Int {
  camera = Camera { window: vec2(900, 600), center: vec2(450, 300), radius: 264 }
  var seconds = 0.0
  for frame in first_frame..first_frame + frames {
    for felt in presses.take_touches(camera, F64(frame * 64), 0.064) {
      if felt.touch.tool == tool { seconds += felt.seconds }
    }
  }

  (seconds * 1000.0).round().to_int_clamped()
}

test "each way of ending a finger's press keeps its own part of it, and of the tap before it" {
  // A whole tap is seven frames, of which two pass before the ending.
  (ending, tap_left, press_left) = each(
    (Ending.lifted(none), 320, 448),
    (Ending.interrupted, 320, 128),
    (Ending.pinched(150.0), 320, 0),
    (Ending.pinched(151.0), 320, 128),
    (Ending.abandoned, 0, 0),
  )

  for (tool, left) in [(Tool.warm, tap_left), (Tool.cool, press_left)] {
    var presses = Presses()
    presses.begin(:warm, vec2(300, 300))
    presses.end(:lifted(none))
    presses.begin(:cool, vec2(600, 300))
    presses.wait_for_pinch(0.0)
    expect time_felt(edit presses, :cool, 1, 2) == 0
    presses.end(ending)
    expect time_felt(edit presses, tool, 3, 20) == left and not presses.is_held()
  }
}

test "a press that's held takes up another tool at once, and is still one touch" {
  set_time_limit(10m)
  tab = open_first_planet()
  expect heat_at(tab, (0.7, 3.0)).is_near(2970.0, 30.0)
  tab.pointer_down()
  wait(2s)
  expect probed_heat(tab).is_near(1000.0, 30.0)
  tab.press("w")
  wait(2s)
  expect probed_heat(tab).is_near(5300.0, 30.0) and marks(tab) == ["touch at 0:00"]
}

test "two quick taps by different fingers are both felt, and are no pinch" {
  set_time_limit(10m)
  tab = open_first_planet(device: phone)
  expect heat_at(tab, (0.6, 9.0)).is_near(2590.0, 30.0)
  tab.set_frame_rate(60)
  for (finger, spot) in [(1, (0.7, 3.0)), (2, (0.6, 9.0))] {
    land_finger(tab, spot, finger: finger)
    wait(20ms)
    tab.finger_up(finger: finger)
    wait(20ms)
  }

  wait(1s)
  expect heat_at(tab, (0.7, 3.0)).is_near(1370.0, 30.0)
  expect heat_at(tab, (0.6, 9.0)).is_near(1550.0, 30.0) and tab.is_visible("Close up")
}

test "a finger that's down on looking back is felt after Now, but not after Start from here" {
  set_time_limit(10m)
  (button, heat, is_marked) = each(("Now", 1370.0, true), ("Start from here", 2970.0, false))
  tab = open_first_planet(device: phone)
  tab.set_frame_rate(60)
  land_finger(tab, (0.7, 3.0))
  wait(100ms)
  tab.press_in("Timeline", "home")
  tab.finger_up()
  wait_for_readings()
  expect probed_heat(tab).is_near(2970.0, 30.0) and marks(tab).is_empty()
  tab.click(button)
  wait(1s)
  expect probed_heat(tab).is_near(heat, 30.0)
  expect marks(tab).join("") == (if is_marked { "touch at 0:00" } else { "" })
}

test "an interrupted touch keeps what was felt of it, and loses the rest" {
  set_time_limit(10m)
  tab = open_first_planet(device: phone)
  tab.set_frame_rate(60)
  land_finger(tab, (0.7, 3.0))
  wait(250ms)
  tab.cancel_touch()
  wait_for_readings()
  expect tab.count(css(".mark, .probe")) == 0 and marks(tab) == ["touch at 0:00"]
  heat = heat_at(tab, (0.7, 3.0))
  wait(1s)
  expect heat.is_near(1700.0, 30.0) and probed_heat(tab) == heat
}

test "a tap cools the planet even if the next frame is a second away" {
  set_time_limit(10m)
  tab = open_second_planet(chart: "Thaw")
  tab.set_frame_rate(1)
  wait(1s)
  before = heat_at(tab, (0.7, 3.0))
  click_planet(tab, (0.7, 3.0))
  wait(5s)
  expect probed_heat(tab) < before
}

test "a tap on the blank stage, while the GPU is missing, isn't felt when it's back" {
  set_time_limit(10m)
  tab = open_second_planet(chart: "Thaw")
  before = heat_at(tab, (0.8, 3.0))
  tab.lose_gpu(missing_for: 1s)
  wait(500ms)
  click_planet(tab, (0.8, 3.0))
  wait(3s)
  expect heat_at(tab, (0.8, 3.0)) == before
}

test "looking back in the middle of a tap, and zooming there, leaves the same planet" {
  set_time_limit(20m)
  var accounts = List<Text>()
  for looks_back in [true, false] {
    tab = open_first_planet()
    tab.click("Pause")
    click_planet(tab, (0.64, 7.6))
    wait(100ms)
    if looks_back {
      tab.press_in("Timeline", "home")
      wait(100ms)
      tab.click("Close up")
      wait(1s)
      expect tab.is_visible("Whole planet")
      tab.click("Now")
    }

    wait(1s)
    tab.click("Pause")
    wait_for_readings()
    accounts.push(account(tab))
    tab.close()
  }

  expect accounts[0] == accounts[1]
}

// The second finger lands this long after the first. Then they spread, and lift.
fn pinch(tab: BrowserTab, gap: Duration) {
  land_finger(tab, (0.6, 9.0))
  wait(gap)
  land_finger(tab, (0.6, 3.0), finger: 2)
  for finger in [1, 2] {
    move_finger(tab, (0.95, if finger == 1 { 9.0 } else { 3.0 }), finger: finger)
  }

  wait(100ms)
  for finger in [1, 2] { tab.finger_up(finger: finger) }
}

test "a pinch whose fingers land a moment apart only zooms, and a replay stays exact" {
  set_time_limit(20m)
  tab = open_first_planet(device: phone)
  hurry(tab, 21s)
  for (gap, is_playing) in [(100ms, false), (20ms, false), (100ms, true)] {
    start_from(tab, 10.0)
    tab.set_frame_rate(60)
    wait(100ms)
    if is_playing { tab.press("p") }
    pinch(tab, gap)
    tab.click("Whole planet")
    tab.set_frame_rate(10)
    hurry(tab, 11s)
    go_to(tab, 20.0)
    expect marks(tab).is_empty() and ledger(tab)[0] == 127_465_375
  }
}

test "a hold that a second finger ends is still felt, and marked" {
  set_time_limit(10m)
  tab = open_first_planet(device: phone)
  before = heat_at(tab, (0.7, 3.0))
  land_finger(tab, (0.7, 3.0))
  wait(500ms)
  land_finger(tab, (0.7, 9.0), finger: 2)
  for finger in [1, 2] { tab.finger_up(finger: finger) }
  expect heat_at(tab, (0.7, 3.0)) < before - 1000.0 and marks(tab) == ["touch at 0:00"]
}

// A click ends with a whole frame, so each of these is a run of its own, with the same frames.
test "with or without Z just after it, a click cools the same cells by as much" {
  set_time_limit(20m)
  zooms = each(false, true)
  tab = open_first_planet()
  tab.set_frame_rate(60)
  point_at(tab, (0.8, 3.0))
  tab.pointer_down()
  wait(50ms)
  tab.pointer_up()
  wait(100ms)
  if zooms { tab.press("z") }
  wait_out_tap()
  tab.set_frame_rate(10)
  if zooms {
    wait(1600ms)
    tab.press("z")
    wait(2s)
  }

  expect [(0.7, 1.2), (0.8, 3.0)].map(spot => heat_at(tab, spot).to_fixed(3))
    == ["3558.108", "1114.928"]
}

// A press zigzags over these spots, which are too far apart for one touch to reach two.
const zigzag = [(0.7, 3.0), (0.85, 4.0), (0.5, 5.0), (0.85, 6.0)]

// A trial needs a frame every 50 ms.
fn begin_trials(tab: BrowserTab) {
  tab.set_frame_rate(20)
  wait(200ms)
}

// Presses, and moves on to the next spot after each frame, for this many milliseconds.
fn press_for(tab: BrowserTab, time: Int, is_finger: Bool) {
  if is_finger {
    land_finger(tab, zigzag[0])
  } else {
    point_at(tab, zigzag[0])
    tab.pointer_down()
  }

  for k in 1..=time / 50 {
    wait(50ms)
    if is_finger { move_finger(tab, zigzag[k % 4]) } else { point_at(tab, zigzag[k % 4]) }
  }

  wait(1ms * (time % 50))
}

// The marks that a trial has left, and the heats along the zigzag to a tenth of a kelvin. This puts
// the planet back as it was.
fn end_trial(tab: BrowserTab) -> (List<Text>, List<Text>) {
  wait(500ms)
  if tab.is_visible("Whole planet") {
    tab.press("z")
    wait(1500ms)
  }

  left = (marks(tab), zigzag.map(spot => heat_at(tab, spot).to_fixed(1)))
  start_from(tab, 0.0)
  left
}

test "a finger's tap or drag is felt just as the mouse's is, however soon it lifts" {
  set_time_limit(20m)
  tab = open_second_planet(device: phone)
  begin_trials(tab)
  for time in [0, 50, 150, 200, 550] {
    press_for(tab, time, false)
    tab.pointer_up()
    by_mouse = end_trial(tab)
    press_for(tab, time, true)
    tab.finger_up()
    expect (time, end_trial(tab)) == (time, by_mouse) and by_mouse.0 == ["touch at 0:00"]
  }
}

// A second finger lands, this many milliseconds into a press. It pinches, and then both lift.
fn interrupt(tab: BrowserTab, gap: Int, is_finger: Bool) {
  press_for(tab, gap, is_finger)
  land_finger(tab, (0.3, 9.0), finger: 2)
  wait(1ms * (50 - gap % 50))
  if is_finger {
    move_finger(tab, (0.95, 10.0), finger: 2)
    wait(200ms)
    tab.finger_up()
    wait(200ms)
  } else {
    tab.pointer_up()
  }

  tab.finger_up(finger: 2)
}

test "a second finger within 150 ms leaves nothing felt, and a later one ends the press there" {
  set_time_limit(20m)
  tab = open_second_planet(device: phone)
  begin_trials(tab)
  untouched = end_trial(tab)
  for gap in [0, 20, 50, 100, 149, 150] {
    interrupt(tab, gap, true)
    expect (gap, end_trial(tab)) == (gap, untouched)
  }

  // The mouse never waits, and a finger ends its press at once.
  first_spot = [151, 200, 550].map(gap => {
    interrupt(tab, gap, false)
    by_mouse = end_trial(tab)
    interrupt(tab, gap, true)
    expect (gap, end_trial(tab)) == (gap, by_mouse) and by_mouse.0 == ["touch at 0:00"]
    by_mouse.1[0]
  })

  // At 200 ms the press has only just come back to that spot, and nothing more is felt there.
  expect first_spot[0] == first_spot[1] and first_spot[1] != first_spot[2]
}

type QuickPress = click | flick | tap | enter

// It's made and let go between two frames, so all of it is still to be felt.
fn QuickPress.make(self, tab: BrowserTab) {
  if self == :tap { return tap_planet(tab, zigzag[0]) }
  point_at(tab, zigzag[0])
  if self == :enter { return tab.press_in(css(".stage canvas"), "enter") }
  tab.pointer_down()
  if self == :flick { point_at(tab, zigzag[1]) }
  tab.pointer_up()
}

type Zoom = z_key | button | wheel | plus_key | pinch | interrupted_pinch | pinch_in_past

fn Zoom.make(self, tab: BrowserTab) {
  match self {
    :z_key => tab.press("z")
    :button => tab.tap("Close up")
    :wheel => tab.scroll_by(css(".stage canvas"), 0.0, -400.0)
    :plus_key => for _ in 0..3 { tab.press_in(css(".stage canvas"), "+") }
    :pinch => pinch(tab, 50ms)
    :interrupted_pinch => {
      for finger in [1, 2] { land_finger(tab, (0.3, F64(finger) * 6.0), finger: finger) }
      move_finger(tab, (0.95, 6.0))
      tab.cancel_touch()
    }
    :pinch_in_past => {
      tab.press_in("Timeline", "home")
      pinch(tab, 50ms)
      tab.click("Now")
    }
  }

  expect tab.is_visible("Whole planet")
}

test "once a press is let go, no way of zooming makes any difference to it" {
  set_time_limit(30m)
  tab = open_second_planet(device: phone)
  begin_trials(tab)
  for k, press in QuickPress.all {
    press.make(tab)
    unzoomed = end_trial(tab)
    expect unzoomed.0 == ["touch at 0:00"]

    // The presses share out the ways of zooming, which come at once or two frames later.
    for (zoom, delay) in [(Zoom.all[k], 0ms), (Zoom.all[6 - k], 100ms)] {
      press.make(tab)
      wait(delay)
      zoom.make(tab)
      expect (press, zoom, end_trial(tab)) == (press, zoom, unzoomed)
    }
  }
}

test "a press that's still held follows the pointer as the picture zooms" {
  set_time_limit(10m)
  tab = open_first_planet()

  // In the close-up, this is the spot that comes under the pointer.
  arriving = (0.711, 0.98)
  before = heat_at(tab, arriving)
  point_at(tab, (0.8, 3.0))
  tab.pointer_down()
  tab.press("z")
  wait(2s)
  tab.pointer_up()
  tab.press("z")
  wait(2s)
  expect before > 2000.0 and heat_at(tab, arriving) < 1100.0
}
