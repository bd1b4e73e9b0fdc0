import ../rules/chart { Chart }
import ./planet { Planet }
import ./presets { Preset }

test "cooling reaches across the first sector's edge, and no farther than it should" {
  var planet = Planet()
  planet.touch(Touch { tool: :cool, sector: 0.0, layer: 20.0, reach: 4.0 }, 0.2)
  untouched = Planet()
  for (sector, layer) in [(0, 20), (255, 20), (3, 20), (252, 20), (0, 16), (0, 23)] {
    expect planet.mantle.at(sector, layer).heat < untouched.mantle.at(sector, layer).heat
  }

  for (sector, layer) in [(4, 20), (251, 20), (0, 15), (0, 24), (128, 20)] {
    expect planet.mantle.at(sector, layer) == untouched.mantle.at(sector, layer)
  }
}

test "a tool takes a cell toward its goal from one side, and leaves it alone on the other" {
  // In this layer Cool's goal is 1,300 K and Warm's is 5,600 K. An eighth of a second is half way.
  (tool, from, to) = each(
    (Tool.cool, 6000, 3650),
    (Tool.cool, 1302, 1301),
    (Tool.cool, 1298, 1298),
    (Tool.cool, 0, 0),
    (Tool.warm, 0, 2800),
    (Tool.warm, 5598, 5599),
    (Tool.warm, 5602, 5602),
    (Tool.warm, 6999, 6999),
  )

  var mantle = Mantle.new(from * 1000)
  Touch { tool, sector: 9.5, layer: 20.5, reach: 4.0 }.pull(edit mantle, 0.125)
  expect mantle.at(9, 20).heat == to * 1000
}

// The planet after a third of a second of this touch.
fn after(touch: Touch, chart: Chart) -> Planet {
  var planet = Planet()
  for _ in 0..10 {
    planet.touch(touch, 1.0 / 30.0)
    planet.step(chart)
  }

  planet
}

test "a cooled patch rains and sinks, and a warmed one stays clear and rises" {
  touch = Touch { tool: :cool, sector: 2.0, layer: 20.0, reach: 6.0 }
  cooled = after(touch, Preset.showers.chart())
  warmed = after(Touch { ..touch, tool: :warm }, Preset.showers.chart())
  expect cooled.mantle.at(2, 20).crystal > 10_000 and warmed.mantle.at(2, 20).crystal < 10

  // The fluid there is moving anyway, so it's compared with a planet that's touched elsewhere.
  usual = after(Touch { ..touch, sector: 130.0 }, Preset.showers.chart()).currents.down(2, 20)
  expect warmed.currents.down(2, 20) + 0.005 < usual < cooled.currents.down(2, 20) - 0.005
}

test "stirring takes the fluid the way that the hand goes" {
  touch = Touch { tool: :stir, sector: 90.0, layer: 24.0, reach: 6.0, along: 0.7, down: -0.7 }
  currents = after(touch, Chart.filled(:hold)).currents
  expect currents.along(90, 24) > 0.1 and currents.down(90, 24) < -0.1
}

// How fast the currents rise and sink in the quarter of the planet that's opposite sector 64.
fn far_side_speed(planet: Planet) -> F64 {
  List.filled_by(64, k => planet.currents.down(160 + k, 24).abs()).sum() / 64.0
}

// The far side's speed just after a hand has circled sector 64 for two seconds, by `stride` cells
// in each thirtieth of one.
fn after_circling(take planet: Planet, stride: F64, reach: F64, is_paused: Bool) -> F64 {
  chart = Preset.showers.chart()
  for k in 0..60 {
    angle = F64(k) * stride / 8.0
    touch = Touch {
      tool: :stir,
      sector: 64.0 + 8.0 * angle.cos(),
      layer: 20.0 + 8.0 * angle.sin(),
      reach,
      along: -angle.sin() * stride,
      down: angle.cos() * stride,
    }

    planet.touch(touch, 1.0 / 30.0)
    if not is_paused { planet.step(chart) }
  }

  for _ in 0..10 { planet.step(chart) }
  far_side_speed(planet)
}

test "stirring one side of the planet doesn't stop the currents on the other" {
  set_time_limit(2m)
  planet = Planet.stirring(Preset.showers.chart(), 0)
  expect after_circling(planet, 3.0, 8.0, false) > after_circling(planet, 0.0, 8.0, false) * 0.8
}

test "no hand stops the far side, whatever its speed and size, even in a pause" {
  set_time_limit(10m)
  planet = Planet.stirring(Preset.showers.chart(), 0)
  for is_paused in [false, true] {
    usual = after_circling(planet, 0.0, 8.0, is_paused)
    for stride in [0.3, 2.0, 12.0] {
      // These are the least and the most that the hand reaches, and what's usual.
      for reach in [1.0, 6.0, 17.0] {
        expect after_circling(planet, stride, reach, is_paused) > usual * 0.8
      }
    }
  }
}

test "a touch is on the mantle just if some cell feels it" {
  touch = Touch {
    tool: :cool,
    sector: each(0.0, 100.3, 256.0),
    layer: each(-9.0, -4.6, -4.4, 20.0, 52.4, 52.6, 90.0),
    reach: each(0.3, 5.0),
  }

  is_felt =
    List.filled_by(sectors * layers, k => touch.strength(k / layers, k % layers)).max() != 0.0
  expect touch.is_on_mantle() == is_felt
}
