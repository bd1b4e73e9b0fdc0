import ../rules/survey

fn usual(preset: Preset) -> Settings {
  Settings { chart: preset.chart(), preset, sky: 100, core: 100 }
}

fn begin() -> (Planet, Record) {
  planet = Planet.stirring(Preset.showers.chart(), 0)
  (planet, Record(planet, usual(:showers)))
}

fn play(edit planet: Planet, edit record: Record, preset: Preset, until: Int) {
  settings = usual(preset)
  while record.latest() < until {
    planet.step(settings.chart)
    if is_on_a_second(planet) { record.add(planet, settings) }
  }
}

fn diamond_at(record: Record, time: Int) -> Int {
  survey.count_carbon(record.moment_at(time).planet.mantle).crystal
}

test "each moment has the planet and the figures of its own second" {
  set_time_limit(10m)
  var (planet, record) = begin()
  play(edit planet, edit record, :showers, 22)
  expect [0, 5, 10, 20].map(time => diamond_at(record, time))
    == [190_351_451, 111_323_621, 196_405_656, 127_465_375]
  expect record.at(5).figures == Figures { diamond: 45, deep_heat: 4653 }
  expect record.at(10).figures == Figures { diamond: 80, deep_heat: 4984 }
  expect record.seconds.count(second => second.moment is not none) == 5
  expect [-9, 2, 3, 17, 18, 22, 23, 999].map(time => Int(record.moment_nearest(time)))
    == [0, 0, 5, 15, 20, 20, 20, 20]
}
