import ../rules/survey

fn usual(preset: Preset) -> Settings {
  Settings { chart: preset.chart(), preset, climate: ClimateSettings {} }
}

fn begin() -> (Planet, Record) {
  planet = Planet.stirring(Preset.showers.chart(), 0)
  (planet, Record(planet, usual(:showers)))
}

fn play(edit planet: Planet, edit record: Record, preset: Preset, until: Int) {
  settings = usual(preset)
  while record.latest() < until {
    planet.step(settings.chart)
    if is_on_a_second(planet) { record.add(planet, settings) }
  }
}

fn diamond_at(record: Record, time: Int) -> Int {
  survey.count_carbon(record.moment_at(time).planet().mantle).crystal
}

test "each moment has the planet and the figures of its own second" {
  set_time_limit(10m)
  var (planet, record) = begin()
  play(edit planet, edit record, :showers, 22)
  expect [0, 5, 10, 20].map(time => diamond_at(record, time))
    == [190_351_451, 111_323_621, 196_405_656, 127_465_375]
  expect record.at(5).figures == Figures { diamond: 45, deep_heat: 4653 }
  expect record.at(10).figures == Figures { diamond: 80, deep_heat: 4984 }
  expect record.seconds.count(second => second.moment is not none) == 5
  expect [-9, 2, 3, 17, 18, 22, 23, 999].map(time => Int(record.moment_nearest(time)))
    == [0, 0, 5, 15, 20, 20, 20, 20]
}

// The page takes minutes to play this far, so only slow/five_minutes.sh does that.
test "at 5:22 the record goes back to 0:22, and starting from 0:25 leaves that moment alone" {
  set_time_limit(20m)
  var (planet, record) = begin()
  for (until, first, oldest) in [(300, 0, 0), (301, 1, 5), (322, 22, 25)] {
    play(edit planet, edit record, :showers, until)
    expect record.first == first and record.moment_nearest(0) == oldest
  }

  left = copy record
  record.start_from(25)
  expect [0, 25, 320].all(time => record.moment_nearest(time) == 25)
  expect record.before_from_first() == left.seconds.map(second => second.figures)
  expect record.before_at(322) == left.at(322).figures and record.before_at(323) is none

  planet = record.moment_at(25).planet()
  play(edit planet, edit record, :showers, 35)
  expect record.moment_at(35).planet() == left.moment_at(35).planet()
}

test "starting from a moment drops that second's marks, and replaces the run that was left" {
  set_time_limit(10m)
  var (planet, record) = begin()
  for until in [4, 5, 7] {
    play(edit planet, edit record, :showers, until)
    for deed in [Deed.touch, :chart, :touch] { record.mark(deed) }
  }

  record.start_from(5)
  expect record.at(4).deeds == [:touch, :chart] and record.at(5).deeds.is_empty()
  planet = record.moment_at(5).planet()
  play(edit planet, edit record, :thaw, 6)
  thawed = record.at(6).figures
  expect record.before_at(6) != thawed and record.before_at(7) is not none
  record.start_from(0)
  expect record.before_at(6) == thawed and record.before_at(7) is none
}

test "under Sealed from 0:10, the fifth layer from the core goes from 41% carbon to 69% by 0:30" {
  set_time_limit(10m)
  var (planet, record) = begin()
  play(edit planet, edit record, :showers, 10)
  play(edit planet, edit record, :sealed, 30)
  expect [10, 30].map(time => (record.at(time).means[43].carbon + 5000) / 10_000) == [41, 69]
  expect 100 < (record.seconds.map(second => second.figures.diamond).max() else 0) <= 250
}
