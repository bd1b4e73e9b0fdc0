// The planet's last five minutes, second by second. Times are by the clock, which begins at 0:00
// when the planet is first shown.
import ../planet/climate { steps_per_second }
import ../planet/cold_snap { Snap }
import ../planet/planet { Planet, StoredPlanet, head_start }
import ../planet/presets { Preset }
import ../rules/chart { Chart }
import ./figures { Figures, LayerMean, are_true_of, layer_means }

// These are in seconds.
const longest_span = 5 * 60
pub const moment_gap = 5

// All that the viewer sets. `preset` is none for a drawn chart.
pub data Settings { chart: Chart, preset: Preset?, climate: ClimateSettings }

// The sliders are percentages of the usual.
pub data ClimateSettings { sky: Int = 100, core: Int = 100, snap: Snap = Snap {} }

// A moment has the whole planet, currents and all, so that it can carry on exactly as it did.
pub data Snapshot { stored: StoredPlanet, settings: Settings }

pub fn Snapshot.planet(self) -> Planet { @stored.restore() }

// What the viewer can do that alters the planet's course.
pub type Deed = chart | climate | touch

// The deeds came while the clock showed this second, so they're after all the rest.
pub data Second {
  figures: Figures,
  means: Frozen<List<LayerMean>>,
  moment: Frozen<Snapshot>?,
  deeds: List<Deed> = [],
}

pub fn age_at(time: Size) -> Int { head_start + time * steps_per_second }

pub fn is_on_a_second(planet: Planet) -> Bool { planet.age % steps_per_second == 0 }

fn Second.new(time: Size, planet: Planet, settings: Settings) -> Second {
  Second {
    figures: Figures(planet.mantle),
    means: Frozen.of(layer_means(planet.mantle)),
    moment: if time % moment_gap == 0 {
      Frozen.of(Snapshot { stored: planet.store(), settings })
    } else {
      none
    },
  }
}

// Every fifth second is a moment, whose planet is of that very time and has that second's figures.
spec fn belongs_at(second: Second, time: Int) -> Bool {
  if second.moment is some(moment) {
    time % 5 == 0
      and moment.planet().age == 180 + time * 30
      and are_true_of(second.figures, moment.planet().mantle)
  } else {
    time % 5 != 0
  }
}

// `first` is the time of the first of the seconds. `before` has the figures of the run that was
// last left, which begin at `before_first`.
pub type Record {
  pub readonly first: Size,
  pub readonly seconds: List<Second>,
  before_first: Size = 0,
  before: List<Figures> = [],
}
  // It never holds more than five minutes, and it always has a moment.
  claim (5 - @first % 5) % 5 < @seconds.size <= 301 and @before.size <= 301
  claim @before_first <= @first
  claim every k in 0..@seconds.size { belongs_at(@seconds[k], @first + k) }

pub fn Record.new(planet: Planet, settings: Settings) -> Record {
  require planet.age == head_start
  claim result.first == 0 and result.latest() == 0 and result.before.is_empty()
  claim if result.at(0).moment is some(moment) {
    identical(moment.planet(), planet) and moment.settings == settings
  }

  Record { first: 0, seconds: [Second(0, planet, settings)] }
}

pub fn Record.latest(self) -> Size { @first + @seconds.size - 1 }

pub fn Record.at(self, time: Int) -> read Second {
  require @first <= time <= @latest()

  @seconds[time - @first]
}

pub fn Record.before_at(self, time: Int) -> Figures? {
  if time < @first { none } else { @before.get(time - @before_first) }
}

// The run that was left, from the record's first second to as far as that run got.
pub fn Record.before_from_first(self) -> [Figures] {
  @before[min(@first - @before_first, @before.size)..]
}

pub fn Record.has_moment(self, time: Int) -> Bool {
  @first <= time <= @latest() and time % moment_gap == 0
}

pub fn Record.moment_at(self, time: Int) -> Frozen<Snapshot> {
  require @has_moment(time)
  claim identical(some(result), @at(time).moment)
  claim result.planet().age == 180 + time * 30
  claim are_true_of(@at(time).figures, result.planet().mantle)
  claim never panics

  @at(time).moment else panic("every fifth second is a moment")
}

// Of two that are equally near, this gives the later.
pub fn Record.moment_nearest(self, time: Int) -> Size {
  claim @has_moment(result)
  claim every other: Size {
    if @has_moment(other) { (result - time).abs() <= (other - time).abs() }
  }

  gap = moment_gap
  (oldest, newest) = (@first.ceil_div(gap) * gap, @latest() / gap * gap)
  (time.clamp(oldest, newest) + gap / 2) / gap * gap
}

// Adds the next second, given the planet just after the step that reached it.
pub fn Record.add(edit self, planet: Planet, settings: Settings) {
  require planet.age == age_at(@latest() + 1)
  claim @latest() == old @latest() + 1 and @first == max(old @first, @latest() - 300)
  claim are_true_of(@at(@latest()).figures, planet.mantle)
  claim if @at(@latest()).moment is some(moment) {
    identical(moment.planet(), planet) and moment.settings == settings
  }

  claim every time in @first..@latest() { identical(@at(time), (old self).at(time)) }
  claim every time: Size {
    time < @first or @before_at(time) == (old self).before_at(time)
  }

  next = Second(@latest() + 1, planet, settings)
  if @seconds.size > longest_span {
    _ = @seconds.remove(0)
    @first += 1
  }

  @seconds.push(next)
}

// Marks the latest second. That leaves its moment as it was.
pub fn Record.mark(edit self, deed: Deed) {
  claim @first == old @first and @latest() == old @latest() and @at(@latest()).deeds.has(deed)
  claim every time in @first..@latest() { identical(@at(time), (old self).at(time)) }
  claim identical(@at(@latest()).moment, (old self).at(@latest()).moment)

  edit deeds = @seconds[@seconds.size - 1].deeds
  if not deeds.has(deed) { deeds.push(deed) }
}

// Makes a moment the latest second, and keeps the figures of the run that's left.
pub fn Record.start_from(edit self, start: Size) {
  require @has_moment(start)
  claim @first == old @first and @latest() == start
  claim identical(@at(start), Second { ..(old self).at(start), deeds: [] })
  claim every time in @first..start { identical(@at(time), (old self).at(time)) }
  claim every time in @first..=old @latest() { @before_at(time) == (old self).at(time).figures }
  claim every time: Size { time <= old @latest() or @before_at(time) is none }

  (@before_first, @before) = (@first, @seconds.map(second => second.figures))
  @seconds.truncate(start - @first + 1)
  @seconds[start - @first].deeds.clear()
}
