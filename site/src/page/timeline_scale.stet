// Where times and amounts of diamond are on the timeline.
import ../planet/climate { Season }
import ../record/record { age_at }

// The times from `first` to `first + span` run across it. It widens a minute at a time, so that
// even a young planet's moments are far enough apart for a finger.
pub data Scale { first: Size, span: Int } where span >= 60

pub fn Scale.new(first: Size, last: Size) -> Scale {
  Scale { first, span: max((last - first).ceil_div(60), 1) * 60 }
}

// How far across a time is.
pub fn Scale.percent(self, time: Int) -> F64 { @width(time - @first) }

pub fn Scale.width(self, seconds: Int) -> F64 { F64(seconds) * 100.0 / F64(@span) }

// The nearest second to a place, which is from 0 at the left edge to 1 at the right.
pub fn Scale.time_at(self, across: F64) -> Int {
  @first + (across * F64(@span)).round().to_int_clamped(0, @span)
}

fn Scale.times(self) -> List<Size> { List.filled_by(@span + 1, k => @first + k) }

// The times that are labelled.
pub fn Scale.ticks(self) -> List<Size> {
  gap = if @span <= 180 { @span / 6 } else { 60 }
  @times().filter(time => time % gap == 0)
}

pub data Spell { season: Season, from: Int, until: Int }

pub fn Scale.seasons(self) -> List<Spell> {
  var spells = List<Spell>()
  for time in @times()[..@span] {
    season = climate.season(age_at(time))
    if edit spells.last() is some(spell) and spell.season == season {
      spell.until += 1
    } else {
      spells.push(Spell { season, from: time, until: time + 1 })
    }
  }

  spells
}

// The percentage of diamond at the top of the timeline, given the most that it has to show, in
// tenths of a percent.
pub table diamond_ceiling(most: Int) -> Int {
  0..=100   => 10
  101..=250 => 25
  251..=500 => 50
  else      => 100
}

expect [0, 60, 61, 300].map(last => Int(Scale(0, last).span)) == [60, 60, 120, 300]
expect Scale(22, 322).ticks() == [60, 120, 180, 240, 300] and Scale(22, 322).percent(97) == 25.0
expect Scale(0, 3).ticks() == [0, 10, 20, 30, 40, 50, 60]

expect Scale(22, 100).seasons().map(spell => (spell.season, spell.from, spell.until))
  == [(:winter, 22, 54), (:spring, 54, 94), (:summer, 94, 134), (:autumn, 134, 142)]

expect [-0.5, 0.008, 0.009, 0.5, 7.0].map(across => Scale(20, 30).time_at(across))
  == [20, 20, 21, 50, 80]
