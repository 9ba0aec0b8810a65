// Forecasts for the other tests.
import random
import ../coverage { MaxStep }
import ../hours { Hours }
import ../outlook { Outlook }
import ../performance { Performance }
import ../slots { Changeover, Suggestions }
import ../wind { Ensemble, Forecast, Minute, Speed, Thousandths }

// The forecasts are named f0, f1 and so on.
pub fn at_times(times: List<Minute>, curves: List<List<Int>>) -> Ensemble {
  forecasts = List.filled_by(curves.size, index => {
    Forecast { name: "f{index}", speeds: curves[index].map(speed => Speed(speed)) }
  })

  Ensemble { times, forecasts }
}

pub fn hourly(curves: List<List<Int>>) -> Ensemble {
  at_times(List.filled_by(curves[0].size, hour => Minute(hour * 60)), curves)
}

// Each forecast keeps one speed.
pub fn steady(speeds: List<Int>) -> Ensemble { hourly(speeds.map(speed => List.filled(2, speed))) }

pub fn show(start: Minute, end: Minute) -> Performance { Performance { name: "Show", start, end } }

// With so few speeds, generated curves often touch and cross.
pub type SmallSpeed = Int where 0 <= it <= 9
pub type SmallCurves = List<[SmallSpeed; 4]> where 1 <= it.size <= 16

pub fn uneven(curves: SmallCurves) -> Ensemble {
  at_times([0, 10, 20, 50], curves.map(curve => curve.map(speed => Int(speed))))
}

// A few stories, in shuffled columns. Some are too small to be groups, some overlap, and a few
// forecasts belong to none. With so few speeds, distances often tie.
pub fn loose_stories(edit rng: random.Rng) -> Ensemble {
  (range, gusts) = (4 + rng.below(20), 1 + rng.below(4))
  var curves = List<List<Int>>()
  for _ in 0..1 + rng.below(4) {
    story = List.filled_by(3, _ => rng.below(range))
    for _ in 0..4 + rng.below(5) { curves.push(story.map(speed => speed + rng.below(gusts))) }
  }

  for _ in 0..rng.below(4) {
    curves.push(List.filled_by(3, _ => rng.below(range + gusts)))
  }

  rng.shuffle(edit curves)
  hourly(curves)
}

// Some forecasts are calm and some have a storm, whose hour and strength vary. With so few speeds,
// steps often tie with each other, and with the average difference within a side.
pub fn doubtful_storm(edit rng: random.Rng) -> Ensemble {
  count = if rng.below(10) == 0 { 48 + rng.below(20) } else { 9 + rng.below(8) }
  (hours, weakest, range) = (1 + rng.below(6), 2 + rng.below(8), 1 + rng.below(10))
  stormy = 1 + rng.below(9)
  hourly(List.filled_by(count, _ => {
    var speeds = List.filled_by(6, _ => rng.below(3))
    if rng.below(10) < stormy { speeds[rng.below(hours)] += weakest + rng.below(range) }
    speeds
  }))
}

pub data Festival {
  ensemble: Ensemble,
  performances: List<Performance>,
  wind_limit: Speed,
  max_step: MaxStep,
}

pub fn Festival.outlook(self, hours: Hours = Hours {}, suggestions: Suggestions = :off) -> Outlook {
  Outlook(@ensemble, @performances, @wind_limit, @max_step, hours, suggestions)
}

// Forecasts at uneven times on the first day of 1970, with performances that may run past either
// end of them, in order of their starts. About half have holes.
pub fn any_festival(seed: Int) -> Festival {
  var rng = random.new(seed)
  stories = if rng.below(4) == 0 { doubtful_storm(edit rng) } else { loose_stories(edit rng) }
  var times: List<Minute> = [Minute(rng.below(200))]
  for _ in stories.times[1..] { times.push(times[times.size - 1] + 30 + rng.below(150)) }

  count = if rng.below(6) == 0 { 1 + rng.below(4) } else { stories.forecasts.size }
  forecasts = stories.forecasts.first_items(count).map(forecast => Forecast {
    name: forecast.name,
    speeds: forecast.speeds.map(speed => Speed(speed + Thousandths.units(rng.below(300)))),
  })

  performances = List.filled_by(rng.below(6), index => {
    start = times[0] - 150 + rng.below(times[times.size - 1] - times[0] + 200)
    Performance { name: "Show {index}", start, end: start + 1 + rng.below(150) }
  })

  Festival {
    ensemble: Ensemble { times, forecasts },
    performances: performances.sorted_by(performance => performance.start),
    wind_limit: Thousandths.units(rng.below(25_000)),
    max_step: 60 + rng.below(180),
  }
}

// A few forecasts of gusts over much of 1 January 1970, and performances that compete for the calm
// times between them. Most times are on a grid, so that slots often touch and tie.
fn gusty_festival(edit rng: random.Rng) -> Festival {
  grid = [1, 5, 15, 15][rng.below(4)]
  var times: List<Minute> = [Minute(60 + grid * rng.below(9))]
  for _ in 0..12 {
    minutes = if rng.below(10) == 0 { 120 } else { 15 + grid * rng.below(60 / grid) }
    times.push(times[times.size - 1] + minutes)
  }

  curves = List.filled_by(1 + rng.below(4), _ => {
    times.map(_ => if rng.below(4) == 0 { 15 + rng.below(9) } else { rng.below(15) })
  })

  var performances = List<Performance>()
  for index in 0..2 + rng.below(5) {
    start = grid * rng.below(times[times.size - 1] / grid + 3)
    performance = Performance {
      name: "Show {index}",
      start,
      end: start + grid * (1 + rng.below(45 / grid)),
    }

    for _ in 0..if rng.below(12) == 0 { 2 } else { 1 } { performances.push(performance) }
  }

  Festival {
    ensemble: at_times(times, curves),
    performances: performances.sorted_by(performance => performance.start),
    wind_limit: 15,
    max_step: 100,
  }
}

// Hours that overlap the forecasts. Each side is open, at a reading, at one end of a performance or
// at any time nearby.
pub fn Festival.any_hours(self, edit rng: random.Rng) -> Hours {
  (start, end) = (@ensemble.start(), @ensemble.end())
  marks = @ensemble.times + @performances.flat_map(act => [act.start, act.end])
  loop {
    sides: List<Minute?> = List.filled_by(2, _ => match rng.below(5) {
      0 => none
      1 | 2 => marks[rng.below(marks.size)]
      else => Minute(start - 60 + rng.below(end - start + 120))
    })

    [from, to] = sides else panic("there are two")
    if max(from else start, start) < min(to else end, end) { return Hours { from, to } }
  }
}

// Returns both ends for a model to compare with, where an open side is beyond any time.
pub fn ends_of(hours: Hours) -> (Int, Int) {
  (hours.from else Int.min_value(), hours.to else Int.max_value())
}

pub data Plan { festival: Festival, hours: Hours, changeover: Changeover }

pub fn any_plan(seed: Int) -> Plan {
  var rng = random.new(seed)
  festival = gusty_festival(edit rng)
  Plan {
    hours: festival.any_hours(edit rng),
    changeover: [0, 1, 15, 16, 30][rng.below(5)],
    festival,
  }
}

// It has suggestions.
pub fn Plan.outlook(self) -> Outlook { @festival.outlook(@hours, :on(@changeover)) }

// Different names, of lengths on both sides of a label's. Many end alike, some are the whole end of
// another, and some have wide characters.
pub fn similar_names(count: Size, edit rng: random.Rng) -> List<Text> {
  var names = Set<Text>()
  while names.size < count {
    model = ["", "…", "icon_", "ecmwf_", "気象庁"][rng.below(5)]
    kind = ["", "run_", "member_", "ensemble_member_", "アンサンブル"][rng.below(5)]
    names.add("{model}{kind}{rng.below(count)}")
  }

  names.keys()
}

pub fn clock_time(minute: Minute) -> Text {
  since_midnight = minute.floor_mod(24 * 60)
  "{(since_midnight / 60).zero_pad(2)}:{(since_midnight % 60).zero_pad(2)}"
}
