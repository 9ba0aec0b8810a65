// What the other modules work on: speeds, times and a set of forecasts.

pub type Thousandths = Decimal(3)

// No wind reaches 1,000 in any usual unit.
pub type Speed = Thousandths where 0 <= it < 1000

// A time on the festival's own clock, in minutes since 1970. The range is the years 0 to 9999.
pub type Minute = Int where -1_036_120_320 <= it < 4_223_371_680

pub data Forecast { name: Text, speeds: List<Speed> }

// Its speed at a reading, in thousandths, for claims. It's 0 if there's no such reading.
pub spec fn Forecast.units_at(self, step: Int) -> Int {
  if 0 <= step < @speeds.size { @speeds[step].units } else { 0 }
}

// Returns the position of the first of its highest readings.
pub fn Forecast.peak_step(self) -> Size {
  @speeds.find_max_by(speed => speed) else panic("a forecast has readings")
}

pub fn Forecast.peak(self) -> Speed {
  claim @speeds.has(result) and every speed in @speeds { speed <= result }

  @speeds[@peak_step()]
}

// Alternative forecasts for one place, each of which has a speed for each of the times.
pub data Ensemble { times: List<Minute>, forecasts: List<Forecast> }
  where times.size >= 2
    and forecasts.size >= 1
    and every step in 1..times.size { times[step - 1] < times[step] }
    and every forecast in forecasts { forecast.speeds.size == times.size }

pub fn Ensemble.start(self) -> Minute { @times[0] }

pub fn Ensemble.end(self) -> Minute { @times[@times.size - 1] }

// The time that's nearer to a reading than to another, in half minutes: half of the way back to the
// one before it, and half of the way on to the next.
pub spec fn time_nearest(times: [Minute], step: Int) -> Int {
  back = if 1 <= step < times.size { times[step] - times[step - 1] } else { 0 }
  on = if 0 <= step < times.size - 1 { times[step + 1] - times[step] } else { 0 }
  back + on
}

// The half minutes that all the readings stand for.
pub spec fn time_in_all(times: [Minute]) -> Int {
  range_list(0, times.size).sum(step => time_nearest(times, step))
}

// Returns how much time a reading stands for, in half minutes. That's the time that is nearer to it
// than to another, so that a stretch with frequent readings doesn't count for more than the rest.
pub fn Ensemble.weight(self, step: Size) -> Int {
  claim if step < @times.size { result == time_nearest(@times, step) and result > 0 }

  @times[min(step + 1, @times.size - 1)] - @times[max(step - 1, 0)]
}

pub fn Ensemble.total_weight(self) -> Int {
  claim result == time_in_all(@times)

  proof time_adds_up(@times, @times.size - 1)
  2 * (@end() - @start())
}

// The readings up to `last` stand for the time until halfway to the next.
proof fn time_adds_up(times: [Minute], last: Int) {
  require 0 <= last < times.size
  decreases last
  claim range_list(0, last + 1).sum(step => time_nearest(times, step))
    == times[last] + times[min(last + 1, times.size - 1)] - 2 * times[0]

  if last > 0 { time_adds_up(times, last - 1) }
}
