// Which forecasts go over the stage's wind limit during a performance.
import ./wind { Ensemble, Forecast, Minute, Speed }

// It includes the moments at which it starts and ends.
pub data Performance { name: Text, start: Minute, end: Minute } where start < end

// The most minutes between two readings that still tell us what the wind does between them.
pub type MaxStep = Int where it >= 1

pub const default_max_step = 180

// Whether the minute has a reading, or is between two that are close enough together.
pub spec fn is_forecast(times: [Minute], minute: Int, max_step: MaxStep) -> Bool {
  any before in times {
    any after in times { before <= minute <= after and after - before <= max_step }
  }
}

// The time strictly between two neighbouring readings that are too far apart.
pub data Hole { start: Minute, end: Minute }

spec fn is_hole(times: [Minute], hole: Hole, max_step: MaxStep) -> Bool {
  hole.end - hole.start > max_step
    and any step in 1..times.size { hole.start == times[step - 1] and hole.end == times[step] }
}

pub fn holes(times: [Minute], max_step: MaxStep) -> List<Hole> {
  claim every hole in result { is_hole(times, hole, max_step) }
  claim every step in 1..times.size {
    if times[step] - times[step - 1] > max_step {
      result.has(Hole { start: times[step - 1], end: times[step] })
    }
  }

  var found = List<Hole>()
  for step in 1..times.size {
    (start, end) = (times[step - 1], times[step])
    if end - start > max_step { found.push(Hole { start, end }) }
  }

  found
}

// Whether the performance has a moment strictly between two readings that are too far apart.
spec fn meets_a_hole(times: [Minute], performance: Performance, max_step: MaxStep) -> Bool {
  any step in 1..times.size {
    times[step] - times[step - 1] > max_step
      and max(performance.start, times[step - 1] + 1) <= min(performance.end, times[step] - 1)
  }
}

// How much of a performance the forecasts cover. One that runs outside them is `partial`, whether
// or not it also meets a hole.
pub type Coverage = whole | holed | partial | missing

pub fn coverage(ensemble: Ensemble, performance: Performance, max_step: MaxStep) -> Coverage {
  spec is_within = (any time in ensemble.times { time <= performance.start })
    and any time in ensemble.times { time >= performance.end }
  claim (result == :whole)
    == (is_within and not meets_a_hole(ensemble.times, performance, max_step))
  claim (result == :holed) == (is_within and meets_a_hole(ensemble.times, performance, max_step))

  // It's missing just when it's over before the first reading, or begins after the last.
  claim (result == :missing)
    == ((every time in ensemble.times { time > performance.end })
      or every time in ensemble.times { time < performance.start })

  // If it's whole, the readings leave out no minute of it.
  claim every minute in performance.start..=performance.end {
    if result == :whole { is_forecast(ensemble.times, minute, max_step) }
  } by {
    lies_in_a_step(ensemble.times, minute, ensemble.times.size - 1)
  }

  if performance.end < ensemble.start() or ensemble.end() < performance.start { return :missing }
  if performance.start < ensemble.start() or ensemble.end() < performance.end { return :partial }
  is_holed = holes(ensemble.times, max_step)
    .any(hole => hole.start < performance.end and performance.start < hole.end)
  if is_holed { :holed } else { :whole }
}

// A minute between the first reading and a later one is between two neighbours.
proof fn lies_in_a_step(times: [Minute], minute: Int, last: Int) {
  require 1 <= last < times.size
  decreases last
  claim if times[0] <= minute <= times[last] {
    any step in 1..times.size { times[step - 1] <= minute <= times[step] }
  }

  if last > 1 { lies_in_a_step(times, minute, last - 1) }
}

// The straight line from one reading to the next.
data Segment { start: Minute, end: Minute, first: Speed, last: Speed }

fn segment_before(step: Int, times: [Minute], speeds: [Speed]) -> Segment {
  Segment { start: times[step - 1], end: times[step], first: speeds[step - 1], last: speeds[step] }
}

// Both sides are multiplied by the segment's length, so that nothing is rounded.
fn Segment.is_over_at(self, minute: Minute, limit: Speed) -> Bool {
  @first.units * (@end - minute) + @last.units * (minute - @start) > limit.units * (@end - @start)
}

// The part of a straight line that's within the performance is highest at one of its ends.
fn Segment.is_over_during(self, performance: Performance, limit: Speed) -> Bool {
  from = max(@start, performance.start)
  to = min(@end, performance.end)
  from <= to and (@is_over_at(from, limit) or @is_over_at(to, limit))
}

// Whether the line that leads up to reading `step` passes through `minute` above the limit.
spec fn is_drawn_above(
  times: [Minute],
  speeds: [Speed],
  step: Int,
  minute: Int,
  limit: Speed,
) -> Bool {
  if not 1 <= step < min(times.size, speeds.size) { return false }
  length = times[step] - times[step - 1]
  elapsed = minute - times[step - 1]
  rise = speeds[step].units - speeds[step - 1].units
  0 <= elapsed <= length and rise * elapsed > (limit.units - speeds[step - 1].units) * length
}

// Whether the curve is above the limit at some minute of the performance.
pub spec fn goes_over(
  times: [Minute],
  forecast: Forecast,
  performance: Performance,
  limit: Speed,
) -> Bool {
  any step in 1..times.size {
    any minute in performance.start..=performance.end {
      is_drawn_above(times, forecast.speeds, step, minute, limit)
    }
  }
}

pub fn exceeds(
  times: [Minute],
  forecast: Forecast,
  performance: Performance,
  limit: Speed,
) -> Bool {
  require forecast.speeds.size == times.size and times.size >= 2
  require every step in 1..times.size { times[step - 1] < times[step] }

  claim result == goes_over(times, forecast, performance, limit)

  // A dangerous reading during the performance is never missed.
  claim every step, minute in times {
    if performance.start <= minute <= performance.end and forecast.speeds[step] > limit { result }
  }

  // A search for a slot asks this very often, so only the lines that reach the performance are
  // tried.
  first = times.partition_point(time => time < performance.start)
  last = times.partition_point(time => time <= performance.end)
  prove every step in 0..first { times[step] < performance.start }
  prove every step in last..times.size { times[step] > performance.end }
  for step in max(first, 1)..min(last + 1, times.size) {
    if segment_before(step, times, forecast.speeds).is_over_during(performance, limit) {
      return true
    }
  }

  false
}

pub spec fn number_over(ensemble: Ensemble, performance: Performance, wind_limit: Speed) -> Int {
  ensemble.forecasts.count(forecast => goes_over(ensemble.times, forecast, performance, wind_limit))
}

pub fn count_over(ensemble: Ensemble, performance: Performance, wind_limit: Speed) -> Size {
  claim result == number_over(ensemble, performance, wind_limit)

  ensemble.forecasts.count(forecast => exceeds(ensemble.times, forecast, performance, wind_limit))
}
