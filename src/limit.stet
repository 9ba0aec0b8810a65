// Which forecasts go over the stage's wind limit during a performance.
import ./performance { Performance }
import ./wind { Ensemble, Forecast, Minute, Speed }

// The straight line from one reading to the next.
data Segment { start: Minute, end: Minute, first: Speed, last: Speed }

fn segment_before(step: Int, times: [Minute], speeds: [Speed]) -> Segment {
  Segment { start: times[step - 1], end: times[step], first: speeds[step - 1], last: speeds[step] }
}

// Both sides are multiplied by the segment's length, so that nothing is rounded.
fn Segment.is_over_at(self, minute: Minute, limit: Speed) -> Bool {
  @first.units * (@end - minute) + @last.units * (minute - @start) > limit.units * (@end - @start)
}

// The part of a straight line that's within the performance is highest at one of its ends.
fn Segment.is_over_during(self, performance: Performance, limit: Speed) -> Bool {
  from = max(@start, performance.start)
  to = min(@end, performance.end)
  from <= to and (@is_over_at(from, limit) or @is_over_at(to, limit))
}

// Whether the line that leads up to reading `step` passes through `minute` above the limit.
spec fn is_drawn_above(
  times: [Minute],
  speeds: [Speed],
  step: Int,
  minute: Int,
  limit: Speed,
) -> Bool {
  if not 1 <= step < min(times.size, speeds.size) { return false }
  length = times[step] - times[step - 1]
  elapsed = minute - times[step - 1]
  rise = speeds[step].units - speeds[step - 1].units
  0 <= elapsed <= length and rise * elapsed > (limit.units - speeds[step - 1].units) * length
}

// Whether the curve is above the limit at some minute of the performance.
pub spec fn goes_over(
  times: [Minute],
  forecast: Forecast,
  performance: Performance,
  limit: Speed,
) -> Bool {
  any step in 1..times.size {
    any minute in performance.start..=performance.end {
      is_drawn_above(times, forecast.speeds, step, minute, limit)
    }
  }
}

pub fn exceeds(
  times: [Minute],
  forecast: Forecast,
  performance: Performance,
  limit: Speed,
) -> Bool {
  require forecast.speeds.size == times.size and times.size >= 2
  require every step in 1..times.size { times[step - 1] < times[step] }

  claim result == goes_over(times, forecast, performance, limit)

  // A dangerous reading during the performance is never missed.
  claim every step, minute in times {
    if performance.start <= minute <= performance.end and forecast.speeds[step] > limit { result }
  }

  // A search for a slot asks this very often, so only the lines that reach the performance are
  // tried.
  first = times.partition_point(time => time < performance.start)
  last = times.partition_point(time => time <= performance.end)
  prove every step in 0..first { times[step] < performance.start }
  prove every step in last..times.size { times[step] > performance.end }
  for step in max(first, 1)..min(last + 1, times.size) {
    if segment_before(step, times, forecast.speeds).is_over_during(performance, limit) {
      return true
    }
  }

  false
}

pub spec fn number_over(ensemble: Ensemble, performance: Performance, wind_limit: Speed) -> Int {
  ensemble.forecasts.count(forecast => goes_over(ensemble.times, forecast, performance, wind_limit))
}

pub fn count_over(ensemble: Ensemble, performance: Performance, wind_limit: Speed) -> Size {
  claim result == number_over(ensemble, performance, wind_limit)

  ensemble.forecasts.count(forecast => exceeds(ensemble.times, forecast, performance, wind_limit))
}
