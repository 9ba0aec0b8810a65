// Where the readings leave holes, and how much of a performance they cover.
import ./performance { Performance }
import ./wind { Ensemble, Minute }

// The most minutes between two readings that still tell us what the wind does between them.
pub type MaxStep = Int where it >= 1

pub const default_max_step = 180

// Whether the minute has a reading, or is between two that are close enough together.
pub spec fn is_forecast(times: [Minute], minute: Int, max_step: MaxStep) -> Bool {
  any before in times {
    any after in times { before <= minute <= after and after - before <= max_step }
  }
}

// The time strictly between two neighbouring readings that are too far apart.
pub data Hole { start: Minute, end: Minute }

spec fn is_hole(times: [Minute], hole: Hole, max_step: MaxStep) -> Bool {
  hole.end - hole.start > max_step
    and any step in 1..times.size { hole.start == times[step - 1] and hole.end == times[step] }
}

pub fn holes(times: [Minute], max_step: MaxStep) -> List<Hole> {
  claim every hole in result { is_hole(times, hole, max_step) }
  claim every step in 1..times.size {
    if times[step] - times[step - 1] > max_step {
      result.has(Hole { start: times[step - 1], end: times[step] })
    }
  }

  var found = List<Hole>()
  for step in 1..times.size {
    (start, end) = (times[step - 1], times[step])
    if end - start > max_step { found.push(Hole { start, end }) }
  }

  found
}

// Whether the performance has a moment strictly between two readings that are too far apart.
spec fn meets_a_hole(times: [Minute], performance: Performance, max_step: MaxStep) -> Bool {
  any step in 1..times.size {
    times[step] - times[step - 1] > max_step
      and max(performance.start, times[step - 1] + 1) <= min(performance.end, times[step] - 1)
  }
}

// How much of a performance the forecasts cover. One that runs outside them is `partial`, whether
// or not it also meets a hole.
pub type Coverage = whole | holed | partial | missing

pub fn coverage_of(ensemble: Ensemble, performance: Performance, max_step: MaxStep) -> Coverage {
  spec is_within = (any time in ensemble.times { time <= performance.start })
    and any time in ensemble.times { time >= performance.end }
  claim (result == :whole)
    == (is_within and not meets_a_hole(ensemble.times, performance, max_step))
  claim (result == :holed) == (is_within and meets_a_hole(ensemble.times, performance, max_step))

  // It's missing just when it's over before the first reading, or begins after the last.
  claim (result == :missing)
    == ((every time in ensemble.times { time > performance.end })
      or every time in ensemble.times { time < performance.start })

  // If it's whole, the readings leave out no minute of it.
  claim every minute in performance.start..=performance.end {
    if result == :whole { is_forecast(ensemble.times, minute, max_step) }
  } by {
    lies_in_a_step(ensemble.times, minute, ensemble.times.size - 1)
  }

  if performance.end < ensemble.start() or ensemble.end() < performance.start { return :missing }
  if performance.start < ensemble.start() or ensemble.end() < performance.end { return :partial }
  is_holed = holes(ensemble.times, max_step)
    .any(hole => hole.start < performance.end and performance.start < hole.end)
  if is_holed { :holed } else { :whole }
}

// A minute between the first reading and a later one is between two neighbours.
proof fn lies_in_a_step(times: [Minute], minute: Int, last: Int) {
  require 1 <= last < times.size
  decreases last
  claim if times[0] <= minute <= times[last] {
    any step in 1..times.size { times[step - 1] <= minute <= times[step] }
  }

  if last > 1 { lies_in_a_step(times, minute, last - 1) }
}
