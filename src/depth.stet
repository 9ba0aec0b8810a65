// Scores a forecast by how often it lies between pairs of the others. Statisticians call this its
// modified band depth.
import ./wind { Ensemble, Speed, time_nearest }

// Counts the pairs of `others` that have `speed` between them, by looking at each pair.
spec fn every_pair_around(speed: Speed, others: [Speed]) -> Int {
  last = others.last() else return 0
  rest = others[..others.size - 1]
  every_pair_around(speed, rest)
    + rest.count(other => other <= speed <= last or last <= speed <= other)
}

fn pairs_among(count: Size) -> Int { count * (count - 1) / 2 }

// A pair has the speed between them unless both are below it, or both are above it.
fn pairs_around(speed: Speed, others: [Speed]) -> Int {
  claim result == every_pair_around(speed, others)

  proof pairs_by_side(speed, others)
  below = others.count(other => other < speed)
  above = others.count(other => other > speed)
  pairs_among(others.size) - pairs_among(below) - pairs_among(above)
}

proof fn pairs_by_side(speed: Speed, others: [Speed]) {
  spec below = others.count(other => other < speed)
  spec above = others.count(other => other > speed)
  claim 2 * every_pair_around(speed, others)
    == others.size * (others.size - 1) - below * (below - 1) - above * (above - 1)

  last = others.last() else return
  rest = others[..others.size - 1]
  pairs_by_side(speed, rest)

  // The last one makes such a pair with each of the rest, except those on its own side.
  prove rest.count(other => other <= speed <= last or last <= speed <= other)
    == rest.size
      - (if last < speed {
        rest.count(other => other < speed)
      } else if last > speed {
        rest.count(other => other > speed)
      } else {
        0
      })
}

// How long a forecast lies between each pair of the others, added up, in half minutes.
pub spec fn time_between_pairs(ensemble: Ensemble, index: Int) -> Int {
  range_list(0, ensemble.times.size).sum(step => time_between_pairs_at(ensemble, index, step))
}

spec fn time_between_pairs_at(ensemble: Ensemble, index: Int, step: Int) -> Int {
  if not 0 <= index < ensemble.forecasts.size or not 0 <= step < ensemble.times.size { return 0 }
  speeds = ensemble.forecasts.map(forecast => forecast.speeds[step])
  time_nearest(ensemble.times, step) * every_pair_around(speeds[index], speeds.without(index))
}

// Returns the pairs of other forecasts that this one lies between, summed over time.
pub fn score(ensemble: Ensemble, index: Size) -> Int {
  claim result == time_between_pairs(ensemble, index)

  var total = 0
  for step, speed in ensemble.forecasts[index].speeds {
    invariant total == range_list(0, step).sum(at => time_between_pairs_at(ensemble, index, at))

    var others = ensemble.forecasts.map(forecast => forecast.speeds[step])
    spec in_order = others.without(index)
    _ = others.swap_remove(index)
    proof pairs_by_side(speed, others)
    proof pairs_by_side(speed, in_order)
    prove others.count(other => other < speed) == in_order.count(other => other < speed)
    prove others.count(other => other > speed) == in_order.count(other => other > speed)
    prove every_pair_around(speed, others) == every_pair_around(speed, in_order)
    total += ensemble.weight(step) * pairs_around(speed, others)
  }

  total
}

// Returns the score of a forecast that's always between every pair. It's 0 if there are no pairs.
pub fn perfect_score(ensemble: Ensemble) -> Int {
  ensemble.total_weight() * pairs_among(ensemble.forecasts.size - 1)
}
