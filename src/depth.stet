// Scores a forecast by how often it lies between pairs of the others. Statisticians call this its
// modified band depth.
import ./wind { Ensemble, Speed }

// Counts the pairs of `others` that have `speed` between them, by looking at each pair.
spec fn every_pair_around(speed: Speed, others: [Speed]) -> Int {
  last = others.last() else return 0
  rest = others[..others.size - 1]
  every_pair_around(speed, rest)
    + rest.count(other => other <= speed <= last or last <= speed <= other)
}

fn pairs_among(count: Size) -> Int { count * (count - 1) / 2 }

// A pair has the speed between them unless both are below it, or both are above it.
fn pairs_around(speed: Speed, others: [Speed]) -> Int {
  claim result == every_pair_around(speed, others)

  proof pairs_by_side(speed, others)
  below = others.count(other => other < speed)
  above = others.count(other => other > speed)
  pairs_among(others.size) - pairs_among(below) - pairs_among(above)
}

proof fn pairs_by_side(speed: Speed, others: [Speed]) {
  spec below = others.count(other => other < speed)
  spec above = others.count(other => other > speed)
  claim 2 * every_pair_around(speed, others)
    == others.size * (others.size - 1) - below * (below - 1) - above * (above - 1)

  last = others.last() else return
  rest = others[..others.size - 1]
  pairs_by_side(speed, rest)

  // The last one makes such a pair with each of the rest, except those on its own side.
  prove rest.count(other => other <= speed <= last or last <= speed <= other)
    == rest.size
      - (if last < speed {
        rest.count(other => other < speed)
      } else if last > speed {
        rest.count(other => other > speed)
      } else {
        0
      })
}

// Returns the pairs of other forecasts that this one lies between, summed over time.
pub fn score(ensemble: Ensemble, index: Size) -> Int {
  var total = 0
  for step, speed in ensemble.forecasts[index].speeds {
    var others = ensemble.forecasts.map(forecast => forecast.speeds[step])
    _ = others.swap_remove(index)
    total += ensemble.weight(step) * pairs_around(speed, others)
  }

  total
}

// Returns the score of a forecast that's always between every pair. It's 0 if there are no pairs.
pub fn perfect_score(ensemble: Ensemble) -> Int {
  ensemble.total_weight() * pairs_among(ensemble.forecasts.size - 1)
}
