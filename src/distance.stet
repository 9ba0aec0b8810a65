// How much forecasts differ from each other.
import ./wind { Ensemble, Forecast, Minute, time_in_all, time_nearest }

// The root mean square of the difference between two forecasts, in thousandths. Squaring lets a
// short storm outweigh a long stretch of small differences.
pub type Distance = Int where 0 <= it < 1_000_000

// What a distance has to be. Each reading counts for the time nearest to it, and it's rounded down.
pub spec fn root_mean_square(times: [Minute], a: Forecast, b: Forecast) -> Int {
  opaque
  squares = range_list(0, times.size).sum(step => weighted_square(times, a, b, step))
  square_root(squares / max(time_in_all(times), 1))
}

spec fn weighted_square(times: [Minute], a: Forecast, b: Forecast, step: Int) -> Int {
  difference = a.units_at(step) - b.units_at(step)
  difference * difference * time_nearest(times, step)
}

spec fn square_root(n: Int) -> Int {
  decreases n
  claim result >= 0
  claim if n >= 0 { result * result <= n < (result + 1) * (result + 1) }

  if n <= 0 { return 0 }
  below = square_root(n - 1)
  if (below + 1) * (below + 1) <= n { below + 1 } else { below }
}

// The distance between each two forecasts, by their positions in the ensemble.
pub data Distances { rows: List<List<Distance>> } where every row in rows { row.size == rows.size }

pub spec fn Distances.covers(self, members: [Size]) -> Bool {
  every index in members { index < @rows.size }
}

// Whether these are the distances between the ensemble's forecasts.
pub spec fn Distances.measure(self, ensemble: Ensemble) -> Bool {
  @rows.size == ensemble.forecasts.size and every i, a in ensemble.forecasts {
    every j, b in ensemble.forecasts { @rows[i][j] == root_mean_square(ensemble.times, a, b) }
  }
}

pub fn Distances.new(ensemble: Ensemble) -> Distances {
  claim result.measure(ensemble)

  weights = List.filled_by(ensemble.times.size, step => ensemble.weight(step))
  Distances {
    rows: ensemble.forecasts.map(
      a => ensemble.forecasts.map(b => distance(ensemble, a, b, weights))
    ),
  }
}

// The weights are those of the ensemble's readings, worked out once for all its pairs.
fn distance(ensemble: Ensemble, a: Forecast, b: Forecast, weights: [Int]) -> Distance {
  proved require weights.size == ensemble.times.size
  proved require every step, weight in weights { weight == time_nearest(ensemble.times, step) }
  claim result == root_mean_square(ensemble.times, a, b)

  var squares: i128 = 0
  for step, weight in weights {
    invariant squares >= 0
    invariant squares == range_list(0, step).sum(at => weighted_square(ensemble.times, a, b, at))

    difference = a.speeds[step].units - b.speeds[step].units
    squares += i128(difference * difference) * weight
  }

  prove weights == range_list(0, weights.size).map(step => time_nearest(ensemble.times, step))
  prove weights.sum() == time_in_all(ensemble.times)
  prove weights.sum() > 0
  mean = Int(squares / weights.sum())
  proof root_is_unique(mean, mean.isqrt())
  mean.isqrt()
}

proof fn root_is_unique(n: Int, root: Int) {
  require root >= 0 and root * root <= n < (root + 1) * (root + 1)
  claim root == square_root(n)
}

// Adds up the distances from each of `these` to each of `those`.
pub fn Distances.total(self, these: [Size], those: [Size]) -> Int {
  these.sum(a => those.sum(b => Int(@rows[a][b])))
}

// Returns the average distance between two different members, rounded down.
pub fn Distances.spread(self, members: [Size]) -> Distance {
  require members.size >= 2
  proved require @covers(members)
  claim (result + 1) * (members.size * (members.size - 1))
    > members.sum(a => members.sum(b => Int(@rows[a][b])))

  @total(members, members) / (members.size * (members.size - 1))
}

// Returns the average distance between two, one from each side, rounded down.
pub fn Distances.average(self, these: [Size], those: [Size]) -> Distance {
  @total(these, those) / (these.size * those.size)
}

// Returns the distance between the closest two, one from each side.
pub fn Distances.gap(self, these: [Size], those: [Size]) -> Distance {
  proved require @covers(these) and @covers(those)
  claim every a in these {
    every b in those { result <= @rows[a][b] }
  }

  claim result * those.size * these.size <= these.sum(a => those.sum(b => Int(@rows[a][b])))

  var least = @rows[these[0]][those[0]]
  for a in these {
    for b in those { least = min(least, @rows[a][b]) }
  }

  least
}
