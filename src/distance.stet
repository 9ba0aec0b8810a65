// How much forecasts differ from each other.
import ./wind { Ensemble, Forecast }

// The root mean square of the difference between two forecasts, in thousandths. Squaring lets a
// short storm outweigh a long stretch of small differences.
pub type Distance = Int where 0 <= it < 1_000_000

// The distance between each two forecasts, by their positions in the ensemble.
pub data Distances { rows: List<List<Distance>> } where every row in rows { row.size == rows.size }

pub spec fn Distances.covers(self, members: [Size]) -> Bool {
  every index in members { index < @rows.size }
}

pub fn Distances.new(ensemble: Ensemble) -> Distances {
  claim result.rows.size == ensemble.forecasts.size

  weights = List.filled_by(ensemble.times.size, step => ensemble.weight(step))
  Distances {
    rows: ensemble.forecasts.map(a => ensemble.forecasts.map(b => distance(a, b, weights))),
  }
}

fn distance(a: Forecast, b: Forecast, weights: [Int]) -> Distance {
  var squares: i128 = 0
  for step, weight in weights {
    difference = a.speeds[step].units - b.speeds[step].units
    squares += i128(difference * difference) * weight
  }

  Int(squares / weights.sum()).isqrt()
}

// Adds up the distances from each of `these` to each of `those`.
pub fn Distances.total(self, these: [Size], those: [Size]) -> Int {
  these.sum(a => those.sum(b => Int(@rows[a][b])))
}

// Returns the average distance between two different members, rounded down.
pub fn Distances.spread(self, members: [Size]) -> Distance {
  require members.size >= 2
  proved require @covers(members)
  claim (result + 1) * (members.size * (members.size - 1))
    > members.sum(a => members.sum(b => Int(@rows[a][b])))

  @total(members, members) / (members.size * (members.size - 1))
}

// Returns the average distance between two, one from each side, rounded down.
pub fn Distances.average(self, these: [Size], those: [Size]) -> Distance {
  @total(these, those) / (these.size * those.size)
}

// Returns the distance between the closest two, one from each side.
pub fn Distances.gap(self, these: [Size], those: [Size]) -> Distance {
  proved require @covers(these) and @covers(those)
  claim every a in these {
    every b in those { result <= @rows[a][b] }
  }

  claim result * those.size * these.size <= these.sum(a => those.sum(b => Int(@rows[a][b])))

  var least = @rows[these[0]][those[0]]
  for a in these {
    for b in those { least = min(least, @rows[a][b]) }
  }

  least
}
