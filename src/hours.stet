// The hours that are being planned, which choose the readings and performances to show.
import ./performance { Performance }
import ./wind { Ensemble, Forecast, Minute }

// They include both ends. A side that's left open is beyond any time.
pub data Hours { from: Int = Int.min_value(), to: Int = Int.max_value() } where from < to

// A performance is *within* the hours if this is true, and *outside* them if it isn't.
pub fn Hours.share_a_moment_with(self, performance: Performance) -> Bool {
  claim result == (max(@from, performance.start) <= min(@to, performance.end))

  @from <= performance.end and performance.start <= @to
}

// Whether they share more than one moment with the forecasts, so that there's a curve to draw.
pub fn Hours.overlap(self, ensemble: Ensemble) -> Bool {
  claim result == (max(@from, ensemble.start()) < min(@to, ensemble.end()))

  @from < ensemble.end() and ensemble.start() < @to
}

// A reading is left out if a later one is at or before the hours, or an earlier one at or after.
pub spec fn Hours.need_reading(self, times: [Minute], step: Int) -> Bool {
  every other, time in times {
    not (other > step and time <= @from) and not (other < step and time >= @to)
  }
}

// Whether `drawn` has the same forecasts as `whole`, with just its rows from `first` up to `end`.
pub spec fn has_rows(drawn: Ensemble, whole: Ensemble, first: Int, end: Int) -> Bool {
  0 <= first <= end <= whole.times.size
    and drawn.times == whole.times[first..end]
    and drawn.forecasts.size == whole.forecasts.size
    and every index, forecast in whole.forecasts {
      drawn.forecasts[index].name == forecast.name
        and drawn.forecasts[index].speeds == forecast.speeds[first..end]
    }
}

// Returns the rows from the last at or before the hours to the first at or after them.
pub fn Hours.cut(self, ensemble: Ensemble) -> Ensemble {
  require @overlap(ensemble)
  claim any first in 0..ensemble.times.size {
    has_rows(result, ensemble, first, first + result.times.size)
      and every step in 0..ensemble.times.size {
        (first <= step < first + result.times.size) == @need_reading(ensemble.times, step)
      }
  }

  first = ensemble.times.find_last_where(time => time <= @from) else 0
  last = ensemble.times.find_where(time => time >= @to) else (ensemble.times.size - 1)
  Ensemble {
    times: ensemble.times[first..last + 1],
    forecasts: ensemble.forecasts.map(forecast => {
      Forecast { name: forecast.name, speeds: forecast.speeds[first..last + 1] }
    }),
  }
}
