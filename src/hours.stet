// The hours that are being planned, which choose the readings and performances to show.
import ./performance { Performance }
import ./wind { Ensemble, Forecast, Minute }

// They include both ends. A side that's none is left open.
pub data Hours { from: Minute? = none, to: Minute? = none }
  where if from is some(first) and to is some(last) { first < last } else { true }

// Returns the part of a period that's within the hours. It runs backward if there's no such part.
pub fn Hours.clip(self, start: Minute, end: Minute) -> (Minute, Minute) {
  (max(@from else start, start), min(@to else end, end))
}

// A performance is *within* the hours if this is true, and *outside* them if it isn't.
pub fn Hours.share_a_moment_with(self, performance: Performance) -> Bool {
  spec is_too_early = @from is some(from) and performance.end < from
  spec is_too_late = @to is some(to) and to < performance.start
  claim result == not (is_too_early or is_too_late)

  (first, last) = @clip(performance.start, performance.end)
  first <= last
}

// The performances, divided by the hours. Each list keeps their order.
pub data Schedule { within: List<Performance>, outside: List<Performance> }

pub fn Hours.divide(self, performances: [Performance]) -> Schedule {
  claim result.within == performances.filter(performance => @share_a_moment_with(performance))
  claim result.outside == performances.filter(performance => not @share_a_moment_with(performance))
  claim result.within.size + result.outside.size == performances.size

  var schedule = Schedule { within: [], outside: [] }
  for performance in performances {
    edit side = if @share_a_moment_with(performance) { schedule.within } else { schedule.outside }
    side.push(performance)
  }

  schedule
}

// Whether they share more than one moment with the forecasts, so that there's a curve to draw.
pub fn Hours.overlap(self, ensemble: Ensemble) -> Bool {
  spec is_too_early = @from is some(from) and ensemble.end() <= from
  spec is_too_late = @to is some(to) and to <= ensemble.start()
  claim result == not (is_too_early or is_too_late)

  (first, last) = @clip(ensemble.start(), ensemble.end())
  first < last
}

// A reading is left out if a later one is at or before the hours, or an earlier one at or after.
pub spec fn Hours.need_reading(self, times: [Minute], step: Int) -> Bool {
  every other, time in times {
    not (other > step and @from is some(from) and time <= from)
      and not (other < step and @to is some(to) and time >= to)
  }
}

// Whether `drawn` has the same forecasts as `whole`, with just its rows from `first` up to `end`.
pub spec fn has_rows(drawn: Ensemble, whole: Ensemble, first: Int, end: Int) -> Bool {
  0 <= first <= end <= whole.times.size
    and drawn.times == whole.times[first..end]
    and drawn.forecasts.size == whole.forecasts.size
    and every index, forecast in whole.forecasts {
      drawn.forecasts[index].name == forecast.name
        and drawn.forecasts[index].speeds == forecast.speeds[first..end]
    }
}

// Returns the rows from the last at or before the hours to the first at or after them.
pub fn Hours.cut(self, ensemble: Ensemble) -> Ensemble {
  require @overlap(ensemble)
  claim any first in 0..ensemble.times.size {
    has_rows(result, ensemble, first, first + result.times.size)
      and every step in 0..ensemble.times.size {
        (first <= step < first + result.times.size) == @need_reading(ensemble.times, step)
      }
  }

  first = ensemble.times.find_last_where(time => @from is some(from) and time <= from) else 0
  last =
    ensemble.times.find_where(time => @to is some(to) and time >= to) else (ensemble.times.size - 1)
  Ensemble {
    times: ensemble.times[first..last + 1],
    forecasts: ensemble.forecasts.map(forecast => {
      Forecast { name: forecast.name, speeds: forecast.speeds[first..last + 1] }
    }),
  }
}
