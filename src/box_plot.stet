// The box plot of one group of forecasts: its central curve, its band and its strays.
import ./depth { time_between_pairs }
import ./wind { Ensemble, Forecast, Speed, Thousandths }

// With fewer forecasts than this, the central half is too thin to judge the others by.
pub const fewest_for_strays = 5

pub data Scored { forecast: Forecast, score: Int }
pub data Span { low: Speed, high: Speed }

// It's zero or less for a speed that's within the span.
pub fn Span.distance_outside(self, speed: Speed) -> Thousandths { max(@low - speed, speed - @high) }

pub data BoxPlot {
  ranking: List<Scored>,  // The most central forecast comes first.
  perfect_score: Int,
  band: List<Span>,      // What the central half covers at each time.
  whiskers: List<Span>,  // What all but the strays cover at each time.
  strays: List<Forecast>,
}

pub fn BoxPlot.central(self) -> read Forecast { @ranking[0].forecast }

pub fn central_half(count: Size) -> Size { count.ceil_div(2) }

// The central line is one of the group's forecasts, and none lies between pairs more often.
pub spec fn BoxPlot.is_centered_in(self, group: Ensemble) -> Bool {
  @ranking.size > 0 and any index, forecast in group.forecasts {
    forecast == @central()
      and forecast == @ranking[0].forecast
      and every other in 0..group.forecasts.size {
        time_between_pairs(group, other) <= time_between_pairs(group, index)
      }
  }
}

// Each forecast is ranked once, with its own score, even if it's a stray. Higher scores come first.
pub spec fn is_ranking_of(ranking: [Scored], group: Ensemble) -> Bool {
  is_permutation(ranking.map(entry => entry.forecast), group.forecasts)
    and (every place in 1..ranking.size { ranking[place - 1].score >= ranking[place].score })
    and every entry in ranking {
      any index, forecast in group.forecasts {
        entry.forecast == forecast and entry.score == time_between_pairs(group, index)
      }
    }
}

// The band holds the better half of the ranking at every time, and is no wider.
pub spec fn BoxPlot.has_band_around_half(self) -> Bool {
  half = @ranking.map(entry => entry.forecast)[..(@ranking.size + 1) / 2]
  is_envelope(@band, half)
}

// No forecast is left out of the picture: each is within the whiskers, or is drawn as a stray.
pub spec fn BoxPlot.shows_all_of(self, group: Ensemble) -> Bool {
  every forecast in group.forecasts { holds(@whiskers, forecast) or @strays.has(forecast) }
}

// A stray is one of the group that leaves the band, so it's never one of the central half.
pub spec fn BoxPlot.has_strays_from(self, group: Ensemble) -> Bool {
  every stray in @strays { group.forecasts.has(stray) and not holds(@band, stray) }
}

pub fn BoxPlot.new(group: Ensemble) -> BoxPlot {
  claim result.is_centered_in(group)
  claim is_ranking_of(result.ranking, group)
  claim result.has_band_around_half()
  claim result.shows_all_of(group)
  claim result.has_strays_from(group)
  claim if group.forecasts.size < 5 { result.strays.is_empty() }

  ranking = rank(group)
  ranked = ranking.map(entry => entry.forecast)
  half = central_half(ranked.size)
  band = envelope(ranked[..half])
  var kept = copy ranked[..half], strays = List<Forecast>()
  for done, forecast in ranked[half..] {
    invariant every place in 0..half + done { kept.has(ranked[place]) or strays.has(ranked[place]) }

    if ranked.size >= fewest_for_strays and is_stray(forecast, band) {
      strays.push(forecast)
    } else {
      kept.push(forecast)
    }
  }

  prove every forecast in group.forecasts { ranked.has(forecast) }
  BoxPlot {
    ranking,
    perfect_score: depth.perfect_score(group),
    band,
    whiskers: envelope(kept),
    strays,
  }
}

spec fn holds(spans: [Span], forecast: Forecast) -> Bool {
  spans.size == forecast.speeds.size
    and every step, span in spans { span.low <= forecast.speeds[step] <= span.high }
}

// The spans hold the forecasts, and one of them touches each end of each span.
spec fn is_envelope(spans: [Span], forecasts: [Forecast]) -> Bool {
  (every forecast in forecasts { holds(spans, forecast) }) and every step, span in spans {
    (any forecast in forecasts { forecast.units_at(step) == span.low.units })
      and any forecast in forecasts { forecast.units_at(step) == span.high.units }
  }
}

// Forecasts with equal scores keep their order.
fn rank(group: Ensemble) -> List<Scored> {
  claim is_ranking_of(result, group)
  claim every entry in result { entry.score <= result[0].score }
  claim every index in 0..group.forecasts.size {
    time_between_pairs(group, index) <= result[0].score
  }

  scored = List.filled_by(group.forecasts.size, index => {
    Scored { forecast: group.forecasts[index], score: depth.score(group, index) }
  })

  scored.sorted_by(entry => -entry.score)
}

// Returns the lowest and the highest speed at each time.
fn envelope(forecasts: [Forecast]) -> List<Span> {
  require forecasts.size > 0
  require every forecast in forecasts { forecast.speeds.size == forecasts[0].speeds.size }
  claim is_envelope(result, forecasts)

  List.filled_by(forecasts[0].speeds.size, step => span_at(forecasts, step))
}

fn span_at(forecasts: [Forecast], step: Size) -> Span {
  claim every forecast in forecasts { result.low <= forecast.speeds[step] <= result.high }
  claim any forecast in forecasts { forecast.units_at(step) == result.low.units }
  claim any forecast in forecasts { forecast.units_at(step) == result.high.units }

  speeds = forecasts.map(forecast => forecast.speeds[step])
  (some(low), some(high)) = (speeds.min(), speeds.max()) else panic("there's a forecast")
  Span { low, high }
}

// As in an ordinary box plot, a stray is more than one and a half widths of the band outside it. A
// band pinches to nothing where its curves cross, so it counts as at least its average width.
fn is_stray(forecast: Forecast, band: [Span]) -> Bool {
  claim if result { not holds(band, forecast) }

  average_width = band.sum(span => span.high - span.low).div(band.size, :down)
  for step, span in band {
    outside = span.distance_outside(forecast.speeds[step])
    if 2 * outside > 3 * max(span.high - span.low, average_width) { return true }
  }

  false
}
