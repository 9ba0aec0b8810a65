// The box plot of one group of forecasts: its central curve, its band and its strays.
import ./depth
import ./wind { Ensemble, Forecast, Speed, Thousandths }

// With fewer forecasts than this, the central half is too thin to judge the others by.
pub const fewest_for_strays = 5

pub data Scored { forecast: Forecast, score: Int }
pub data Span { low: Speed, high: Speed }

// It's zero or less for a speed that's within the span.
pub fn Span.distance_outside(self, speed: Speed) -> Thousandths { max(@low - speed, speed - @high) }

pub data BoxPlot {
  ranking: List<Scored>,  // The most central forecast comes first.
  perfect_score: Int,
  band: List<Span>,      // What the central half covers at each time.
  whiskers: List<Span>,  // What all but the strays cover at each time.
  strays: List<Forecast>,
}

pub fn BoxPlot.central(self) -> read Forecast { @ranking[0].forecast }

pub fn central_half(count: Size) -> Size { count.ceil_div(2) }

pub fn BoxPlot.new(group: Ensemble) -> BoxPlot {
  // The central line is an actual forecast, and none has a higher score.
  claim group.forecasts.has(result.central())
  claim every other in result.ranking { other.score <= result.ranking[0].score }

  // Each forecast is ranked once, by its score, even if it's a stray.
  claim result.ranking == rank(group)
  claim is_permutation(result.ranking.map(entry => entry.forecast), group.forecasts)

  // The band holds the better half of the ranking at every time.
  claim every place, entry in result.ranking {
    if 2 * place < group.forecasts.size { holds(result.band, entry.forecast) }
  }

  ranking = rank(group)
  ranked = ranking.map(entry => entry.forecast)
  half = central_half(ranked.size)
  band = envelope(ranked[..half])
  var kept = copy ranked[..half], strays = List<Forecast>()
  for forecast in ranked[half..] {
    if ranked.size >= fewest_for_strays and is_stray(forecast, band) {
      strays.push(forecast)
    } else {
      kept.push(forecast)
    }
  }

  BoxPlot {
    ranking,
    perfect_score: depth.perfect_score(group),
    band,
    whiskers: envelope(kept),
    strays,
  }
}

spec fn holds(spans: [Span], forecast: Forecast) -> Bool {
  spans.size == forecast.speeds.size
    and every step, span in spans { span.low <= forecast.speeds[step] <= span.high }
}

// Forecasts with equal scores keep their order.
fn rank(group: Ensemble) -> List<Scored> {
  claim is_permutation(result.map(entry => entry.forecast), group.forecasts)
  claim every place in 1..result.size { result[place - 1].score >= result[place].score }
  claim every entry in result { entry.score <= result[0].score }
  claim every entry in result {
    any index, forecast in group.forecasts {
      entry.forecast == forecast and entry.score == depth.score(group, index)
    }
  }

  scored = List.filled_by(group.forecasts.size, index => {
    Scored { forecast: group.forecasts[index], score: depth.score(group, index) }
  })

  scored.sorted_by(entry => -entry.score)
}

// Returns the lowest and the highest speed at each time.
fn envelope(forecasts: [Forecast]) -> List<Span> {
  require forecasts.size > 0
  require every forecast in forecasts { forecast.speeds.size == forecasts[0].speeds.size }
  claim every forecast in forecasts { holds(result, forecast) }

  List.filled_by(forecasts[0].speeds.size, step => span_at(forecasts, step))
}

fn span_at(forecasts: [Forecast], step: Size) -> Span {
  claim every forecast in forecasts { result.low <= forecast.speeds[step] <= result.high }

  speeds = forecasts.map(forecast => forecast.speeds[step])
  (some(low), some(high)) = (speeds.min(), speeds.max()) else panic("there's a forecast")
  Span { low, high }
}

// As in an ordinary box plot, a stray is more than one and a half widths of the band outside it. A
// band pinches to nothing where its curves cross, so it counts as at least its average width.
fn is_stray(forecast: Forecast, band: [Span]) -> Bool {
  average_width = band.sum(span => span.high - span.low).div(band.size, :down)
  for step, span in band {
    outside = span.distance_outside(forecast.speeds[step])
    if 2 * outside > 3 * max(span.high - span.low, average_width) { return true }
  }

  false
}
