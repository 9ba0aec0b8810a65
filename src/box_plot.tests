import random
import ./helpers/fixtures { SmallCurves, hourly, steady, uneven }

fn stray_names(group: Ensemble) -> List<Text> { BoxPlot(group).strays.map(stray => stray.name) }

test "five steady forecasts make an ordinary box plot" {
  plot = BoxPlot(steady([30, 4, 6, 5, 3]))
  expect plot.ranking.map(entry => entry.forecast.name) == ["f3", "f1", "f2", "f0", "f4"]
  expect plot.band[0] == Span { low: 4, high: 6 }
  expect plot.whiskers[0] == Span { low: 3, high: 6 }
  expect plot.strays.map(stray => stray.name) == ["f0"]
}

test "the central line keeps the height of a storm whose timing varies" {
  plot = BoxPlot(hourly([[9, 20, 9, 2, 2], [2, 9, 20, 9, 2], [2, 2, 9, 20, 9]]))
  expect plot.central().speeds == [2, 9, 20, 9, 2]
}

test "a forecast with a lone squall may be the central line" {
  var curves = [5, 6, 7, 8, 9].map(speed => List.filled(10, speed))
  curves[2][4] = 25
  plot = BoxPlot(hourly(curves))
  expect plot.central().name == "f2" and plot.strays.is_empty()
}

test "a stray is more than one and a half widths outside the band, on either side" {
  expect stray_names(steady([7, 10, 11, 12, 15])) == []
  expect stray_names(steady([6, 10, 11, 12, 16])) == ["f0", "f4"]
}

test "one gust is enough to make a stray" {
  expect stray_names(hourly([[3, 3, 3], [4, 4, 4], [5, 5, 5], [6, 6, 6], [7, 20, 7]])) == ["f4"]
}

test "a pinch in the band doesn't make strays of its neighbors" {
  expect stray_names(hourly([[2, 4, 2], [3, 5, 7], [5, 5, 5], [7, 5, 3], [8, 6, 8]])) == []
}

test "fewer than five forecasts have no strays" {
  expect stray_names(steady([4])) == []
  expect stray_names(steady([4, 5, 6, 90])) == []
}

test "the band is no wider than the central half, and the whiskers than the rest" (
  curves: SmallCurves,
) {
  plot = BoxPlot(uneven(curves))
  ranked = plot.ranking.map(entry => entry.forecast)
  expect plot.ranking.map(entry => -entry.score).is_sorted()
  for step in 0..4 {
    inner = ranked[..(curves.size + 1) / 2].map(forecast => forecast.speeds[step])
    expect inner.min() == plot.band[step].low and inner.max() == plot.band[step].high
    outer = ranked
      .filter(forecast => not plot.strays.has(forecast))
      .map(forecast => forecast.speeds[step])
    expect outer.min() == plot.whiskers[step].low and outer.max() == plot.whiskers[step].high
  }
}

test "of equal scores, the earlier column ranks first" (curves: SmallCurves) {
  group = uneven(curves)
  keys = BoxPlot(group).ranking
    .map(entry => (-entry.score, group.forecasts.find(entry.forecast) else -1))
  expect keys.is_sorted()
}

test "the strays are just those that pass a fence on either side of the band" (seed: u8) {
  var rng = random.new(seed)
  for _ in 0..10 {
    // Most speeds are close together, so that the others are often near a fence.
    group = hourly(List.filled_by(3 + rng.below(9), _ => {
      List.filled_by(4, _ => if rng.below(6) == 0 { rng.below(20) } else { 8 + rng.below(4) })
    }))

    plot = BoxPlot(group)
    widths = plot.band.map(span => F64(span.high) - F64(span.low))
    expected = group.forecasts.filter(forecast => [0, 1, 2, 3].any(step => {
      (span, speed) = (plot.band[step], F64(forecast.speeds[step]))
      reach = 1.5 * max(widths[step], widths.sum() / 4.0)
      group.forecasts.size >= 5
        and (speed < F64(span.low) - reach or speed > F64(span.high) + reach)
    }))

    expect plot.strays.map(stray => stray.name).sorted()
      == expected.map(stray => stray.name).sorted()
  }
}
