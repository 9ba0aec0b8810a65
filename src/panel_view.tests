import ./box_plot { Span }
import ./helpers/charts { Curve, chart_of, curve, drawn_panels, expect_curves }
import ./helpers/fixtures { any_festival, hourly }
import ./wind { Minute }

// The plot is from 280 to 1050 across. Its 0 is at 434, and each unit of speed is 20 higher.
test "each line and band is drawn where its speeds are" {
  picture = chart_of(hourly([[1, 2], [3, 4], [5, 6], [7, 8], [9, 19]]))
  expect picture.contains("class='central' points='280,334 1050,314'")
  expect picture.contains("class='band' points='280,294 1050,274 1050,354 280,374'")
  expect picture.contains("class='whiskers' points='280,294 1050,274 1050,394 280,414'")
  expect picture.contains("class='stray' points='280,254 1050,54'")
  expect picture.contains("class='average' points='280,334 1050,278'")
  expect picture.contains("class='limit' points='280,134 1050,134'")
}

fn outline(times: [Minute], spans: [Span]) -> Curve {
  curve(times, spans.map(span => span.high)) + curve(times, spans.map(span => span.low)).reversed()
}

test "each panel has its own group's lines and bands, where its axes say" (seed: u8) {
  outlook = any_festival(seed).outlook()
  Ensemble { times, forecasts } = copy outlook.ensemble
  (start, end, wind_limit) = (F64(times[0]), F64(times[times.size - 1]), F64(outlook.wind_limit))
  average = List.filled_by(times.size, step => {
    (F64(times[step]), forecasts.sum(forecast => F64(forecast.speeds[step])) / F64(forecasts.size))
  })

  for index, panel in drawn_panels(outlook) {
    plot = outlook.panels[index].plot
    expect_curves(panel, "polyline", "central", [curve(times, plot.ranking[0].forecast.speeds)])
    expect_curves(panel, "polygon", "band", [outline(times, plot.band)])
    expect_curves(panel, "polygon", "whiskers", [outline(times, plot.whiskers)])
    expect_curves(panel, "polyline", "stray", plot.strays.map(stray => curve(times, stray.speeds)))
    expect_curves(panel, "polyline", "average", [average])
    expect_curves(panel, "polyline", "limit", [[(start, wind_limit), (end, wind_limit)]])
    expect panel.shapes_of("polyline", "stray").map(shape => shape.tooltip)
      == plot.strays.map(stray => stray.name)
  }
}
