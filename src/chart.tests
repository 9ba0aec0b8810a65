import ./box_plot { Span }
import ./fixtures { any_festival, hourly, steady }
import ./limit { Performance }
import ./picture { Section, Shape, is_near, read_sections }
import ./wind { Ensemble, Minute, Speed }

fn chart_of(ensemble: Ensemble, performances: [Performance] = []) -> Text {
  draw(Outlook(ensemble, performances, 15), "m/s")
}

// The plot is from 280 to 1050 across. Its 0 is at 434, and each unit of speed is 20 higher.
test "each line and band is drawn where its speeds are" {
  picture = chart_of(hourly([[1, 2], [3, 4], [5, 6], [7, 8], [9, 19]]))
  expect picture.contains("class='central' points='280,334 1050,314'")
  expect picture.contains("class='band' points='280,294 1050,274 1050,354 280,374'")
  expect picture.contains("class='whiskers' points='280,294 1050,274 1050,394 280,414'")
  expect picture.contains("class='stray' points='280,254 1050,54'")
  expect picture.contains("class='average' points='280,334 1050,278'")
  expect picture.contains("class='limit' points='280,134 1050,134'")
}

test "each group has a panel, up to the most that there can be" {
  groups = each(1, 2, 10)
  picture = chart_of(steady(List.filled_by(50, index => index % groups)))
  expect picture.count("class='panel ") == groups
  expect picture.contains(".group{groups - 1} ")
}

fn show(start: Int, end: Int) -> Performance { Performance { name: "Show", start, end } }

test "a performance's count takes in every group, and the strays" {
  picture = chart_of(steady([12, 13, 14, 15, 16, 60, 61, 62, 63, 64, 80]), [show(0, 60)])
  expect picture.contains("with 1 stray<") and picture.contains(">7 of 11<")
  expect picture.contains(">Group A: 6 of 6<") and picture.contains(">Group B: 1 of 5<")
}

test "only a performance that's wholly covered is shown as clear" {
  calm = steady([1, 2, 3])
  expect chart_of(calm, [show(0, 60)]).contains(">0 of 3<")

  picture = chart_of(calm, [show(30, 61), show(61, 90)])
  expect not picture.contains("0 of 3") and not picture.contains("class='clear'")
  expect picture.contains(">unknown: only partly forecast<")
  expect picture.contains(">unknown: outside the forecast<")
}

test "a partly covered performance shows the danger that's known" {
  expect chart_of(steady([1, 2, 30]), [show(30, 90)]).contains(">at least 1 of 3: only partly")
}

test "a panel gives the range of its peaks, and names a stray at its crest" {
  picture = chart_of(hourly([[1, 10], [2, 11], [3, 12], [4, 13], [18, 19]]))
  expect picture.contains(">peaks at 12 m/s<") and picture.contains(">from 10 to 19 m/s<")
  expect picture.contains("x='1020' y='48'>f4<")
}

// The tests below read generated charts back, and compare them with the outlook's proved figures.
fn any_outlook(seed: Int) -> Outlook {
  festival = any_festival(seed)
  Outlook(festival.ensemble, festival.performances, festival.wind_limit)
}

fn drawn_panels(outlook: Outlook) -> List<Section> {
  panels = read_sections(draw(outlook, "m/s")).filter(section => section.class.starts_with("panel"))
  expect panels.size == outlook.panels.size
  panels
}

// A curve's minutes and speeds.
type Curve = List<(F64, F64)>

fn curve(times: [Minute], speeds: [Speed]) -> Curve {
  List.filled_by(times.size, step => (F64(times[step]), F64(speeds[step])))
}

fn outline(times: [Minute], spans: [Span]) -> Curve {
  curve(times, spans.map(span => span.high)) + curve(times, spans.map(span => span.low)).reversed()
}

// The panel has just these shapes of that kind, when they're read by its own axes.
fn expect_curves(panel: Section, tag: Str, class: Str, curves: List<Curve>) {
  (minutes, speeds) = panel.scales()
  shapes = panel.shapes_of(tag, class)
  expect shapes.map(shape => shape.points().size) == curves.map(points => points.size)
  for index, shape in shapes {
    for at, (x, y) in shape.points() {
      (minute, speed) = curves[index][at]
      expect is_near(x, minutes.place(minute)) and is_near(y, speeds.place(speed))
    }
  }
}

test "each panel has its own group's lines and bands, where its axes say" (seed: u8) {
  outlook = any_outlook(seed)
  Ensemble { times, forecasts } = copy outlook.ensemble
  (start, end, wind_limit) = (F64(times[0]), F64(times[times.size - 1]), F64(outlook.wind_limit))
  average = List.filled_by(times.size, step => {
    (F64(times[step]), forecasts.sum(forecast => F64(forecast.speeds[step])) / F64(forecasts.size))
  })

  for index, panel in drawn_panels(outlook) {
    plot = outlook.panels[index].plot
    expect_curves(panel, "polyline", "central", [curve(times, plot.ranking[0].forecast.speeds)])
    expect_curves(panel, "polygon", "band", [outline(times, plot.band)])
    expect_curves(panel, "polygon", "whiskers", [outline(times, plot.whiskers)])
    expect_curves(panel, "polyline", "stray", plot.strays.map(stray => curve(times, stray.speeds)))
    expect_curves(panel, "polyline", "average", [average])
    expect_curves(panel, "polyline", "limit", [[(start, wind_limit), (end, wind_limit)]])
    expect panel.shapes_of("polyline", "stray").map(shape => shape.tooltip)
      == plot.strays.map(stray => stray.name)
  }
}

test "the panels share even axes, which have room for the limit and every forecast" (seed: u8) {
  outlook = any_outlook(seed)
  panels = drawn_panels(outlook)
  (minutes, speeds) = panels[0].scales()
  expect panels.all(panel => panel.scales() == (minutes, speeds))
  for scale in [minutes, speeds] {
    expect scale.ticks.all(((value, place)) => is_near(place, scale.place(value)))
  }

  top = speeds.ticks[speeds.ticks.size - 1].0
  expect speeds.ticks[0].0 == 0.0 and F64(outlook.wind_limit) < top
  expect outlook.ensemble.forecasts.all(forecast => forecast.speeds.all(speed => F64(speed) < top))
}

test "nothing is drawn off the page, or reaches into another block" (seed: u8) {
  for section in read_sections(draw(any_outlook(seed), "m/s")) {
    for (x, y) in section.shapes.flat_map(shape => shape.points()) {
      expect 0.0 <= x <= page_width and 0.0 <= y <= section.bottom - section.top
    }
  }
}
