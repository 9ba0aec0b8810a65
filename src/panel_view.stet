// Draws one group's panel.
import markup
import unicode
import ./axes { Axes, format_time, speed_label, tick_label }
import ./box_plot { Span }
import ./layout { Block, margin, plot_left, plot_right, time_x }
import ./outlook { Outlook }
import ./ranking_view
import ./svg { Point }
import ./wind { Ensemble, Forecast, Minute, Speed, Thousandths }

const plot_top = 34.0
const line_height = 19.0

// Places curves on a panel.
data Frame { axes: Axes, times: List<Minute>, height: F64 }

fn Frame.bottom(self) -> F64 { plot_top + @height }

fn Frame.y(self, speed: Thousandths) -> F64 { @bottom() - @axes.up(speed) * @height }

fn Frame.points(self, speeds: [Speed]) -> List<Point> {
  List.filled_by(speeds.size, step => Point { x: time_x(@axes, @times[step]), y: @y(speeds[step]) })
}

fn Frame.outline(self, spans: [Span]) -> List<Point> {
  @points(spans.map(span => span.high)) + @points(spans.map(span => span.low)).reversed()
}

pub fn draw(outlook: Outlook, index: Size, axes: Axes, unit: Str) -> Block {
  plot = outlook.panels[index].plot
  height = if outlook.panels.size == 1 { 400.0 } else { 240.0 }
  frame = Frame { axes, times: outlook.ensemble.times, height }
  ranking = ranking_view.draw(plot)
  limit_y = frame.y(outlook.wind_limit)
  shapes = [
    caption(outlook, index, unit),
    backdrop(outlook, frame, unit),
    svg.polygon("whiskers", frame.outline(plot.whiskers)),
    svg.polygon("band", frame.outline(plot.band)),
    svg.polyline("average", frame.points(average(outlook.ensemble))),
    svg.horizontal("limit", plot_left, plot_right, limit_y),
    svg.polyline("central", frame.points(plot.central().speeds)),
    stray_curves(plot.strays, plot.band, frame),
    ranking.shapes,
  ]

  Block {
    height: max(frame.bottom() + 38.0, ranking.height),
    shapes: svg.group("panel {layout.group_class(index)}", shapes),
  }
}

fn caption(outlook: Outlook, index: Size, unit: Str) -> Html {
  panel = outlook.panels[index]
  central = panel.plot.central()
  peak = central.peak_step()
  heading = layout.panel_name(index, outlook.panels.size)
  share = "{panel.group.forecasts.size} of {outlook.ensemble.forecasts.size}"
  strays = panel.plot.strays.size.with_noun("stray", "strays")
  var shapes: List<Html> = [
    svg.text("heading tinted", margin, caption_y(0), heading),
    svg.text("muted", margin, caption_y(1), "{share}, with {strays}"),
    svg.text(
      "strong",
      margin,
      caption_y(3),
      "Most central: {unicode.truncate_start(central.name, 14)}",
    ),
    svg.text("muted", margin, caption_y(4), "peaks at {speed_label(central.speeds[peak])} {unit}"),
    svg.text(
      "muted",
      margin,
      caption_y(5),
      format_time("on %a %-d %b at %R", panel.group.times[peak]),
    ),
  ]

  if panel.separation is some(separation) {
    (spread, gap) = (F64(separation.spread).to_fixed(2), F64(separation.gap).to_fixed(2))
    shapes.extend([
      svg.text("strong", margin, caption_y(7), "Its curves differ"),
      svg.text("muted", margin, caption_y(8), "from each other by {spread} {unit},"),
      svg.text("muted", margin, caption_y(9), "from the rest by {gap} or more"),
    ])
  }

  svg.group("caption", shapes)
}

fn caption_y(line: Int) -> F64 { plot_top + F64(line) * line_height }

// The performances, the grid and the labels of both axes.
fn backdrop(outlook: Outlook, frame: Frame, unit: Str) -> Html {
  var shapes = outlook.risks.map(risk => {
    svg.rect(
      "performance",
      layout.performance_area(frame.axes, risk.performance, plot_top, frame.height),
    )
  })

  shapes.push(svg.text("small muted end", plot_left - 8.0, plot_top - 13.0, unit))
  for speed in frame.axes.speed_ticks() {
    y = frame.y(speed)
    shapes.push(svg.horizontal("grid", plot_left, plot_right, y))
    shapes.push(svg.text("small muted end", plot_left - 8.0, y + 4.0, speed_label(speed)))
  }

  for minute in frame.axes.time_ticks() {
    x = time_x(frame.axes, minute)
    shapes.push(svg.vertical("grid", x, plot_top, frame.bottom()))
    shapes.push(svg.text("small muted middle", x, frame.bottom() + 18.0, tick_label(minute)))
  }

  svg.group("backdrop", shapes)
}

// It's drawn only to show what averaging would have hidden.
fn average(ensemble: Ensemble) -> List<Speed> {
  List.filled_by(ensemble.times.size, step => {
    total = ensemble.forecasts.sum(forecast => forecast.speeds[step].units)
    Speed(Thousandths.units(total / ensemble.forecasts.size))
  })
}

// Each stray is named where it's furthest from the band, unless another name is in the way.
fn stray_curves(strays: [Forecast], band: [Span], frame: Frame) -> Html {
  var shapes = List<Html>(), taken = List<Point>()
  for stray in strays {
    points = frame.points(stray.speeds)
    shapes.push(svg.with_tooltip(stray.name, svg.polyline("stray", points)))

    distances = List.filled_by(band.size, step => band[step].distance_outside(stray.speeds[step]))
    furthest = distances.find_max_by(distance => distance) else panic("a forecast has readings")
    offset = if stray.speeds[furthest] > band[furthest].high { -6.0 } else { 14.0 }
    spot = Point {
      x: points[furthest].x.clamp(plot_left + 30.0, plot_right - 30.0),
      y: min(points[furthest].y + offset, frame.bottom() - 4.0),
    }

    if taken.any(other => (other.x - spot.x).abs() < 60.0 and (other.y - spot.y).abs() < 12.0) {
      continue
    }

    shapes.push(svg.numbered_name("small middle halo", spot.x, spot.y, stray.name, 10))
    taken.push(spot)
  }

  svg.group("strays", shapes)
}
