// Draws one group's panel.
import markup
import ./axes { Axes, format_time, speed_label, tick_label }
import ./box_plot { Span }
import ./coverage { Hole }
import ./font { TextStyle }
import ./label { forecast_label }
import ./layout { Block, margin, plot_left, plot_right, time_x }
import ./outlook { Gap, Outlook, Panel, Separation }
import ./ranking_view
import ./room { Room, central_columns, plotted_stray_columns }
import ./svg { Point }
import ./wind { Ensemble, Forecast, Minute, Speed, Thousandths }

const plot_top = 34.0
const line_height = 19.0
const lead_style = TextStyle.strong

// This stops short of the widest label on the speed axis.
const caption_width = plot_left - margin - 40.0

// This stops short of the widest heading, which is nearly level with the speed axis's unit.
const unit_room = Room { style: :note_end, width: 132.0 }

type Hundredths = Decimal(2)

// Places curves on a panel.
data Frame { axes: Axes, times: List<Minute>, height: F64 }

fn Frame.bottom(self) -> F64 { plot_top + @height }

fn Frame.y(self, speed: Thousandths) -> F64 { @bottom() - @axes.up(speed) * @height }

fn Frame.points(self, speeds: [Speed]) -> List<Point> {
  List.filled_by(speeds.size, step => Point { x: time_x(@axes, @times[step]), y: @y(speeds[step]) })
}

fn Frame.outline(self, spans: [Span]) -> List<Point> {
  @points(spans.map(span => span.high)) + @points(spans.map(span => span.low)).reversed()
}

pub fn draw(outlook: Outlook, index: Size, axes: Axes, unit: Str) -> Block {
  plot = outlook.panels[index].plot
  height = if outlook.panels.size == 1 { 400.0 } else { 240.0 }
  frame = Frame { axes, times: outlook.ensemble.times, height }
  ranking = ranking_view.draw(plot, outlook.ensemble.forecasts)
  words = caption(outlook, index, unit)
  limit_y = frame.y(outlook.wind_limit)
  shapes = [
    words.shapes,
    backdrop(outlook, frame, unit),
    svg.polygon("whiskers", frame.outline(plot.whiskers)),
    svg.polygon("band", frame.outline(plot.band)),
    svg.polyline("average", frame.points(average(outlook.ensemble))),
    svg.horizontal("limit", plot_left, plot_right, limit_y),
    svg.polyline("central", frame.points(plot.central().speeds)),
    stray_curves(plot.strays, outlook.ensemble.forecasts, plot.band, frame),
    ranking.shapes,
  ]

  Block {
    height: max(frame.bottom() + 38.0, max(words.height, ranking.height)),
    shapes: svg.group("panel {layout.group_class(index)}", shapes),
  }
}

fn caption(outlook: Outlook, index: Size, unit: Str) -> Block {
  panel = outlook.panels[index]
  share = "{panel.group.forecasts.size} of {outlook.ensemble.forecasts.size}"
  strays = panel.plot.strays.size.with_noun("stray", "strays")
  var shapes: List<Html> = [
    svg.text(:tinted_heading, margin, plot_top, layout.panel_name(index, outlook.panels.size)),
    svg.text(:muted, margin, plot_top + line_height, "{share}, with {strays}"),
  ]

  var y = plot_top + line_height
  for fact in facts(panel, outlook.ensemble.forecasts, unit) {
    y += 1.7 * line_height
    shapes.push(svg.text(lead_style, margin, y, fact.lead))
    for line in fact.lines {
      start = Point { x: margin, y: y + line_height }
      for shape in svg.wrapped(:muted, start, caption_width, line_height, line) {
        y += line_height
        shapes.push(shape)
      }
    }
  }

  Block { height: y + line_height, shapes: svg.group("caption", shapes) }
}

data Fact { lead: Text, lines: List<Text> }

// The most central forecast may have one of the weaker storms, so the range of peaks follows it.
fn facts(panel: Panel, all_forecasts: [Forecast], unit: Str) -> List<Fact> {
  central = panel.plot.central()
  peak_time = format_time("%a %-d %b at %R", panel.group.times[central.peak_step()])
  peaks = panel.group.forecasts.map(forecast => forecast.peak()).sorted()
  (lowest, highest) = (speed_label(peaks[0]), speed_label(peaks[peaks.size - 1]))
  lead = "Most central: "
  room = Room {
    style: lead_style,
    width: caption_width - lead_style.width(lead),
    max_columns: central_columns,
  }

  var found: List<Fact> = [
    Fact {
      lead: lead + forecast_label(central.name, all_forecasts, room),
      lines: ["peaks at {speed_label(central.peak())} {unit}", "on {peak_time}"],
    },
    Fact { lead: "The peaks range", lines: ["from {lowest} to {highest} {unit}"] },
  ]

  if panel.separation is some(separation) {
    (spread, gap) = (spread_label(separation), gap_label(separation.gap, unit))
    found.push(Fact {
      lead: "The curves differ",
      lines: ["from each other by about {spread},", "from the rest by {gap}"],
    })
  }

  found
}

fn hundredths(speed: Speed, rounding: Round) -> Hundredths {
  Hundredths.from_decimal(speed, rounding) else panic("a speed is small")
}

// Above a gap that's rounded down, it's rounded down too, so that it never looks the larger.
fn spread_label(separation: Separation) -> Text {
  match separation.gap {
    :at_least(_) => "{hundredths(separation.spread, :down)}"
    :on_average(_) => F64(separation.spread).to_fixed(2)
  }
}

fn gap_label(gap: Gap, unit: Str) -> Text {
  match gap {
    :at_least(speed) => "{hundredths(speed, :down)} {unit} or more"
    :on_average(speed) => "about {hundredths(speed, :half_up)} {unit}"
  }
}

// The performances, the holes, the grid and the labels of both axes.
fn backdrop(outlook: Outlook, frame: Frame, unit: Str) -> Html {
  var shapes = outlook.risks.map(risk => {
    svg.rect(
      "performance",
      layout.performance_area(frame.axes, risk.performance, plot_top, frame.height),
    )
  })

  for hole in outlook.holes { shapes.push(hole_mark(hole, frame)) }

  shapes.push(svg.name(unit_room, plot_left - 8.0, plot_top - 13.0, unit))
  for speed in frame.axes.speed_ticks() {
    y = frame.y(speed)
    shapes.push(svg.horizontal("grid", plot_left, plot_right, y))
    shapes.push(svg.text(:note_end, plot_left - 8.0, y + 4.0, speed_label(speed)))
  }

  for minute in frame.axes.time_ticks() {
    x = time_x(frame.axes, minute)
    shapes.push(svg.vertical("grid", x, plot_top, frame.bottom()))
    shapes.push(svg.text(:note_middle, x, frame.bottom() + 18.0, tick_label(minute)))
  }

  svg.group("backdrop", shapes)
}

// Unlike a rectangle, a polygon still shows its outline if it's too narrow to have any width.
fn hole_mark(hole: Hole, frame: Frame) -> Html {
  (left, right) = (time_x(frame.axes, hole.start), time_x(frame.axes, hole.end))
  corners = [(left, plot_top), (right, plot_top), (right, frame.bottom()), (left, frame.bottom())]
  svg.polygon("hole", corners.map(((x, y)) => Point { x, y }))
}

// It's drawn only to show what averaging would have hidden.
fn average(ensemble: Ensemble) -> List<Speed> {
  List.filled_by(ensemble.times.size, step => {
    total = ensemble.forecasts.sum(forecast => forecast.speeds[step].units)
    Speed(Thousandths.units(total / ensemble.forecasts.size))
  })
}

// It's wide enough for all its columns, even if each is as wide as the letters are high.
const stray_name_room = Room {
  style: :small_with_halo,
  width: 110.0,
  max_columns: plotted_stray_columns,
}

// Even a short name is given the width of about ten digits, which is what a label took before words
// were measured. That keeps short names apart, and in from the ends of the plot.
const least_tag_width = 60.0

// The place that a stray's name takes. `spot` is the middle of its baseline.
data NameTag { spot: Point, half_width: F64 }

// The height is a line of small text, with its white edge.
fn NameTag.is_clear_of(self, other: NameTag) -> Bool {
  (@spot.x - other.spot.x).abs() > @half_width + other.half_width
    or (@spot.y - other.spot.y).abs() > 14.0
}

// A stray's name is left off if another is in the way. The ranking still has it. The names come
// after all the curves, so that none is drawn over one.
fn stray_curves(strays: [Forecast], all_forecasts: [Forecast], band: [Span], frame: Frame) -> Html {
  var shapes = strays.map(stray => {
    svg.with_tooltip(stray.name, svg.polyline("stray", frame.points(stray.speeds)))
  })

  var taken = List<NameTag>()
  for stray in strays {
    label = forecast_label(stray.name, all_forecasts, stray_name_room)
    half_width = max(least_tag_width / 2.0, stray_name_room.style.width(label) / 2.0 + font.gap)
    tag = NameTag { spot: name_spot(stray.speeds, band, frame, half_width), half_width }
    if taken.all(other => tag.is_clear_of(other)) {
      shapes.push(svg.shortened(stray_name_room.style, tag.spot.x, tag.spot.y, stray.name, label))
      taken.push(tag)
    }
  }

  svg.group("strays", shapes)
}

// A name goes where its curve is furthest from the band. Above the band it moves up to the nearest
// crest, so that it doesn't lie across the curve.
fn name_spot(speeds: [Speed], band: [Span], frame: Frame, half_width: F64) -> Point {
  distances = List.filled_by(band.size, step => band[step].distance_outside(speeds[step]))
  var at: Int = distances.find_max_by(distance => distance) else panic("a forecast has readings")
  is_above = speeds[at] > band[at].high
  while is_above and at > 0 and speeds[at - 1] > speeds[at] { at -= 1 }
  while is_above and at + 1 < speeds.size and speeds[at + 1] > speeds[at] { at += 1 }

  point = frame.points(speeds)[at]
  Point {
    x: point.x.clamp(plot_left + half_width, plot_right - half_width),
    y: if is_above { point.y - 6.0 } else { min(point.y + 14.0, frame.bottom() - 4.0) },
  }
}
