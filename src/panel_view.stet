// Draws one group's panel.
import markup
import ./axes { Axes, speed_label, tick_label }
import ./box_plot { Span }
import ./caption_view
import ./coverage { Hole }
import ./font
import ./frame { Frame, plot_top }
import ./label { forecast_label }
import ./layout { Block, plot_left, plot_right, time_x }
import ./outlook { Outlook }
import ./ranking_view
import ./room { Room, plotted_stray_columns }
import ./svg { Point }
import ./wind { Ensemble, Forecast, Speed, Thousandths }

// This stops short of the widest heading, which is nearly level with the speed axis's unit.
const unit_room = Room { style: :note_end, width: 132.0 }

pub fn draw(outlook: Outlook, index: Size, axes: Axes, unit: Str) -> Block {
  plot = outlook.panels[index].plot
  height = if outlook.panels.size == 1 { 400.0 } else { 240.0 }
  frame = Frame { axes, times: outlook.ensemble.times, height }
  ranking = ranking_view.draw(plot, outlook.ensemble.forecasts)
  caption = caption_view.draw(outlook, index, unit)
  limit_y = frame.y(outlook.wind_limit)
  shapes = [
    caption.shapes,
    backdrop(outlook, frame, unit),
    svg.polygon("whiskers", frame.outline(plot.whiskers)),
    svg.polygon("band", frame.outline(plot.band)),
    svg.polyline("average", frame.points(average(outlook.ensemble))),
    svg.horizontal("limit", plot_left, plot_right, limit_y),
    svg.polyline("central", frame.points(plot.central().speeds)),
    stray_curves(plot.strays, outlook.ensemble.forecasts, plot.band, frame),
    ranking.shapes,
  ]

  Block {
    height: max(frame.bottom() + 38.0, max(caption.height, ranking.height)),
    shapes: svg.group("panel {layout.group_class(index)}", shapes),
  }
}

// The performances, the holes, the grid and the labels of both axes.
fn backdrop(outlook: Outlook, frame: Frame, unit: Str) -> Html {
  var shapes = outlook.risks.map(risk => {
    svg.rect(
      "performance",
      layout.performance_area(frame.axes, risk.performance, plot_top, frame.height),
    )
  })

  for hole in outlook.holes { shapes.push(hole_mark(hole, frame)) }

  shapes.push(svg.name(unit_room, plot_left - 8.0, plot_top - 13.0, unit))
  for speed in frame.axes.speed_ticks() {
    y = frame.y(speed)
    shapes.push(svg.horizontal("grid", plot_left, plot_right, y))
    shapes.push(svg.text(:note_end, plot_left - 8.0, y + 4.0, speed_label(speed)))
  }

  for minute in frame.axes.time_ticks() {
    x = time_x(frame.axes, minute)
    shapes.push(svg.vertical("grid", x, plot_top, frame.bottom()))
    shapes.push(svg.text(:note_middle, x, frame.bottom() + 18.0, tick_label(minute)))
  }

  svg.group("backdrop", shapes)
}

// Unlike a rectangle, a polygon still shows its outline if it's too narrow to have any width.
fn hole_mark(hole: Hole, frame: Frame) -> Html {
  (left, right) = (time_x(frame.axes, hole.start), time_x(frame.axes, hole.end))
  corners = [(left, plot_top), (right, plot_top), (right, frame.bottom()), (left, frame.bottom())]
  svg.polygon("hole", corners.map(((x, y)) => Point { x, y }))
}

// It's drawn only to show what averaging would have hidden.
fn average(ensemble: Ensemble) -> List<Speed> {
  List.filled_by(ensemble.times.size, step => {
    total = ensemble.forecasts.sum(forecast => forecast.speeds[step].units)
    Speed(Thousandths.units(total / ensemble.forecasts.size))
  })
}

// It's wide enough for all its columns, even if each is as wide as the letters are high.
const stray_name_room = Room {
  style: :small_with_halo,
  width: 110.0,
  max_columns: plotted_stray_columns,
}

// Even a short name is given the width of about ten digits, which is what a label took before words
// were measured. That keeps short names apart, and in from the ends of the plot.
const least_tag_width = 60.0

// The place that a stray's name takes. `spot` is the middle of its baseline.
data NameTag { spot: Point, half_width: F64 }

// The height is a line of small text, with its white edge.
fn NameTag.is_clear_of(self, other: NameTag) -> Bool {
  (@spot.x - other.spot.x).abs() > @half_width + other.half_width
    or (@spot.y - other.spot.y).abs() > 14.0
}

// A stray's name is left off if another is in the way. The ranking still has it. The names come
// after all the curves, so that none is drawn over one.
fn stray_curves(strays: [Forecast], all_forecasts: [Forecast], band: [Span], frame: Frame) -> Html {
  var shapes = strays.map(stray => {
    svg.with_tooltip(stray.name, svg.polyline("stray", frame.points(stray.speeds)))
  })

  var taken = List<NameTag>()
  for stray in strays {
    label = forecast_label(stray.name, all_forecasts, stray_name_room)
    half_width = max(least_tag_width / 2.0, stray_name_room.style.width(label) / 2.0 + font.gap)
    tag = NameTag { spot: name_spot(stray.speeds, band, frame, half_width), half_width }
    if taken.all(other => tag.is_clear_of(other)) {
      shapes.push(svg.shortened(stray_name_room.style, tag.spot.x, tag.spot.y, stray.name, label))
      taken.push(tag)
    }
  }

  svg.group("strays", shapes)
}

// A name goes where its curve is furthest from the band. Above the band it moves up to the nearest
// crest, so that it doesn't lie across the curve.
fn name_spot(speeds: [Speed], band: [Span], frame: Frame, half_width: F64) -> Point {
  distances = List.filled_by(band.size, step => band[step].distance_outside(speeds[step]))
  var at: Int = distances.find_max_by(distance => distance) else panic("a forecast has readings")
  is_above = speeds[at] > band[at].high
  while is_above and at > 0 and speeds[at - 1] > speeds[at] { at -= 1 }
  while is_above and at + 1 < speeds.size and speeds[at + 1] > speeds[at] { at += 1 }

  point = frame.points(speeds)[at]
  Point {
    x: point.x.clamp(plot_left + half_width, plot_right - half_width),
    y: if is_above { point.y - 6.0 } else { min(point.y + 14.0, frame.bottom() - 4.0) },
  }
}
