// Draws a panel's strays, and finds places for their names.
import markup
import ./box_plot { Span }
import ./font
import ./frame { Frame }
import ./label { forecast_label }
import ./layout { plot_left, plot_right }
import ./room { Room, plotted_stray_columns }
import ./svg { Point }
import ./wind { Forecast, Speed }

// It's wide enough for all its columns, even if each is as wide as the letters are high.
const name_room = Room { style: :small_with_halo, width: 110.0, max_columns: plotted_stray_columns }

// Even a short name is given the width of about ten digits, which is what a label took before words
// were measured. That keeps short names apart, and in from the ends of the plot.
const least_tag_width = 60.0

// The place that a stray's name takes. `spot` is the middle of its baseline.
data NameTag { spot: Point, half_width: F64 }

// The height is a line of small text, with its white edge.
fn NameTag.is_clear_of(self, other: NameTag) -> Bool {
  (@spot.x - other.spot.x).abs() > @half_width + other.half_width
    or (@spot.y - other.spot.y).abs() > 14.0
}

// A stray's name is left off if another is in the way. The ranking still has it. The names come
// after all the curves, so that none is drawn over one.
pub fn draw(strays: [Forecast], all_forecasts: [Forecast], band: [Span], frame: Frame) -> Html {
  var shapes = strays.map(stray => {
    svg.with_tooltip(stray.name, svg.polyline("stray", frame.points(stray.speeds)))
  })

  var taken = List<NameTag>()
  for stray in strays {
    label = forecast_label(stray.name, all_forecasts, name_room)
    half_width = max(least_tag_width / 2.0, name_room.style.width(label) / 2.0 + font.gap)
    tag = NameTag { spot: name_spot(stray.speeds, band, frame, half_width), half_width }
    if taken.all(other => tag.is_clear_of(other)) {
      shapes.push(svg.shortened(name_room.style, tag.spot.x, tag.spot.y, stray.name, label))
      taken.push(tag)
    }
  }

  svg.group("strays", shapes)
}

// A name goes where its curve is furthest from the band. Above the band it moves up to the nearest
// crest, so that it doesn't lie across the curve.
fn name_spot(speeds: [Speed], band: [Span], frame: Frame, half_width: F64) -> Point {
  distances = List.filled_by(band.size, step => band[step].distance_outside(speeds[step]))
  var at: Int = distances.find_max_by(distance => distance) else panic("a forecast has readings")
  is_above = speeds[at] > band[at].high
  while is_above and at > 0 and speeds[at - 1] > speeds[at] { at -= 1 }
  while is_above and at + 1 < speeds.size and speeds[at + 1] > speeds[at] { at += 1 }

  point = frame.points(speeds)[at]
  Point {
    x: point.x.clamp(plot_left + half_width, plot_right - half_width),
    y: if is_above { point.y - 6.0 } else { min(point.y + 14.0, frame.bottom() - 4.0) },
  }
}
