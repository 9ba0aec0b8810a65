// Draws what's behind a panel's curves: the performances, the holes, the grid and both axes'
// labels.
import markup
import ./axes { speed_label, tick_label }
import ./coverage { Hole }
import ./frame { Frame, plot_top }
import ./layout { plot_left, plot_right, time_x }
import ./outlook { Outlook }
import ./room { Room }
import ./svg { Point }

// This stops short of the widest heading, which is nearly level with the speed axis's unit.
const unit_room = Room { style: :note_end, width: 132.0 }

pub fn draw(outlook: Outlook, frame: Frame, unit: Str) -> Html {
  var shapes = outlook.risks.map(risk => {
    svg.rect(
      "performance",
      layout.performance_area(frame.axes, risk.performance, plot_top, frame.height),
    )
  })

  for hole in outlook.holes { shapes.push(hole_mark(hole, frame)) }

  shapes.push(svg.name(unit_room, plot_left - 8.0, plot_top - 13.0, unit))
  for speed in frame.axes.speed_ticks() {
    y = frame.y(speed)
    shapes.push(svg.horizontal("grid", plot_left, plot_right, y))
    shapes.push(svg.text(:note_end, plot_left - 8.0, y + 4.0, speed_label(speed)))
  }

  for minute in frame.axes.time_ticks() {
    x = time_x(frame.axes, minute)
    shapes.push(svg.vertical("grid", x, plot_top, frame.bottom()))
    shapes.push(svg.text(:note_middle, x, frame.bottom() + 18.0, tick_label(minute)))
  }

  svg.group("backdrop", shapes)
}

// Unlike a rectangle, a polygon still shows its outline if it's too narrow to have any width.
fn hole_mark(hole: Hole, frame: Frame) -> Html {
  (left, right) = (time_x(frame.axes, hole.start), time_x(frame.axes, hole.end))
  corners = [(left, plot_top), (right, plot_top), (right, frame.bottom()), (left, frame.bottom())]
  svg.polygon("hole", corners.map(((x, y)) => Point { x, y }))
}
