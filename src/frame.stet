// Places speeds and times on a panel's plot.
import ./axes { Axes }
import ./box_plot { Span }
import ./layout { time_x }
import ./svg { Point }
import ./wind { Minute, Speed, Thousandths }

pub const plot_top = 34.0

pub data Frame { axes: Axes, times: List<Minute>, height: F64 }

pub fn Frame.bottom(self) -> F64 { plot_top + @height }

pub fn Frame.y(self, speed: Thousandths) -> F64 { @bottom() - @axes.up(speed) * @height }

pub fn Frame.points(self, speeds: [Speed]) -> List<Point> {
  List.filled_by(speeds.size, step => Point { x: time_x(@axes, @times[step]), y: @y(speeds[step]) })
}

pub fn Frame.outline(self, spans: [Span]) -> List<Point> {
  @points(spans.map(span => span.high)) + @points(spans.map(span => span.low)).reversed()
}
