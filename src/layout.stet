// The chart is a stack of blocks, each with words on the left, time across the middle and figures
// on the right.
import markup
import ./axes { Axes }
import ./performance { Performance }
import ./svg { Area }
import ./wind { Minute }

pub const page_width = 1400.0
pub const margin = 28.0
pub const plot_left = 280.0
pub const plot_right = 1050.0
pub const figures_left = 1080.0
pub const figures_width = page_width - margin - figures_left

// Its shapes are placed as if it were at the top of the page.
pub data Block { height: F64, shapes: Html }

pub fn time_x(axes: Axes, minute: Minute) -> F64 {
  plot_left + axes.along(minute) * (plot_right - plot_left)
}

// Returns the area for as much of the performance as is on the time axis.
pub fn performance_area(axes: Axes, performance: Performance, top: F64, height: F64) -> Area {
  left = time_x(axes, performance.start.clamp(axes.start, axes.end))
  right = time_x(axes, performance.end.clamp(axes.start, axes.end))
  Area { left, top, width: right - left, height }
}

pub fn group_class(index: Int) -> Text { "group{index}" }

pub fn panel_name(index: Int, panel_count: Size) -> Text {
  if panel_count == 1 { "All forecasts" } else { "Group {Char('A' + u8(index))}" }
}
