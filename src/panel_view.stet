// Draws one group's panel: its box plot, with the caption, backdrop, strays and ranking around it.
import ./axes { Axes }
import ./backdrop_view
import ./caption_view
import ./frame { Frame }
import ./layout { Block, plot_left, plot_right }
import ./outlook { Outlook }
import ./ranking_view
import ./stray_view
import ./svg
import ./wind { Ensemble, Speed, Thousandths }

pub fn draw(outlook: Outlook, index: Size, axes: Axes, unit: Str) -> Block {
  plot = outlook.panels[index].plot
  height = if outlook.panels.size == 1 { 400.0 } else { 240.0 }
  frame = Frame { axes, times: outlook.ensemble.times, height }
  ranking = ranking_view.draw(plot, outlook.ensemble.forecasts)
  caption = caption_view.draw(outlook, index, unit)
  limit_y = frame.y(outlook.wind_limit)
  shapes = [
    caption.shapes,
    backdrop_view.draw(outlook, frame, unit),
    svg.polygon("whiskers", frame.outline(plot.whiskers)),
    svg.polygon("band", frame.outline(plot.band)),
    svg.polyline("average", frame.points(average(outlook.ensemble))),
    svg.horizontal("limit", plot_left, plot_right, limit_y),
    svg.polyline("central", frame.points(plot.central().speeds)),
    stray_view.draw(plot.strays, outlook.ensemble.forecasts, plot.band, frame),
    ranking.shapes,
  ]

  Block {
    height: max(frame.bottom() + 38.0, max(caption.height, ranking.height)),
    shapes: svg.group("panel {layout.group_class(index)}", shapes),
  }
}

// It's drawn only to show what averaging would have hidden.
fn average(ensemble: Ensemble) -> List<Speed> {
  List.filled_by(ensemble.times.size, step => {
    total = ensemble.forecasts.sum(forecast => forecast.speeds[step].units)
    Speed(Thousandths.units(total / ensemble.forecasts.size))
  })
}
