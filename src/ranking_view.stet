// Draws a group's ranking beside its panel, in two columns.
import markup
import ./box_plot { BoxPlot, central_half }
import ./font { TextStyle, gap }
import ./label { forecast_label }
import ./layout { Block, figures_left, figures_width }
import ./room { Room, ranked_columns, ranked_stray_columns }
import ./svg { Area }
import ./wind { Forecast }

const first_row_top = 50.0
const row_height = 15.0
const figure_style = TextStyle.note_end  // For the places and the scores.
const stray_style = TextStyle.small_end
const gutter = 12.0
const column_width = (figures_width - gutter) / 2.0

// `all_forecasts` has all of the file's forecasts, which the labels have to tell apart.
pub fn draw(plot: BoxPlot, all_forecasts: [Forecast]) -> Block {
  var shapes: List<Html> = [
    svg.text(:strong, figures_left, 26.0, "Most central first"),
    svg.text(:note, figures_left, 41.0, "How often each lies between a pair of the others"),
  ]

  // This many rows puts the central half in the first column.
  rows = central_half(plot.ranking.size)
  for place in 0..plot.ranking.size {
    left = figures_left + F64(place / rows) * (column_width + gutter)
    shapes.push(
      entry(plot, all_forecasts, place, left, first_row_top + F64(place % rows) * row_height)
    )
  }

  Block { height: first_row_top + F64(rows + 1) * row_height, shapes: svg.group("ranking", shapes) }
}

// A place may reach into the gutter on its left, and only the thousands need more than that.
fn width_for_places(count: Size) -> F64 {
  max(20.0, gap - gutter + figure_style.width("{count}") + 5.0)
}

// The score and the word "stray" are placed from the right, and the name gets the room that's left.
fn entry(plot: BoxPlot, all_forecasts: [Forecast], place: Size, left: F64, top: F64) -> Html {
  scored = plot.ranking[place]
  is_stray = plot.strays.has(scored.forecast)
  (number_width, baseline) = (width_for_places(plot.ranking.size), top + 10.5)
  var right = left + column_width
  var shapes: List<Html> = [
    svg.text(figure_style, left + number_width - 5.0, baseline, "{place + 1}"),
  ]

  // With one or two forecasts there are no pairs of others, and so no scores.
  if plot.perfect_score > 0 {
    share = F64(scored.score) / F64(plot.perfect_score)
    bar = Area {
      left: left + number_width,
      top,
      width: share * (column_width - number_width),
      height: row_height - 2.0,
    }

    percent = "{(share * 100.0).round()}%"
    shapes.push(
      svg.rect(if place < central_half(plot.ranking.size) { "band" } else { "whiskers" }, bar)
    )
    shapes.push(svg.text(figure_style, right, baseline, percent))
    right -= figure_style.width(percent) + gap
  }

  if is_stray {
    shapes.push(svg.text(stray_style, right, baseline, "stray"))
    right -= stray_style.width("stray") + gap
  }

  (name, x) = (scored.forecast.name, left + number_width + 3.0)
  room = Room {
    style: if place == 0 or is_stray { :small_strong } else { :small },
    width: right - x,
    max_columns: if is_stray { ranked_stray_columns } else { ranked_columns },
  }

  label = forecast_label(name, all_forecasts, room)
  shapes.push(svg.shortened(room.style, x, baseline, name, label))
  svg.group("entry", shapes)
}
