// Draws the words to the left of a panel.
import markup
import ./axes { format_time, speed_label }
import ./font { TextStyle }
import ./frame { plot_top }
import ./label { forecast_label }
import ./layout { Block, margin, plot_left }
import ./outlook { Gap, Outlook, Panel, Separation }
import ./room { Room, central_columns }
import ./svg { Point }
import ./wind { Forecast, Speed }

const line_height = 19.0
const lead_style = TextStyle.strong

// This stops short of the widest label on the speed axis.
const caption_width = plot_left - margin - 40.0

type Hundredths = Decimal(2)

pub fn draw(outlook: Outlook, index: Size, unit: Str) -> Block {
  panel = outlook.panels[index]
  share = "{panel.group.forecasts.size} of {outlook.ensemble.forecasts.size}"
  strays = panel.plot.strays.size.with_noun("stray", "strays")
  var shapes: List<Html> = [
    svg.text(:tinted_heading, margin, plot_top, layout.panel_name(index, outlook.panels.size)),
    svg.text(:muted, margin, plot_top + line_height, "{share}, with {strays}"),
  ]

  var y = plot_top + line_height
  for fact in facts(panel, outlook.ensemble.forecasts, unit) {
    y += 1.7 * line_height
    shapes.push(svg.text(lead_style, margin, y, fact.lead))
    for line in fact.lines {
      start = Point { x: margin, y: y + line_height }
      for shape in svg.wrapped(:muted, start, caption_width, line_height, line) {
        y += line_height
        shapes.push(shape)
      }
    }
  }

  Block { height: y + line_height, shapes: svg.group("caption", shapes) }
}

data Fact { lead: Text, lines: List<Text> }

// The most central forecast may have one of the weaker storms, so the range of peaks follows it.
fn facts(panel: Panel, all_forecasts: [Forecast], unit: Str) -> List<Fact> {
  central = panel.plot.central()
  peak_time = format_time("%a %-d %b at %R", panel.group.times[central.peak_step()])
  peaks = panel.group.forecasts.map(forecast => forecast.peak()).sorted()
  (lowest, highest) = (speed_label(peaks[0]), speed_label(peaks[peaks.size - 1]))
  lead = "Most central: "
  room = Room {
    style: lead_style,
    width: caption_width - lead_style.width(lead),
    max_columns: central_columns,
  }

  var found: List<Fact> = [
    Fact {
      lead: lead + forecast_label(central.name, all_forecasts, room),
      lines: ["peaks at {speed_label(central.peak())} {unit}", "on {peak_time}"],
    },
    Fact { lead: "The peaks range", lines: ["from {lowest} to {highest} {unit}"] },
  ]

  if panel.separation is some(separation) {
    (spread, gap) = (spread_label(separation), gap_label(separation.gap, unit))
    found.push(Fact {
      lead: "The curves differ",
      lines: ["from each other by about {spread},", "from the rest by {gap}"],
    })
  }

  found
}

fn hundredths(speed: Speed, rounding: Round) -> Hundredths {
  Hundredths.from_decimal(speed, rounding) else panic("a speed is small")
}

// Above a gap that's rounded down, it's rounded down too, so that it never looks the larger.
fn spread_label(separation: Separation) -> Text {
  match separation.gap {
    :at_least(_) => "{hundredths(separation.spread, :down)}"
    :on_average(_) => F64(separation.spread).to_fixed(2)
  }
}

fn gap_label(gap: Gap, unit: Str) -> Text {
  match gap {
    :at_least(speed) => "{hundredths(speed, :down)} {unit} or more"
    :on_average(speed) => "about {hundredths(speed, :half_up)} {unit}"
  }
}
