// Draws a row for each performance, with the number of forecasts that exceed the limit during it.
import markup
import ./axes { Axes, period_label, speed_label }
import ./font { TextStyle }
import ./layout { Block, figures_left, figures_width, margin, plot_left, plot_right }
import ./outlook { Outlook, Risk }
import ./room { Room, performance_columns }
import ./slots { Slot }
import ./svg { Area, Point }
import ./wind { Speed }

const heading_y = 30.0
const heading_bottom = 44.0
const row_height = 38.0
const line_height = 18.0

const name_room = Room {
  style: :strong,
  width: plot_left - margin - font.gap,
  max_columns: performance_columns,
}

table Status | box_class: Str | text_style: TextStyle {
  clear      | "clear"        | :muted
  at_risk    | "at-risk"      | :danger
  unknown    | "unknown"      | :strong
}

// The forecasts cover all of the performance, and none of them is over the limit.
spec fn is_clear(risk: Risk) -> Bool { risk.coverage is :whole and risk.over == 0 }

fn status_of(risk: Risk) -> Status {
  if risk.over > 0 { :at_risk } else if risk.coverage is :whole { :clear } else { :unknown }
}

// A brief chart leaves out the clear rows. An unknown one stays, though its count is 0 too.
fn listed_risks(risks: [Risk], is_brief: Bool) -> List<Risk> {
  claim result == if is_brief { risks.filter(risk => not is_clear(risk)) } else { risks }
  claim result.size + risks.count(risk => is_brief and is_clear(risk)) == risks.size

  risks.filter(risk => not (is_brief and status_of(risk) is :clear))
}

// They count the performances that have no row. "Listed" only ever means that one has a row.
fn lines_under_heading(clear: Size, outside: Size) -> List<Text> {
  var lines = List<Text>()
  if clear > 0 {
    lines.push("{clear.with_noun("clear performance is", "clear performances are")} not listed")
  }

  if outside > 0 {
    others = outside.with_noun("other performance is", "other performances are")
    lines.push("{others} outside the chosen hours")
  }

  lines
}

pub fn draw(outlook: Outlook, axes: Axes, unit: Str, is_brief: Bool) -> Block {
  // Each row is one of the outlook's, with the same figures, and a brief chart has no clear one.
  claim before present_time(risk) {
    outlook.risks.has(risk) and not (is_brief and is_clear(risk))
  }

  // A full chart has a row for every performance in the hours.
  claim every risk in outlook.risks { is_brief or present_time(risk) called }

  // No performance that may be in danger goes without a row.
  claim every risk in outlook.risks {
    if risk.over > 0 or risk.coverage is not :whole { present_time(risk) called }
  }

  // The rows and the two numbers under the heading add up to all the performances.
  claim any lines_under_heading(clear, outside) returned _ {
    clear == outlook.risks.count(risk => is_brief and is_clear(risk))
      and outside == outlook.outside
      and present_time.calls.size + clear == outlook.risks.size
  }

  listed = listed_risks(outlook.risks, is_brief)
  limit = limit_heading(outlook.wind_limit, unit)
  notes = note_block(lines_under_heading(outlook.risks.size - listed.size, outlook.outside))
  var shapes: List<Html> = [heading(outlook), limit.shapes, notes.shapes]
  bottom = add_rows(edit shapes, listed, outlook, axes, max(limit.height, notes.height))
  Block { height: bottom + 8.0, shapes: svg.group("risks", shapes) }
}

fn heading(outlook: Outlook) -> Html {
  words = if outlook.risks.is_empty() { "No performances" } else { "Performances" }
  svg.text(:heading, margin, heading_y, words)
}

// It's above the counts, and takes more lines if the unit is long.
fn limit_heading(wind_limit: Speed, unit: Str) -> Block {
  words = "Forecasts over the limit of {speed_label(wind_limit)} {unit}"
  start = Point { x: figures_left, y: heading_y }
  lines = svg.wrapped(:strong, start, figures_width, line_height, words)
  Block { height: line_top(lines.size - 1), shapes: "{lines}" }
}

fn note_block(lines: [Text]) -> Block {
  shapes = List.filled_by(
    lines.size,
    index => svg.text(:muted, margin, line_top(index) + 4.0, lines[index]),
  )
  Block { height: line_top(lines.size), shapes: "{shapes}" }
}

// Returns where the next line or row starts, if this many lines are below the heading.
fn line_top(lines: Int) -> F64 { heading_bottom + F64(lines) * line_height }

// Returns where the rows end. A block of their own would copy them all once more.
fn add_rows(
  edit shapes: List<Html>,
  risks: [Risk],
  outlook: Outlook,
  axes: Axes,
  first_top: F64,
) -> F64 {
  total = outlook.ensemble.forecasts.size
  var top = first_top
  for index, risk in risks {
    invariant present_time.calls.size == index
    invariant every earlier in 0..index { present_time(risks[earlier]) called }

    shapes.push(present_time(risk, total, axes, top))
    shapes.push(tally(risk, outlook, top))
    if advice(risk, total, axes, top) is some(added) {
      shapes.push(added)
      top += line_height
    }

    top += row_height
  }

  top
}

// The performance's name and times, and a box on the time axis, which fills with its count.
fn present_time(risk: Risk, total: Size, axes: Axes, top: F64) -> Html {
  // Its box is drawn as clear just when it is, and as at risk just when a forecast is over.
  claim (any svg.rect(class, _) returned _ { class == "clear" }) == is_clear(risk)
  claim (any svg.rect(class, _) returned _ { class == "at-risk" }) == (risk.over > 0)

  performance = risk.performance
  area = layout.performance_area(axes, performance, top + 2.0, 28.0)
  level = area.height * F64(risk.over) / F64(total)
  shapes = [
    svg.name(name_room, margin, top + 13.0, performance.name),
    svg.text(:note, margin, top + 27.0, period_label(performance.start, performance.end)),
    svg.horizontal("grid", plot_left, plot_right, top + 16.0),
    svg.rect(status_of(risk).box_class, area),
    svg.rect("danger", Area { ..area, top: area.bottom() - level, height: level }),
  ]

  svg.group("when", shapes)
}

// The words get a line of their own below the time axis, which they may be long enough to reach.
fn advice(risk: Risk, total: Size, axes: Axes, top: F64) -> Html? {
  y = top + 44.0
  shapes: List<Html> = match risk.advice {
    :not_sought => return none
    :no_calmer_slot => [svg.text(:muted, margin, y, "no calmer slot")]
    :move(Slot { moved, over }) => [
      svg.text(
        :move,
        margin,
        y,
        "move to {period_label(moved.start, moved.end)}: {over} of {total}",
      ),
      // It's lower than the present time's box, so that both show where they overlap.
      svg.rect("suggested", layout.performance_area(axes, moved, top + 9.0, 14.0)),
    ]
  }

  svg.group("advice", shapes)
}

// The count, above a bar that shows which groups it comes from.
fn tally(risk: Risk, outlook: Outlook, top: F64) -> Html {
  claim any svg.text(_, _, _, words) returned _ {
    words == verdict(risk, outlook.ensemble.forecasts.size)
  }

  // An empty track would look like a count of 0.
  claim before svg.rect(class, _) {
    if class == "track" { risk.coverage is :whole }
  }

  total = outlook.ensemble.forecasts.size
  var shapes: List<Html> = [
    svg.text(status_of(risk).text_style, figures_left, top + 13.0, verdict(risk, total)),
  ]
  var bar = Area { left: figures_left, top: top + 19.0, width: figures_width, height: 8.0 }
  if risk.coverage is :whole { shapes.push(svg.rect("track", bar)) }
  for index, over in risk.over_by_panel {
    if over == 0 { continue }
    bar.width = figures_width * F64(over) / F64(total)
    members = outlook.panels[index].group.forecasts.size
    tooltip = "{layout.panel_name(index, outlook.panels.size)}: {over} of {members}"
    shapes.push(svg.with_tooltip(tooltip, svg.rect("tinted {layout.group_class(index)}", bar)))
    bar.left = bar.right()
  }

  svg.group("tally", shapes)
}

fn verdict(risk: Risk, total: Size) -> Text {
  // A bare count is only given for a performance that's wholly covered.
  claim if risk.coverage is :whole {
    result == "{risk.over} of {total}"
  } else if risk.coverage is :holed | :partial and risk.over > 0 {
    result.starts_with("at least {risk.over} of {total}")
  } else {
    result.starts_with("unknown")
  }

  match risk.coverage {
    :whole => "{risk.over} of {total}"
    :holed if risk.over > 0 => "at least {risk.over} of {total}: hole in the readings"
    :holed => "unknown: hole in the readings"
    :partial if risk.over > 0 => "at least {risk.over} of {total}: only partly forecast"
    :partial => "unknown: only partly forecast"
    :missing => "unknown: outside the forecast"
  }
}
