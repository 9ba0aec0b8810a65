// Draws an outlook as one SVG picture.
import markup
import ./axes { Axes, format_time }
import ./hours { Hours }
import ./layout { Block, margin, page_width }
import ./outlook { Outlook }
import ./panel_view
import ./risk_view
import ./svg { Area }
import ./wind { Minute }

const style: Html = embed "style.html"

// A brief chart has no rows for the clear performances.
pub fn draw(outlook: Outlook, unit: Str, is_brief: Bool = false) -> Text {
  axes = Axes(outlook.ensemble, outlook.wind_limit)
  var blocks: List<Block> = [header(outlook), risk_view.draw(outlook, axes, unit, is_brief)]
  for index in 0..outlook.panels.size { blocks.push(panel_view.draw(outlook, index, axes, unit)) }
  blocks.push(legend(outlook))
  page(headline(outlook), blocks).xml()
}

fn page(title: Str, blocks: [Block]) -> Html {
  var shapes = List<Html>(), height = 0.0
  for index, block in blocks {
    if index > 0 {
      shapes.push(svg.horizontal("divider", margin, page_width - margin, height))
    }

    shapes.push("<g transform='translate(0 {height})'>{block.shapes}</g>\n")
    height += block.height
  }

  paper = svg.rect("paper", Area { left: 0.0, top: 0.0, width: page_width, height })
  """
    <svg xmlns='http://www.w3.org/2000/svg' width='{page_width}' height='{height}'
      viewBox='0 0 {page_width} {height}'>
    <title>{title}</title>
    {style}{paper}{shapes}</svg>

    """
}

fn headline(outlook: Outlook) -> Text {
  forecasts = outlook.ensemble.forecasts.size.with_noun("wind forecast", "wind forecasts")
  if outlook.panels.size == 1 { return "{forecasts}, with no distinct groups" }
  "{forecasts} tell {outlook.panels.size} different stories"
}

fn header(outlook: Outlook) -> Block {
  (from, to) = (long_time(outlook.ensemble.start()), long_time(outlook.ensemble.end()))
  var shapes: List<Html> = [
    svg.text(:title, margin, 46.0, headline(outlook)),
    svg.text(:muted, margin, 70.0, "From {from} to {to}"),
  ]

  var y = 70.0
  if chosen_period(outlook.hours) is some(period) {
    y += 18.0
    shapes.push(svg.text(:muted, margin, y, "Chosen hours: {period}"))
  }

  Block { height: y + 18.0, shapes: svg.group("header", shapes) }
}

fn chosen_period(hours: Hours) -> Text? {
  match (hours.from, hours.to) {
    (some(from), some(to)) => "from {long_time(from)} to {long_time(to)}"
    (some(from), none) => "from {long_time(from)}"
    (none, some(to)) => "up to {long_time(to)}"
    (none, none) => none
  }
}

fn long_time(minute: Minute) -> Text { format_time("%A %-d %B %Y at %R", minute) }

// A mark's name is its class.
table Mark    | is_area: Bool | meaning: Str {
  central     | false         | "most central forecast"
  band        | true          | "central half"
  whiskers    | true          | "all but the strays"
  stray       | false         | "stray forecast"
  average     | false         | "average of all forecasts"
  performance | true          | "performance"
  limit       | false         | "wind limit"
  hole        | true          | "hole in the readings"
  suggested   | true          | "suggested slot"
}

// The marks that every chart has fill the first row, so the others go below them.
const marks_per_row = 7
const legend_row_height = 24.0

fn Mark.is_in_legend(self, outlook: Outlook) -> Bool {
  match self {
    :hole => not outlook.holes.is_empty()
    :suggested => outlook.risks.any(risk => risk.advice is :move(_))
    else => true
  }
}

fn legend(outlook: Outlook) -> Block {
  marks = Mark.all.filter(mark => mark.is_in_legend(outlook))
  spacing = (page_width - 2.0 * margin) / F64(marks_per_row)
  var shapes = List<Html>()
  for index, mark in marks {
    left = margin + F64(index % marks_per_row) * spacing
    middle = F64(index / marks_per_row + 1) * legend_row_height
    shapes.push(
      if mark.is_area {
        svg.rect(mark.name, Area { left, top: middle - 7.0, width: 30.0, height: 14.0 })
      } else {
        svg.horizontal(mark.name, left, left + 30.0, middle)
      }
    )

    shapes.push(svg.text(:muted, left + 38.0, middle + 4.0, mark.meaning))
  }

  Block {
    height: F64(marks.size.ceil_div(marks_per_row)) * legend_row_height + 28.0,
    shapes: svg.group("legend {layout.group_class(0)}", shapes),
  }
}
