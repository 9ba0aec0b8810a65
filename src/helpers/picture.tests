// Reads a chart back from its SVG, for the other tests. It calls none of the code that draws one.
import time

pub data Shape {
  tag: Text,
  class: Text,
  group: Text,                // The class of the nearest group around it that has one.
  outer_classes: List<Text>,  // Those of all the groups around it, outermost first.
  attributes: Map<Text, Text>,
  words: Text,
  tooltip: Text,
}

// One of the blocks that are stacked down the page. Its shapes are placed from its own top.
pub data Section { class: Text, top: F64, bottom: F64, shapes: List<Shape> }

fn number(text: Str) -> F64 { text.to_float() else panic("'{text}' isn't a number") }

fn attributes_of(tag: Str) -> Map<Text, Text> {
  pieces = tag.split('\'').list()
  var attributes = Map<Text, Text>()
  for at in 1..pieces.size by 2 {
    name = pieces[at - 1].words().last() else panic("an attribute has a name")
    attributes[name.trim_suffix("=")] = pieces[at]
  }

  attributes
}

data OpenGroup { class: Text = "", tooltip: Text = "" }

fn read_sections(svg: Str) -> List<Section> {
  var sections = List<Section>(), open: List<OpenGroup> = [OpenGroup {}], page_height = 0.0
  for piece in svg.split('<') {
    (tag, some(words)) = piece.cut('>') else continue
    (name, attributes) = (tag.cut(' ').0, attributes_of(tag))
    class = attributes.get("class") else ""
    around = copy open[open.size - 1]
    match name {
      "svg" => page_height = number(attributes["height"])
      "g" if open.size == 1 => {
        top = number(attributes["transform"].trim_prefix("translate(0 ").trim_suffix(")"))
        if sections.size > 0 { sections[sections.size - 1].bottom = top }
        sections.push(Section { class: "", top, bottom: page_height, shapes: [] })
        open.push(OpenGroup {})
      }
      "g" => {
        if open.size == 2 { sections[sections.size - 1].class = class }
        open.push(OpenGroup { class: if class == "" { around.class } else { class } })
      }
      "/g" => _ = open.pop()
      "title" => open[open.size - 1].tooltip = words
      "text" | "rect" | "polyline" | "polygon" if open.size > 1 => {
        sections[sections.size - 1].shapes.push(Shape {
          tag: name,
          class,
          group: around.class,
          outer_classes: open.map(group => group.class),
          attributes,
          words,
          tooltip: around.tooltip,
        })
      }
      else => {}
    }
  }

  sections
}

// The blocks of a chart, from the top down. `risks` has the performances' rows.
pub data Page { header: Section, risks: Section, panels: List<Section>, legend: Section }

pub fn read_page(svg: Str) -> Page {
  var panels = read_sections(svg)
  (header, risks) = (panels.remove(0), panels.remove(0))
  legend = panels.pop() else panic("there's no legend")
  expect header.class == "header" and risks.class == "risks" and legend.class.starts_with("legend")
  expect panels.size > 0 and panels.all(panel => panel.class.starts_with("panel"))
  Page { header, risks, panels, legend }
}

pub fn Page.sections(self) -> List<Section> { [@header, @risks] + @panels + [@legend] }

pub fn Page.shapes(self) -> List<Shape> { @sections().flat_map(section => section.shapes) }

pub fn Page.only_panel(self) -> Section {
  [panel] = @panels else panic("there are {@panels.size} panels")
  panel
}

// The header's lines below the headline: the times that are drawn, and any hours that were chosen.
pub data HeaderTimes { drawn: Text, chosen: Text? }

pub fn Page.header_times(self) -> HeaderTimes {
  match @header.words_in("header") {
    [_, drawn] => HeaderTimes { drawn, chosen: none }
    [_, drawn, chosen] => HeaderTimes { drawn, chosen }
    else => panic("a header has two or three lines")
  }
}

// Returns the heading above the performances, and then the lines under it.
pub fn Page.heading_lines(self) -> List<Text> {
  @risks.words_in("risks").filter(words => not words.starts_with("Forecasts over the limit"))
}

// Returns the name in each performance's row.
pub fn Page.names(self) -> List<Text> {
  @risks.shapes
    .filter(shape => shape.group == "when" and shape.class == "strong")
    .map(name => name.words)
}

// Returns the look of each performance's box, with its count.
pub fn Page.verdicts(self) -> List<(Text, Text)> {
  boxes = @risks.shapes.filter(
    shape => shape.group == "when" and shape.tag == "rect" and shape.class != "danger"
  )
  counts = @risks.words_in("tally")
  List.filled_by(boxes.size, index => (boxes[index].class, counts[index]))
}

// Returns the words in the performances' rows, without their present times.
pub fn Page.row_words(self) -> List<Text> {
  @risks.shapes
    .filter(
      shape => shape.tag == "text" and shape.group != "risks" and shape.class != "small muted"
    )
    .map(shape => shape.words)
}

// Returns the shapes in each performance's row, which starts with a name such as "Show 1".
pub fn Page.rows(self) -> List<List<Shape>> {
  var rows = List<List<Shape>>()
  for shape in @shapes() {
    if shape.words.starts_with("Show ") { rows.push([]) }
    if shape.group is "when" | "tally" | "advice" { rows[rows.size - 1].push(shape) }
  }

  rows
}

// A panel's caption. Each list has the lines under one of its leads, which are in bold.
pub data Caption {
  heading: Text,
  share: Text,
  central: Text,            // The label after "Most central: ".
  peak: List<Text>,         // Under that label.
  peak_range: List<Text>,   // Under "The peaks range".
  differences: List<Text>,  // Under "The curves differ", which a lone panel doesn't have.
}

pub fn Section.caption(self) -> Caption {
  var shapes = @shapes.filter(shape => shape.group == "caption")
  (heading, share) = (shapes.remove(0).words, shapes.remove(0).words)
  var leads = List<Text>(), lines = Map<Text, List<Text>>()
  for shape in shapes {
    if shape.class == "strong" {
      leads.push(shape.words)
    } else {
      lines.get_or_insert(leads[leads.size - 1], []).push(shape.words)
    }
  }

  expect leads == lines.keys()
  expect leads[1..] is ["The peaks range"] | ["The peaks range", "The curves differ"]
  Caption {
    heading,
    share,
    central: leads[0].strip_prefix("Most central: ") else panic("'{leads[0]}' comes first"),
    peak: lines[leads[0]],
    peak_range: lines["The peaks range"],
    differences: lines.get("The curves differ") else [],
  }
}

pub fn Section.shapes_of(self, tag: Str, class: Str) -> List<Shape> {
  @shapes.filter(shape => shape.tag == tag and shape.class == class)
}

// Returns the first shape of that class.
pub fn Section.mark(self, class: Str) -> Shape {
  @shapes.first_where(shape => shape.class == class) else panic("nothing is drawn as {class}")
}

// Returns the shape in a legend that's just to the left of these words.
pub fn Section.sample_beside(self, words: Str) -> Shape {
  text = @shapes.first_where(shape => shape.words == words) else panic("nothing says '{words}'")
  [sample] = @shapes.filter(shape => {
    (right, bottom) = shape.points()[shape.points().size - 1]
    shape.tag != "text"
      and 0.0 < text.number("x") - right < 20.0
      and (text.number("y") - bottom).abs() < 10.0
  }) else panic("'{words}' isn't beside just one shape")

  sample
}

pub fn Section.words_in(self, group: Str) -> List<Text> {
  @shapes.filter(shape => shape.tag == "text" and shape.group == group).map(shape => shape.words)
}

pub fn Shape.number(self, attribute: Str) -> F64 { number(@attributes[attribute]) }

// A rectangle gives its top left and bottom right corners, and a text the place where it starts.
pub fn Shape.points(self) -> List<(F64, F64)> {
  if @attributes.get("points") is some(points) {
    return points.words().map(point => (number(point.cut(',').0), number(point.cut(',').1 else "")))
  }

  (x, y) = (@number("x"), @number("y"))
  if @tag == "text" { [(x, y)] } else { [(x, y), (x + @number("width"), y + @number("height"))] }
}

// An axis as a reader sees it: a value for each grid line, and where that line is.
pub data Scale { ticks: List<(F64, F64)> }

pub fn Scale.place(self, value: F64) -> F64 {
  ((first, from), (last, to)) = (@ticks[0], @ticks[@ticks.size - 1])
  from + (value - first) / (last - first) * (to - from)
}

// Reads a time such as 14:30.
pub fn minute_of_day(clock: Str) -> Int {
  shown = time.TimeOfDay.parse(clock) else panic("'{clock}' isn't a time of day")
  shown.hour * 60 + shown.minute
}

// Returns a panel's axes of minutes and of speeds, going by the label after each grid line. The
// times have to be on the first day of 1970.
pub fn Section.scales(self) -> (Scale, Scale) {
  var minutes = Scale { ticks: [] }, speeds = Scale { ticks: [] }
  for at, line in @shapes {
    if line.class != "grid" { continue }
    (label, ends) = (@shapes[at + 1], line.points())
    if ends[0].0 == ends[1].0 {
      expect label.number("x") == ends[0].0
      minute = if label.words == "1 Jan" { 0 } else { minute_of_day(label.words) }
      minutes.ticks.push((F64(minute), ends[0].0))
    } else {
      expect (label.number("y") - ends[0].1).abs() < 5.0
      speeds.ticks.push((number(label.words), ends[0].1))
    }
  }

  (minutes, speeds)
}

// Coordinates are rounded to tenths. So are the grid lines that they're measured by, and a corner
// of a rectangle adds two of them.
pub fn is_near(a: F64, b: F64) -> Bool { (a - b).abs() <= 0.2 }
