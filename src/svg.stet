// The few shapes that the chart is made of. Their looks are in style.html, by class.
import markup
import ./font { TextStyle }
import ./room { Room }

pub data Point { x: F64, y: F64 }
pub data Area { left: F64, top: F64, width: F64, height: F64 }

pub fn Area.right(self) -> F64 { @left + @width }

pub fn Area.bottom(self) -> F64 { @top + @height }

fn tenths(length: F64) -> F64 { (length * 10.0).round() / 10.0 }

fn point_list(points: [Point]) -> Text {
  points.map(point => "{tenths(point.x)},{tenths(point.y)}").join(" ")
}

pub fn text(style: TextStyle, x: F64, y: F64, words: Str) -> Html {
  "<text class='{style.class}' x='{tenths(x)}' y='{tenths(y)}'>{words}</text>\n"
}

// Draws the words within `width`, and returns a shape for each line. The first starts at `start`.
pub fn wrapped(
  style: TextStyle,
  start: Point,
  width: F64,
  line_height: F64,
  words: Str,
) -> List<Html> {
  lines = style.wrap(words, width)
  List.filled_by(
    lines.size,
    index => text(style, start.x, start.y + F64(index) * line_height, lines[index]),
  )
}

// Draws a name of the user's. One that's too long is cut short, and has a tooltip with all of it.
pub fn name(room: Room, x: F64, y: F64, words: Str) -> Html {
  shortened(room.style, x, y, words, room.keep_start(words))
}

// Draws `shown` in place of `words`, which become its tooltip if the two differ.
pub fn shortened(style: TextStyle, x: F64, y: F64, words: Str, shown: Str) -> Html {
  label = text(style, x, y, shown)
  if shown == words { label } else { with_tooltip(words, label) }
}

pub fn with_tooltip(tooltip: Str, shape: Html) -> Html {
  "<g><title>{tooltip}</title>{shape}</g>\n"
}

pub fn rect(class: Str, area: Area) -> Html {
  (x, y) = (tenths(area.left), tenths(area.top))
  (width, height) = (tenths(area.width), tenths(area.height))
  "<rect class='{class}' x='{x}' y='{y}' width='{width}' height='{height}'/>\n"
}

pub fn polyline(class: Str, points: [Point]) -> Html {
  "<polyline class='{class}' points='{point_list(points)}'/>\n"
}

pub fn polygon(class: Str, points: [Point]) -> Html {
  "<polygon class='{class}' points='{point_list(points)}'/>\n"
}

pub fn horizontal(class: Str, left: F64, right: F64, y: F64) -> Html {
  polyline(class, [Point { x: left, y }, Point { x: right, y }])
}

pub fn vertical(class: Str, x: F64, top: F64, bottom: F64) -> Html {
  polyline(class, [Point { x, y: top }, Point { x, y: bottom }])
}

pub fn group(class: Str, shapes: [Html]) -> Html { "<g class='{class}'>\n{shapes}</g>\n" }
