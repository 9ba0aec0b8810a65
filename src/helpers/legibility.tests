// Finds the words on a chart that can't be read, for the other tests. It measures them by the
// chart's own style sheet, and shares no widths with the code that lays them out.
import ./looks { StyleSheet, read_style_sheet }
import ./picture { Shape, read_page }

// Helvetica's widths from the space to the tilde, in thousandths of the font's size.
const regular_widths = """
  278 278 355 556 556 889 667 191 333 333 389 584 278 333 278 278 556 556 556 556 556 556 556 556
  556 556 278 278 584 584 584 556 1015 667 667 722 722 667 611 778 722 278 500 667 556 833 722 778
  667 778 722 667 611 722 667 944 667 667 611 278 278 278 469 556 333 556 556 500 556 556 278 556
  556 222 222 500 222 833 556 556 556 556 333 500 278 556 500 722 500 500 500 334 260 334 584
  """

const bold_widths = """
  278 333 474 556 556 889 722 238 333 333 389 584 278 333 278 278 556 556 556 556 556 556 556 556
  556 556 333 333 584 584 584 611 975 722 722 722 722 667 611 778 722 278 556 722 611 833 722 778
  667 778 722 667 611 722 667 944 667 667 611 333 278 333 584 556 333 556 611 556 611 556 333 611
  611 278 278 556 278 889 611 611 611 611 389 556 333 611 556 778 556 556 500 389 280 389 584
  """

const widths_by_weight: Map<Text, List<F64>> = Map.of_pairs([
  ("normal", regular_widths.words().filter_map(digits => digits.to_float())),
  ("bold", bold_widths.words().filter_map(digits => digits.to_float())),
])

// Beyond ASCII, the tests only use the ellipsis and Japanese, whose characters are square.
pub fn helvetica_width(words: Str, weight: Str, size: F64) -> F64 {
  widths = widths_by_weight[weight]
  words.char_list().sum(c => if c is ' '..='~' { widths[Int(c) - 32] } else { 1000.0 }) * size
    / 1000.0
}

data Bounds { left: F64, top: F64, right: F64, bottom: F64 }

fn bounds_of_text(text: Shape, sheet: StyleSheet) -> Bounds {
  size = sheet.look_of(text).font_size
  width = helvetica_width(text.words, sheet.value(text, "font-weight"), size)
  left = text.number("x") - match sheet.value(text, "text-anchor") {
    "middle" => width / 2.0
    "end" => width
    else => 0.0
  }

  y = text.number("y")
  Bounds { left, top: y - 0.9 * size, right: left + width, bottom: y + 0.21 * size }
}

// About the width of a space. Words that are any nearer would be read as one.
const least_gap = 3.0

fn Bounds.crowds(self, other: Bounds) -> Bool {
  @left < other.right + least_gap
    and other.left < @right + least_gap
    and @top < other.bottom
    and other.top < @bottom
}

// A line is judged piece by piece, and any other mark by the rectangle around it.
fn Bounds.is_under(self, mark: Shape) -> Bool {
  points = mark.points()
  if mark.tag != "polyline" {
    (xs, ys) = (points.map(point => point.0), points.map(point => point.1))
    return xs.any(x => x < @right)
      and xs.any(x => x > @left)
      and ys.any(y => y < @bottom)
      and ys.any(y => y > @top)
  }

  for at in 1..points.size {
    ((x1, y1), (x2, y2)) = (points[at - 1], points[at])
    if x2 <= @left or @right <= x1 { continue }
    ys = if x1 == x2 {
      [y1, y2]
    } else {
      slope = (y2 - y1) / (x2 - x1)
      [y1 + slope * (max(x1, @left) - x1), y1 + slope * (min(x2, @right) - x1)]
    }

    if ys.any(y => y < @bottom) and ys.any(y => y > @top) { return true }
  }

  false
}

// Says which words crowd others, have a mark drawn over them, or leave their block or the page.
pub fn illegible_words(picture: Str) -> List<Text> {
  sheet = read_style_sheet(picture)
  var faults = List<Text>()
  for section in read_page(picture).sections() {
    var drawn = List<(Text, Bounds)>()
    for shape in section.shapes {
      if shape.tag != "text" {
        for (words, bounds) in drawn {
          if bounds.is_under(shape) { faults.push("'{words}' is under a mark: {shape.class}") }
        }

        continue
      }

      placed = bounds_of_text(shape, sheet)
      if placed.left < 0.0
          or placed.right > 1400.0
          or placed.top < 0.0
          or placed.bottom > section.bottom - section.top {
        faults.push("'{shape.words}' leaves its block")
      }

      for (words, bounds) in drawn {
        if placed.crowds(bounds) { faults.push("'{shape.words}' crowds '{words}'") }
      }

      drawn.push((shape.words, placed))
    }
  }

  faults
}
