// Works out how a shape looks from its chart's own style sheet, for the other tests. It only knows
// the CSS that charts use, and fails on any other, which might hide a shape.
import ./picture { Shape }

data Rule { selector: Text, property: Text, value: Text }
pub type StyleSheet { rules: List<Rule> }

// SVG's initial values. A shape inherits each of these from the groups around it.
const initial_values: Map<Text, Text> = Map.of_pairs([
  ("color", "#000"),
  ("fill", "#000"),
  ("fill-opacity", "1"),
  ("stroke", "none"),
  ("stroke-opacity", "1"),
  ("stroke-width", "1"),
  ("stroke-dasharray", "none"),
  ("stroke-linecap", "butt"),
  ("font-size", "16px"),
  ("font-weight", "normal"),
  ("text-anchor", "start"),
])

const ignored = ["font-family", "paint-order", "stroke-linejoin"]

fn between(text: Str, first: Str, last: Str) -> Text {
  (text.cut_text(first).1 else panic("there's no {first}")).cut_text(last).0
}

pub fn read_style_sheet(svg: Str) -> StyleSheet {
  var css = between(svg, "<style>", "</style>"), rules = List<Rule>()
  while css.contains("/*") { css = css.replace("/*{between(css, "/*", "*/")}*/", "") }
  for block in css.split('}') {
    (selector, some(body)) = block.trim().cut('{') else continue
    expect selector.trim().trim_prefix(".").bytes.all(c => c is 'a'..='z' | '0'..='9' | '-')
    for declaration in body.split(';') {
      (name, some(value)) = declaration.trim().cut(':') else continue
      expect initial_values.has(name) or ignored.has(name)
      rules.push(Rule { selector: selector.trim(), property: name, value: value.trim() })
    }
  }

  StyleSheet { rules }
}

pub fn StyleSheet.has_class(self, class: Str) -> Bool {
  @rules.any(rule => rule.selector == ".{class}")
}

// A shape's classes outrank its tag, which outranks its groups. Otherwise the last rule wins.
pub fn StyleSheet.value(self, shape: Shape, property: Str) -> Text {
  levels = shape.outer_classes.map(classes => classes.words().map(class => ".{class}"))
    + [List.filled(1, shape.tag), shape.class.words().map(class => ".{class}")]
  var value = copy initial_values[property]
  for selectors in levels {
    for rule in @rules {
      if rule.property == property and selectors.has(rule.selector) { value = rule.value }
    }
  }

  value
}

fn number(text: Str) -> F64 {
  text.trim_suffix("px").to_float() else panic("'{text}' isn't a number")
}

// Red, green and blue from 0 to 255, as they show on white paper.
pub type Color = List<F64>

pub const white: Color = [255.0, 255.0, 255.0]

// `paint` is "fill" or "stroke".
fn StyleSheet.color(self, shape: Shape, paint: Str) -> Color {
  named = @value(shape, paint)
  if named == "none" { return white }
  hex = if named == "currentColor" { @value(shape, "color") } else { named }
  expect hex.starts_with("#") and hex.size is 4 | 7
  (digits, opacity) = (hex.size / 3, number(@value(shape, "{paint}-opacity")))
  List.filled_by(3, at => {
    level = hex[1 + at * digits..][..digits].repeat(2 / digits).parse_digits(16)
      else panic("'{hex}' isn't a color")
    255.0 - opacity * (255.0 - F64(level))
  })
}

pub fn contrast(a: Color, b: Color) -> F64 {
  List.filled_by(3, at => (a[at] - b[at]).abs()).sorted_by(difference => -difference)[0]
}

pub type Pattern = solid | dashed | dotted
pub data Look { fill: Color, stroke: Color, width: F64, pattern: Pattern, font_size: F64 }

pub fn StyleSheet.look_of(self, shape: Shape) -> Look {
  (dashes, width) = (@value(shape, "stroke-dasharray"), number(@value(shape, "stroke-width")))
  pattern: Pattern = if dashes == "none" {
    :solid
  } else if number(dashes.cut(' ').0) > width {
    :dashed
  } else {
    :dotted
  }

  // A dot's size comes from the line's round ends.
  has_ink = width >= 0.5 and (pattern is not :dotted or @value(shape, "stroke-linecap") == "round")
  Look {
    fill: @color(shape, "fill"),
    stroke: if has_ink { @color(shape, "stroke") } else { white },
    width,
    pattern,
    font_size: number(@value(shape, "font-size")),
  }
}

// The least contrast that can be seen at all, and the least that tells two thin lines apart.
pub const faint = 10.0
pub const plain = 32.0

pub fn Look.has_line(self) -> Bool { contrast(@stroke, white) >= faint }

pub fn Look.is_unlike(self, other: Look) -> Bool {
  contrast(@fill, other.fill) >= faint
    or contrast(@stroke, other.stroke) >= plain
    or (@has_line() and other.has_line() and @pattern != other.pattern)
}
