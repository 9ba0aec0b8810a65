// How each mark looks by style.html, and what the legend says of it.
import server/scenarios
import ./chart
import ./font { TextStyle }
import ./helpers/command { run_on }
import ./helpers/fixtures { at_times, show }
import ./helpers/looks { contrast, faint, plain, read_style_sheet, white }
import ./helpers/picture { Page, Section, read_page }
import ./helpers/samples { shows_past_the_end, wind_in_two_groups }
import ./outlook { Outlook }

// Ten groups, each with a stray, and a hole. Its performances are clear, unknown and at risk.
// One of those at risk has a calmer slot, and one is too long for any.
fn chart_with_every_mark() -> Text {
  curves: List<List<Int>> = List.filled_by(60, index => {
    speed = index / 6 * 50 + if index % 6 == 5 { 2 } else { 0 }
    [speed, speed, speed + 500]
  })

  shows = [show(0, 30), show(61, 62), show(290, 300), show(295, 400)]
  chart.draw(Outlook(at_times([0, 60, 300], curves), shows, 460, suggestions: :on(0)), "m/s")
}

test "every mark has a style, and can be seen" {
  picture = chart_with_every_mark()
  sheet = read_style_sheet(picture)
  expect picture.contains(".paper \{ fill: #fff }")
  for shape in read_page(picture).shapes() {
    expect shape.class.words().all(class => sheet.has_class(class))
    look = sheet.look_of(shape)
    expect match shape.tag {
      "text" => contrast(look.fill, white) >= 128.0 and look.font_size >= 10.0
      "polyline" => look.has_line() and look.fill == white
      else => look.has_line() or contrast(look.fill, white) >= faint
    }
  }
}

test "words are drawn in the size and weight that they're measured in" {
  picture = chart_with_every_mark()
  sheet = read_style_sheet(picture)
  texts = read_page(picture).shapes().filter(shape => shape.tag == "text")
  for style in TextStyle.all {
    text = texts.first_where(shape => shape.class == style.class) else panic("{style} isn't drawn")
    expect sheet.look_of(text).font_size == style.size
    expect sheet.value(text, "font-weight") == if style.is_bold { "bold" } else { "normal" }
  }
}

fn expect_all_unlike(picture: Str, section: Section, classes: [Str]) {
  sheet = read_style_sheet(picture)
  looks = classes.map(class => sheet.look_of(section.mark(class)))
  for i, look in looks {
    alike = List.filled_by(i, j => j).filter(j => not look.is_unlike(looks[j]))
    expect alike.map(j => "{classes[j]} looks like {classes[i]}") == []
  }
}

test "marks that mean different things look different" {
  picture = chart_with_every_mark()
  Page { risks, panels, legend, .. } = read_page(picture)
  expect_all_unlike(picture, risks, ["clear", "unknown", "at-risk", "danger", "suggested"])
  expect_all_unlike(picture, risks, ["muted", "strong", "strong danger", "move"])
  for index, panel in panels {
    expect_all_unlike(picture, risks, ["track", "tinted group{index}"])
    expect_all_unlike(picture, panel, ["central", "stray", "average", "limit", "grid"])
    expect_all_unlike(picture, panel, ["band", "whiskers", "performance", "hole"])
  }

  expect_all_unlike(picture, legend, ["band", "whiskers", "performance", "hole", "suggested"])
}

test "each group has a color of its own, in its panel and in the counts" {
  picture = chart_with_every_mark()
  sheet = read_style_sheet(picture)
  Page { risks, panels, .. } = read_page(picture)
  colors = panels.map(panel => sheet.look_of(panel.mark("central")).stroke)
  expect colors.size == 10
  for index, color in colors {
    expect colors.count(other => contrast(color, other) < plain) == 1
    expect sheet.look_of(panels[index].mark("heading tinted")).fill == color
    expect sheet.look_of(risks.mark("tinted group{index}")).fill == color
  }
}

test "a saved chart tells its groups apart, and an unknown box from a clear one" with scenarios {
  picture = run_on(wind_in_two_groups, shows_past_the_end).picture()
  (sheet, page) = (read_style_sheet(picture), read_page(picture))
  [first, second] = page.panels else panic("two panels")
  risks = page.risks
  expect page.verdicts() == [("clear", "0 of 10"), ("unknown", "unknown: only partly forecast")]
  expect sheet.look_of(risks.mark("clear")).is_unlike(sheet.look_of(risks.mark("unknown")))
  expect sheet.look_of(first.mark("central")).is_unlike(sheet.look_of(second.mark("central")))
  expect [first, second].all(panel => sheet.look_of(panel.mark("limit")).has_line())
}

// The views' tests show what each class of shape stands for in a panel.
test "the legend says truly what each of a panel's marks is, and a suggested slot's" {
  picture = chart_with_every_mark()
  (sheet, page) = (read_style_sheet(picture), read_page(picture))
  (panel, legend) = (page.panels[0], page.legend)
  meanings: List<(Text, Text)> = [
    ("central", "most central forecast"),
    ("band", "central half"),
    ("whiskers", "all but the strays"),
    ("stray", "stray forecast"),
    ("average", "average of all forecasts"),
    ("performance", "performance"),
    ("limit", "wind limit"),
    ("hole", "hole in the readings"),
  ]

  expect legend.words_in(legend.class).size == meanings.size + 1
  expect sheet.look_of(legend.sample_beside("suggested slot"))
    == sheet.look_of(page.risks.mark("suggested"))
  for (class, words) in meanings {
    (mark, sample) = (panel.mark(class), legend.sample_beside(words))
    expect sheet.look_of(sample) == sheet.look_of(mark)
    expect (sample.tag == "polyline") == (mark.tag == "polyline")
  }

  // No mark on the plot goes unexplained.
  for shape in panel.shapes {
    if shape.tag == "text" or shape.class == "grid" { continue }
    expect meanings.any(((class, _)) => class == shape.class)
  }
}

test "the legend's thick line is the most central, and its dotted one the average" with scenarios {
  picture = run_on(wind_in_two_groups, shows_past_the_end).picture()
  (sheet, legend) = (read_style_sheet(picture), read_page(picture).legend)
  lines = legend.shapes.filter(shape => shape.tag == "polyline").map(line => sheet.look_of(line))
  central = sheet.look_of(legend.sample_beside("most central forecast"))
  average = sheet.look_of(legend.sample_beside("average of all forecasts"))
  expect central.pattern is :solid
    and lines.filter(line => line.width >= central.width) == [central]
  expect lines.filter(line => line.pattern is :dotted) == [average]
}
