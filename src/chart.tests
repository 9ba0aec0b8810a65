import random
import ./box_plot { Span }
import ./helpers/charts {
  Curve, chart_of, curve, drawn_panels, expect_curves, page_of, plainly, readings_of,
}
import ./helpers/fixtures {
  any_festival, any_plan, at_times, clock_time, hourly, show, similar_names, steady,
}
import ./helpers/legibility { illegible_words }
import ./helpers/looks { contrast, faint, plain, read_style_sheet, white }
import ./helpers/picture { Page, Section, is_near, read_page }
import ./limit { Coverage }
import ./outlook { Panel, Separation }
import ./wind { Ensemble, Forecast, Speed, Thousandths }

// The plot is from 280 to 1050 across. Its 0 is at 434, and each unit of speed is 20 higher.
test "each line and band is drawn where its speeds are" {
  picture = chart_of(hourly([[1, 2], [3, 4], [5, 6], [7, 8], [9, 19]]))
  expect picture.contains("class='central' points='280,334 1050,314'")
  expect picture.contains("class='band' points='280,294 1050,274 1050,354 280,374'")
  expect picture.contains("class='whiskers' points='280,294 1050,274 1050,394 280,414'")
  expect picture.contains("class='stray' points='280,254 1050,54'")
  expect picture.contains("class='average' points='280,334 1050,278'")
  expect picture.contains("class='limit' points='280,134 1050,134'")
}

test "each group has a panel, up to the most that there can be" {
  groups = each(1, 2, 10)
  picture = chart_of(steady(List.filled_by(50, index => index % groups)))
  expect picture.count("class='panel ") == groups
  expect picture.contains(".group{groups - 1} ")
}

test "a panel gives the range of its peaks, and names a stray at its crest" {
  picture = chart_of(hourly([[1, 10], [2, 11], [3, 12], [4, 13], [18, 19]]))
  expect picture.contains(">peaks at 12 m/s<") and picture.contains(">from 10 to 19 m/s<")
  expect picture.contains("x='1020' y='48'>f4<")
}

fn outline(times: [Minute], spans: [Span]) -> Curve {
  curve(times, spans.map(span => span.high)) + curve(times, spans.map(span => span.low)).reversed()
}

test "each panel has its own group's lines and bands, where its axes say" (seed: u8) {
  outlook = any_festival(seed).outlook()
  Ensemble { times, forecasts } = copy outlook.ensemble
  (start, end, wind_limit) = (F64(times[0]), F64(times[times.size - 1]), F64(outlook.wind_limit))
  average = List.filled_by(times.size, step => {
    (F64(times[step]), forecasts.sum(forecast => F64(forecast.speeds[step])) / F64(forecasts.size))
  })

  for index, panel in drawn_panels(outlook) {
    plot = outlook.panels[index].plot
    expect_curves(panel, "polyline", "central", [curve(times, plot.ranking[0].forecast.speeds)])
    expect_curves(panel, "polygon", "band", [outline(times, plot.band)])
    expect_curves(panel, "polygon", "whiskers", [outline(times, plot.whiskers)])
    expect_curves(panel, "polyline", "stray", plot.strays.map(stray => curve(times, stray.speeds)))
    expect_curves(panel, "polyline", "average", [average])
    expect_curves(panel, "polyline", "limit", [[(start, wind_limit), (end, wind_limit)]])
    expect panel.shapes_of("polyline", "stray").map(shape => shape.tooltip)
      == plot.strays.map(stray => stray.name)
  }
}

test "the panels share even axes, which have room for the limit and every forecast" (seed: u8) {
  outlook = any_festival(seed).outlook()
  panels = drawn_panels(outlook)
  (minutes, speeds) = panels[0].scales()
  expect panels.all(panel => panel.scales() == (minutes, speeds))
  for scale in [minutes, speeds] {
    expect scale.ticks.all(((value, place)) => is_near(place, scale.place(value)))
  }

  top = speeds.ticks[speeds.ticks.size - 1].0
  expect speeds.ticks[0].0 == 0.0 and F64(outlook.wind_limit) < top
  expect outlook.ensemble.forecasts.all(forecast => forecast.speeds.all(speed => F64(speed) < top))
}

test "nothing is drawn off the page, or reaches into another block" (seed: u8) {
  for section in page_of(any_festival(seed).outlook()).sections() {
    for (x, y) in section.shapes.flat_map(shape => shape.points()) {
      expect 0.0 <= x <= page_width and 0.0 <= y <= section.bottom - section.top
    }
  }
}

test "each caption is about its own panel" (seed: u8) {
  outlook = any_festival(seed).outlook()
  for index, drawn in drawn_panels(outlook) {
    Panel { group, plot, separation, .. } = copy outlook.panels[index]
    central = plot.ranking[0].forecast
    peak = central.speeds.max() else panic("a forecast has readings")
    minute = group.times[central.speeds.find(peak) else panic("the peak is a reading")]
    peaks = group.forecasts.filter_map(forecast => forecast.speeds.max()).sorted()
    strays = plot.strays.size.with_noun("stray", "strays")
    caption = drawn.caption()
    expect drawn.class == "panel group{index}"
    letter = "ABCDEFGHIJ"[index..index + 1]
    expect caption.heading
      == if outlook.panels.size == 1 { "All forecasts" } else { "Group {letter}" }
    expect caption.share
      == "{group.forecasts.size} of {outlook.ensemble.forecasts.size}, with {strays}"
    expect caption.central == central.name
    expect caption.peak == ["peaks at {plainly(peak)} m/s", "on Thu 1 Jan at {clock_time(minute)}"]
    expect caption.peak_range
      == ["from {plainly(peaks[0])} to {plainly(peaks[peaks.size - 1])} m/s"]

    expect caption.differences.is_empty() == (separation is none)
    Separation { spread, gap } = separation else continue
    [spread_line, gap_line] = caption.differences else panic("there are two differences")
    within = figure_in(spread_line, "from each other by about ", ",")
    match gap {
      :at_least(speed) => {
        expect within.units == spread.units / 10 * 10
        expect figure_in(gap_line, "from the rest by ", " m/s or more").units
          == speed.units / 10 * 10
      }
      :on_average(speed) => {
        expect (within - spread).abs() <= 0.005
        expect (figure_in(gap_line, "from the rest by about ", " m/s") - speed).abs() <= 0.005
      }
    }
  }
}

// Returns the number between a line's first and last words.
fn figure_in(line: Str, first: Str, last: Str) -> Thousandths {
  digits = line.strip_prefix(first)?.strip_suffix(last) else ""
  Thousandths.read(digits) else panic("'{line}' has no figure")
}

type Apart = Int where 1 <= it <= 20_000

// Each group has five steady forecasts, a `stride` apart. So two of a group differ by two strides
// on average, and the closest two across the groups by `extra` more than that.
test "a caption's 'or more' is true, and never looks less than the difference within" (
  stride: Apart,
  any_extra: Apart,
) {
  for extra in [1, Int(any_extra)] {
    gap = 2 * stride + extra
    forecasts = List.filled_by(10, index => {
      units = index * stride + if index < 5 { 0 } else { gap - stride }
      Forecast { name: "f{index}", speeds: List.filled(2, Speed(Thousandths.units(units))) }
    })

    for panel in drawn_panels(Outlook(Ensemble { times: [0, 60], forecasts }, [], 15)) {
      [within, across] = panel.caption().differences else panic("the groups are split")
      least = figure_in(across, "from the rest by ", " m/s or more")
      expect figure_in(within, "from each other by about ", ",") <= least
      expect least.units <= gap < least.units + 10
    }
  }
}

test "each ranking lists its own group in order, and marks its central half and strays" (seed: u8) {
  outlook = any_festival(seed).outlook()
  for index, drawn in drawn_panels(outlook) {
    plot = outlook.panels[index].plot
    (times, count) = (outlook.ensemble.times, plot.ranking.size)

    // Every pair of the others, for all the half minutes.
    perfect = (count - 1) * (count - 2) * (times[times.size - 1] - times[0])
    var words = List<Text>(), bars = List<Text>()
    for place, entry in plot.ranking {
      words.push("{place + 1}")
      if count > 2 {
        words.push("{(F64(entry.score) / F64(perfect) * 100.0).round()}%")
        bars.push(if 2 * place < count { "band" } else { "whiskers" })
      }

      if plot.strays.has(entry.forecast) { words.push("stray") }
      words.push(entry.forecast.name)
    }

    expect drawn.words_in("entry") == words
    expect drawn.shapes
        .filter(shape => shape.group == "entry" and shape.tag == "rect")
        .map(bar => bar.class)
      == bars
  }
}

test "a ranking's bars are as long as its scores, with the central half in one column" (seed: u8) {
  outlook = any_festival(seed).outlook()
  for index, drawn in drawn_panels(outlook) {
    ranking = outlook.panels[index].plot.ranking
    bars = drawn.shapes.filter(shape => shape.group == "entry" and shape.tag == "rect")
    for place, bar in bars {
      share = F64(ranking[place].score) / F64(ranking[0].score)
      expect is_near(bar.number("width"), share * bars[0].number("width"))
      expect (bar.number("x") == bars[0].number("x")) == (bar.class == "band")
      if place > 0 { expect bars[place - 1].points()[0] < bar.points()[0] }
    }
  }
}

test "each forecast's label, wherever it's drawn, can only be read as its own" (seed: u8) {
  var rng = random.new(seed)
  ensemble = any_festival(seed).ensemble
  names = similar_names(ensemble.forecasts.size, edit rng)
  forecasts = List.filled_by(names.size, index => {
    Forecast { name: names[index], speeds: ensemble.forecasts[index].speeds }
  })

  outlook = Outlook(Ensemble { times: ensemble.times, forecasts }, [], 15)
  for index, panel in drawn_panels(outlook) {
    ranked = outlook.panels[index].plot.ranking.map(entry => entry.forecast.name)
    expect readings_of(panel.caption().central, names) == [ranked[0]]

    labels = panel.shapes.filter(shape => {
      shape.group == "entry" and shape.tag == "text" and not shape.class.ends_with("end")
    })

    expect labels.map(label => readings_of(label.words, names))
      == ranked.map(name => List.filled(1, name))
    for place, label in labels {
      expect ranked[place] == label.words or ranked[place] == label.tooltip
    }

    // A stray's label is just above or below its own curve.
    for label in panel.shapes {
      if label.group != "strays" or label.tag != "text" { continue }
      name = if label.tooltip == "" { label.words } else { label.tooltip }
      expect readings_of(label.words, names) == [name]
      [line] = panel.shapes_of("polyline", "stray").filter(line => line.tooltip == name)
        else panic("{name} has one curve")
      expect line.points().any(((x, y)) => {
        (label.number("x") - x).abs() < 60.0 and -6.2 < label.number("y") - y < 14.2
      })
    }
  }
}

test "the headings give the forecasts, the stories, their times and the limit" (seed: u8) {
  outlook = any_festival(seed).outlook()
  page = page_of(outlook)
  (ensemble, stories) = (outlook.ensemble, outlook.panels.size)
  forecasts = ensemble.forecasts.size.with_noun("wind forecast", "wind forecasts")
  day = "Thursday 1 January 1970"
  expect page.header.words_in("header") == [
    if stories == 1 {
      "{forecasts}, with no distinct groups"
    } else {
      "{forecasts} tell {stories} different stories"
    },
    "From {day} at {clock_time(ensemble.start())} to {day} at {clock_time(ensemble.end())}",
  ]

  expect page.risks.words_in("risks") == [
    if outlook.risks.is_empty() { "No performances" } else { "Performances" },
    "Forecasts over the limit of {plainly(outlook.wind_limit)} m/s",
  ]
}

test "the charts that are read back have every kind of panel and count" {
  outlooks = List.filled_by(256, seed => any_festival(seed).outlook())
  later_panels = outlooks.flat_map(outlook => copy outlook.panels[1..])
  expect outlooks.any(outlook => outlook.ensemble.forecasts.size == 1)
  expect outlooks.count(outlook => outlook.panels.size >= 3) >= 10
  expect outlooks.count(outlook => outlook.holes.is_empty()) >= 10
  expect outlooks.count(outlook => outlook.holes.size >= 2 and outlook.panels.size >= 2) >= 10
  expect later_panels.count(panel => panel.plot.strays.size > 0) >= 10
  expect later_panels.count(panel => panel.separation?.gap is some(:on_average(_))) >= 5

  risks = outlooks.flat_map(outlook => outlook.risks)
  expect risks.count(risk => risk.over_by_panel.count(over => over > 0) >= 2) >= 10
  expect risks.count(risk => risk.coverage is :missing) >= 10
  for coverage in [Coverage.whole, :holed, :partial] {
    expect risks.count(risk => risk.coverage == coverage and risk.over == 0) >= 10
    expect risks.count(risk => risk.coverage == coverage and risk.over > 0) >= 10
  }
}

// Words on the left could be any width, so each has to have its line to itself.
test "no words overlap among the performances, or leave their block" (seed: u16) {
  plan = any_plan(seed)
  picture = draw(plan.outlook(), "m/s", is_brief: each(false, true))
  (sheet, risks) = (read_style_sheet(picture), read_page(picture).risks)
  for column in [margin, layout.figures_left] {
    var bottom = 0.0
    for text in risks.shapes.filter(shape => shape.tag == "text" and shape.number("x") == column) {
      size = sheet.look_of(text).font_size
      expect bottom <= text.number("y") - 0.9 * size
      bottom = text.number("y") + 0.25 * size
    }

    expect bottom <= risks.bottom - risks.top
  }

  expect risks.shapes.all(
    shape => shape.tag != "text" or [margin, layout.figures_left].has(shape.number("x"))
  )
}

// Ten groups, each with a stray, and a hole. Its performances are clear, unknown and at risk.
// One of those at risk has a calmer slot, and one is too long for any.
fn chart_with_every_mark() -> Text {
  curves: List<List<Int>> = List.filled_by(60, index => {
    speed = index / 6 * 50 + if index % 6 == 5 { 2 } else { 0 }
    [speed, speed, speed + 500]
  })

  shows = [show(0, 30), show(61, 62), show(290, 300), show(295, 400)]
  draw(Outlook(at_times([0, 60, 300], curves), shows, 460, changeover: 0), "m/s")
}

test "every mark has a style, and can be seen" {
  picture = chart_with_every_mark()
  sheet = read_style_sheet(picture)
  expect picture.contains(".paper \{ fill: #fff }")
  for shape in read_page(picture).shapes() {
    expect shape.class.words().all(class => sheet.has_class(class))
    look = sheet.look_of(shape)
    expect match shape.tag {
      "text" => contrast(look.fill, white) >= 128.0 and look.font_size >= 10.0
      "polyline" => look.has_line() and look.fill == white
      else => look.has_line() or contrast(look.fill, white) >= faint
    }
  }
}

fn expect_all_unlike(picture: Str, section: Section, classes: [Str]) {
  sheet = read_style_sheet(picture)
  looks = classes.map(class => sheet.look_of(section.mark(class)))
  for i, look in looks {
    alike = List.filled_by(i, j => j).filter(j => not look.is_unlike(looks[j]))
    expect alike.map(j => "{classes[j]} looks like {classes[i]}") == []
  }
}

test "marks that mean different things look different" {
  picture = chart_with_every_mark()
  Page { risks, panels, legend, .. } = read_page(picture)
  expect_all_unlike(picture, risks, ["clear", "unknown", "at-risk", "danger", "suggested"])
  expect_all_unlike(picture, risks, ["muted", "strong", "strong danger", "move"])
  for index, panel in panels {
    expect_all_unlike(picture, risks, ["track", "tinted group{index}"])
    expect_all_unlike(picture, panel, ["central", "stray", "average", "limit", "grid"])
    expect_all_unlike(picture, panel, ["band", "whiskers", "performance", "hole"])
  }

  expect_all_unlike(picture, legend, ["band", "whiskers", "performance", "hole", "suggested"])
}

test "each group has a color of its own, in its panel and in the counts" {
  picture = chart_with_every_mark()
  sheet = read_style_sheet(picture)
  Page { risks, panels, .. } = read_page(picture)
  colors = panels.map(panel => sheet.look_of(panel.mark("central")).stroke)
  expect colors.size == 10
  for index, color in colors {
    expect colors.count(other => contrast(color, other) < plain) == 1
    expect sheet.look_of(panels[index].mark("heading tinted")).fill == color
    expect sheet.look_of(risks.mark("tinted group{index}")).fill == color
  }
}

// The tests above show what each class of shape stands for in a panel.
test "the legend says truly what each of a panel's marks is, and a suggested slot's" {
  picture = chart_with_every_mark()
  (sheet, page) = (read_style_sheet(picture), read_page(picture))
  (panel, legend) = (page.panels[0], page.legend)
  meanings: List<(Text, Text)> = [
    ("central", "most central forecast"),
    ("band", "central half"),
    ("whiskers", "all but the strays"),
    ("stray", "stray forecast"),
    ("average", "average of all forecasts"),
    ("performance", "performance"),
    ("limit", "wind limit"),
    ("hole", "hole in the readings"),
  ]

  expect legend.words_in(legend.class).size == meanings.size + 1
  expect sheet.look_of(legend.sample_beside("suggested slot"))
    == sheet.look_of(page.risks.mark("suggested"))
  for (class, words) in meanings {
    (mark, sample) = (panel.mark(class), legend.sample_beside(words))
    expect sheet.look_of(sample) == sheet.look_of(mark)
    expect (sample.tag == "polyline") == (mark.tag == "polyline")
  }

  // No mark on the plot goes unexplained.
  for shape in panel.shapes {
    if shape.tag == "text" or shape.class == "grid" { continue }
    expect meanings.any(((class, _)) => class == shape.class)
  }
}

// One to forty characters, which are all narrow, all wide, or mixed.
fn any_words(edit rng: random.Rng) -> Text {
  letters = [
    "il.",
    "W@",
    "MW m",
    "ECMWF_0123",
    "abcdefghijklmnopqrstuvwxyz    ",
    "気象庁",
    "W-i%1 気",
  ][rng.below(7)].char_list()
  List.filled_by(1 + rng.below(40), _ => "{letters[rng.below(letters.size)]}").join("").trim()
}

// A plan with words of any width. Some forecasts have a squall, so that strays' names compete for
// room, and the speeds have from one to six digits.
fn wordy_chart(seed: Int) -> (Outlook, Text) {
  var rng = random.new(seed), plan = any_plan(seed)
  times = copy plan.festival.ensemble.times
  (scale, stories) = ([1, 77, 1000, 19_999][rng.below(4)], 1 + rng.below(2))
  (prefixes, suffix) = ([any_words(edit rng), any_words(edit rng)], ["", "W", "気"][rng.below(3)])
  plan.festival.ensemble.forecasts = List.filled_by(1 + rng.below(30), index => {
    var speeds = times.map(_ => index % stories * 30 + rng.below(3))
    if rng.below(3) == 0 { speeds[rng.below(times.size)] += 5 + rng.below(13) }
    number = if prefixes[0] == prefixes[1] { index } else { index / 2 }
    Forecast {
      name: "{prefixes[index % 2]}_{number}{suffix}",
      speeds: speeds.map(speed => Speed(Thousandths.units(speed * scale))),
    }
  })

  plan.festival.wind_limit = Thousandths.units(10 * scale)
  for edit show in plan.festival.performances { show.name = any_words(edit rng) }
  unit = List.filled_by(1 + rng.below(3), _ => any_words(edit rng)).join(" ")
  (plan.outlook(), unit)
}

test "no words crowd others or are hidden, whatever the names and the unit" (seed: u16) {
  (outlook, unit) = wordy_chart(seed)
  expect illegible_words(draw(outlook, unit, is_brief: each(false, true))) == []
}

test "however wide the words, each name keeps its end and each caption all its words" (seed: u16) {
  (outlook, unit) = wordy_chart(seed)
  names = outlook.ensemble.forecasts.map(forecast => forecast.name)
  plain_sections = page_of(outlook).sections()
  for index, section in read_page(draw(outlook, unit)).sections() {
    for group in ["risks", "caption"] {
      expect section.words_in(group).join("").replace(" ", "")
        == plain_sections[index].words_in(group).join("").replace("m/s", unit).replace(" ", "")
    }

    for label in section.shapes {
      if label.tag != "text" or label.tooltip == "" or label.group is not "entry" | "strays" {
        continue
      }

      expect readings_of(label.words, names) == [label.tooltip] and not label.words.ends_with("…")
    }
  }
}

test "the wordy charts have every kind of words" {
  outlooks = List.filled_by(100, seed => wordy_chart(seed).0)
  expect outlooks.count(outlook => outlook.panels.size >= 2) >= 10
  expect outlooks.count(outlook => outlook.panels[0].plot.strays.size >= 4) >= 10
  expect outlooks.count(outlook => outlook.risks.any(risk => risk.advice is :move(_))) >= 5
}

test "a ranking of over a thousand has room for its places" {
  ensemble = steady(List.filled_by(1001, index => if index == 0 { 9 } else { 5 }))
  expect illegible_words(chart_of(ensemble)) == []
}
