import random
import ./helpers/charts { chart_of, page_of, plainly, readings_of }
import ./helpers/fixtures { any_festival, any_plan, clock_time, steady }
import ./helpers/legibility { illegible_words }
import ./helpers/looks { read_style_sheet }
import ./helpers/picture { read_page }
import ./limit { Coverage }
import ./wind { Forecast, Speed, Thousandths }

test "each group has a panel, up to the most that there can be" {
  groups = each(1, 2, 10)
  picture = chart_of(steady(List.filled_by(50, index => index % groups)))
  expect picture.count("class='panel ") == groups
  expect picture.contains(".group{groups - 1} ")
}

test "nothing is drawn off the page, or reaches into another block" (seed: u8) {
  for section in page_of(any_festival(seed).outlook()).sections() {
    for (x, y) in section.shapes.flat_map(shape => shape.points()) {
      expect 0.0 <= x <= page_width and 0.0 <= y <= section.bottom - section.top
    }
  }
}

test "the headings give the forecasts, the stories, their times and the limit" (seed: u8) {
  outlook = any_festival(seed).outlook()
  page = page_of(outlook)
  (ensemble, stories) = (outlook.ensemble, outlook.panels.size)
  forecasts = ensemble.forecasts.size.with_noun("wind forecast", "wind forecasts")
  day = "Thursday 1 January 1970"
  expect page.header.words_in("header") == [
    if stories == 1 {
      "{forecasts}, with no distinct groups"
    } else {
      "{forecasts} tell {stories} different stories"
    },
    "From {day} at {clock_time(ensemble.start())} to {day} at {clock_time(ensemble.end())}",
  ]

  expect page.risks.words_in("risks") == [
    if outlook.risks.is_empty() { "No performances" } else { "Performances" },
    "Forecasts over the limit of {plainly(outlook.wind_limit)} m/s",
  ]
}

test "the charts that are read back have every kind of panel and count" {
  outlooks = List.filled_by(256, seed => any_festival(seed).outlook())
  later_panels = outlooks.flat_map(outlook => copy outlook.panels[1..])
  expect outlooks.any(outlook => outlook.ensemble.forecasts.size == 1)
  expect outlooks.count(outlook => outlook.panels.size >= 3) >= 10
  expect outlooks.count(outlook => outlook.holes.is_empty()) >= 10
  expect outlooks.count(outlook => outlook.holes.size >= 2 and outlook.panels.size >= 2) >= 10
  expect later_panels.count(panel => panel.plot.strays.size > 0) >= 10
  expect later_panels.count(panel => panel.separation?.gap is some(:on_average(_))) >= 5

  risks = outlooks.flat_map(outlook => outlook.risks)
  expect risks.count(risk => risk.over_by_panel.count(over => over > 0) >= 2) >= 10
  expect risks.count(risk => risk.coverage is :missing) >= 10
  for coverage in [Coverage.whole, :holed, :partial] {
    expect risks.count(risk => risk.coverage == coverage and risk.over == 0) >= 10
    expect risks.count(risk => risk.coverage == coverage and risk.over > 0) >= 10
  }
}

// Words on the left could be any width, so each has to have its line to itself.
test "no words overlap among the performances, or leave their block" (seed: u16) {
  plan = any_plan(seed)
  picture = draw(plan.outlook(), "m/s", is_brief: each(false, true))
  (sheet, risks) = (read_style_sheet(picture), read_page(picture).risks)
  for column in [margin, layout.figures_left] {
    var bottom = 0.0
    for text in risks.shapes.filter(shape => shape.tag == "text" and shape.number("x") == column) {
      size = sheet.look_of(text).font_size
      expect bottom <= text.number("y") - 0.9 * size
      bottom = text.number("y") + 0.25 * size
    }

    expect bottom <= risks.bottom - risks.top
  }

  expect risks.shapes.all(
    shape => shape.tag != "text" or [margin, layout.figures_left].has(shape.number("x"))
  )
}

// One to forty characters, which are all narrow, all wide, or mixed.
fn any_words(edit rng: random.Rng) -> Text {
  letters = [
    "il.",
    "W@",
    "MW m",
    "ECMWF_0123",
    "abcdefghijklmnopqrstuvwxyz    ",
    "気象庁",
    "W-i%1 気",
  ][rng.below(7)].char_list()
  List.filled_by(1 + rng.below(40), _ => "{letters[rng.below(letters.size)]}").join("").trim()
}

// A plan with words of any width. Some forecasts have a squall, so that strays' names compete for
// room, and the speeds have from one to six digits.
fn wordy_chart(seed: Int) -> (Outlook, Text) {
  var rng = random.new(seed), plan = any_plan(seed)
  times = copy plan.festival.ensemble.times
  (scale, stories) = ([1, 77, 1000, 19_999][rng.below(4)], 1 + rng.below(2))
  (prefixes, suffix) = ([any_words(edit rng), any_words(edit rng)], ["", "W", "気"][rng.below(3)])
  plan.festival.ensemble.forecasts = List.filled_by(1 + rng.below(30), index => {
    var speeds = times.map(_ => index % stories * 30 + rng.below(3))
    if rng.below(3) == 0 { speeds[rng.below(times.size)] += 5 + rng.below(13) }
    number = if prefixes[0] == prefixes[1] { index } else { index / 2 }
    Forecast {
      name: "{prefixes[index % 2]}_{number}{suffix}",
      speeds: speeds.map(speed => Speed(Thousandths.units(speed * scale))),
    }
  })

  plan.festival.wind_limit = Thousandths.units(10 * scale)
  for edit show in plan.festival.performances { show.name = any_words(edit rng) }
  unit = List.filled_by(1 + rng.below(3), _ => any_words(edit rng)).join(" ")
  (plan.outlook(), unit)
}

test "no words crowd others or are hidden, whatever the names and the unit" (seed: u16) {
  (outlook, unit) = wordy_chart(seed)
  expect illegible_words(draw(outlook, unit, is_brief: each(false, true))) == []
}

test "however wide the words, each name keeps its end and each caption all its words" (seed: u16) {
  (outlook, unit) = wordy_chart(seed)
  names = outlook.ensemble.forecasts.map(forecast => forecast.name)
  plain_sections = page_of(outlook).sections()
  for index, section in read_page(draw(outlook, unit)).sections() {
    for group in ["risks", "caption"] {
      expect section.words_in(group).join("").replace(" ", "")
        == plain_sections[index].words_in(group).join("").replace("m/s", unit).replace(" ", "")
    }

    for label in section.shapes {
      if label.tag != "text" or label.tooltip == "" or label.group is not "entry" | "strays" {
        continue
      }

      expect readings_of(label.words, names) == [label.tooltip] and not label.words.ends_with("…")
    }
  }
}

test "the wordy charts have every kind of words" {
  outlooks = List.filled_by(100, seed => wordy_chart(seed).0)
  expect outlooks.count(outlook => outlook.panels.size >= 2) >= 10
  expect outlooks.count(outlook => outlook.panels[0].plot.strays.size >= 4) >= 10
  expect outlooks.count(outlook => outlook.risks.any(risk => risk.advice is :move(_))) >= 5
}

test "a ranking of over a thousand has room for its places" {
  ensemble = steady(List.filled_by(1001, index => if index == 0 { 9 } else { 5 }))
  expect illegible_words(chart_of(ensemble)) == []
}
