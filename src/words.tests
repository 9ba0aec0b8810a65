// Every word on a chart can be read. test/words.py has Chromium measure them too.
import random
import server/scenarios
import ./chart
import ./helpers/charts { chart_of, page_of, readings_of }
import ./helpers/command { run_on }
import ./helpers/fixtures { any_plan, steady }
import ./helpers/legibility { illegible_words }
import ./helpers/looks { read_style_sheet }
import ./helpers/picture { read_page }
import ./helpers/samples { choir_alone, shows_past_the_end, wind_in_two_groups, wind_with_one_gust }
import ./layout { margin }
import ./outlook { Outlook }
import ./wind { Forecast, Speed, Thousandths }

// Hourly readings from 10:00, for five forecasts whose names are numbered after `prefix`.
fn five_members(prefix: Str, rows: [Str]) -> Text {
  var wind = "time,{List.filled_by(5, index => "{prefix}0{index + 1}").join(",")}\n"
  for hour, row in rows { wind.add("2027-07-17 {10 + hour}:00,{row}\n") }
  wind
}

test "long names in capitals keep clear of their scores" with scenarios {
  wind = five_members("ECMWF_MEMBER_", ["5,6,7,8,9", "5,6,7,8,9", "5,6,7,8,9"])
  picture = run_on(wind, choir_alone).picture()
  expect illegible_words(picture) == []
  expect read_page(picture)
      .only_panel()
      .words_in("entry")
      .map(words => words.last_bytes(5))
      .join(" ")
    == "1 67% ER_03 2 50% ER_02 3 50% ER_04 4 0% ER_01 5 0% ER_05"
}

test "a stray's name, the word 'stray' and its score keep clear of each other" with scenarios {
  wind = five_members("ECMWF_ENS_MEMBER_", ["5,5,5,5,5", "5,5,5,5,20", "5,5,5,5,5"])
  picture = run_on(wind, choir_alone).picture()
  page = read_page(picture)
  expect illegible_words(picture) == []
  expect page.only_panel().words_in("entry").map(words => words.last_bytes(5)).join(" ")
    == "1 100% ER_01 2 100% ER_02 3 100% ER_03 4 100% ER_04 5 50% stray ER_05"
  expect page.row_words() == ["Choir", "1 of 5"]
}

test "two strays that peak an hour apart don't have their names overlap" with scenarios {
  var rows = List.filled(13, "5,5,5,5,5"[..])
  (rows[4], rows[5]) = ("5,5,5,20,5", "5,5,5,5,20")
  expect illegible_words(run_on(five_members("ECMWF_ENS_", rows), choir_alone).picture()) == []
}

test "a caption can be read to its end, with the unit spelled out" with scenarios {
  picture = run_on(wind_in_two_groups, shows_past_the_end, "--unit 'kilometres per hour'").picture()
  expect illegible_words(picture) == []
  expect read_page(picture).panels[0]
    .caption().differences
    .join(" ")
    .ends_with("from the rest by 2.99 kilometres per hour or more")
}

test "the limit's heading wraps around a long unit" with scenarios {
  page = run_on(wind_with_one_gust, choir_alone, "--unit 'kilometres per hour'").page()
  expect page.risks.words_in("risks")
    == ["Performances", "Forecasts over the limit of 15 kilometres per", "hour"]
}

test "a performance's name in capitals isn't hidden by its box" with scenarios {
  shows = "name,start,end\nWOMAD WORLD DRUMMERS WARM-UP,2027-07-17 12:00,2027-07-17 12:30\n"
  expect illegible_words(run_on(wind_with_one_gust, shows).picture()) == []
}

test "a ranking of over a thousand has room for its places" {
  ensemble = steady(List.filled_by(1001, index => if index == 0 { 9 } else { 5 }))
  expect illegible_words(chart_of(ensemble)) == []
}

// Words on the left could be any width, so each has to have its line to itself.
test "no words overlap among the performances, or leave their block" (seed: u16) {
  plan = any_plan(seed)
  picture = chart.draw(plan.outlook(), "m/s", is_brief: each(false, true))
  (sheet, risks) = (read_style_sheet(picture), read_page(picture).risks)
  for column in [margin, layout.figures_left] {
    var bottom = 0.0
    for text in risks.shapes.filter(shape => shape.tag == "text" and shape.number("x") == column) {
      size = sheet.look_of(text).font_size
      expect bottom <= text.number("y") - 0.9 * size
      bottom = text.number("y") + 0.25 * size
    }

    expect bottom <= risks.bottom - risks.top
  }

  expect risks.shapes.all(
    shape => shape.tag != "text" or [margin, layout.figures_left].has(shape.number("x"))
  )
}

// One to forty characters, which are all narrow, all wide, or mixed.
fn any_words(edit rng: random.Rng) -> Text {
  letters = [
    "il.",
    "W@",
    "MW m",
    "ECMWF_0123",
    "abcdefghijklmnopqrstuvwxyz    ",
    "気象庁",
    "W-i%1 気",
  ][rng.below(7)].char_list()
  List.filled_by(1 + rng.below(40), _ => "{letters[rng.below(letters.size)]}").join("").trim()
}

// A plan with words of any width. Some forecasts have a squall, so that strays' names compete for
// room, and the speeds have from one to six digits.
fn wordy_chart(seed: Int) -> (Outlook, Text) {
  var rng = random.new(seed), plan = any_plan(seed)
  times = copy plan.festival.ensemble.times
  (scale, stories) = ([1, 77, 1000, 19_999][rng.below(4)], 1 + rng.below(2))
  (prefixes, suffix) = ([any_words(edit rng), any_words(edit rng)], ["", "W", "気"][rng.below(3)])
  plan.festival.ensemble.forecasts = List.filled_by(1 + rng.below(30), index => {
    var speeds = times.map(_ => index % stories * 30 + rng.below(3))
    if rng.below(3) == 0 { speeds[rng.below(times.size)] += 5 + rng.below(13) }
    number = if prefixes[0] == prefixes[1] { index } else { index / 2 }
    Forecast {
      name: "{prefixes[index % 2]}_{number}{suffix}",
      speeds: speeds.map(speed => Speed(Thousandths.units(speed * scale))),
    }
  })

  plan.festival.wind_limit = Thousandths.units(10 * scale)
  for edit show in plan.festival.performances { show.name = any_words(edit rng) }
  unit = List.filled_by(1 + rng.below(3), _ => any_words(edit rng)).join(" ")
  (plan.outlook(), unit)
}

test "no words crowd others or are hidden, whatever the names and the unit" (seed: u16) {
  (outlook, unit) = wordy_chart(seed)
  expect illegible_words(chart.draw(outlook, unit, is_brief: each(false, true))) == []
}

test "however wide the words, each name keeps its end and each caption all its words" (seed: u16) {
  (outlook, unit) = wordy_chart(seed)
  names = outlook.ensemble.forecasts.map(forecast => forecast.name)
  plain_sections = page_of(outlook).sections()
  for index, section in read_page(chart.draw(outlook, unit)).sections() {
    for group in ["risks", "caption"] {
      expect section.words_in(group).join("").replace(" ", "")
        == plain_sections[index].words_in(group).join("").replace("m/s", unit).replace(" ", "")
    }

    for label in section.shapes {
      if label.tag != "text" or label.tooltip == "" or label.group is not "entry" | "strays" {
        continue
      }

      expect readings_of(label.words, names) == [label.tooltip] and not label.words.ends_with("…")
    }
  }
}

test "the wordy charts have every kind of words" {
  outlooks = List.filled_by(100, seed => wordy_chart(seed).0)
  expect outlooks.count(outlook => outlook.panels.size >= 2) >= 10
  expect outlooks.count(outlook => outlook.panels[0].plot.strays.size >= 4) >= 10
  expect outlooks.count(outlook => outlook.risks.any(risk => risk.advice is :move(_))) >= 5
}
