import ./coverage { Coverage }
import ./helpers/charts { chart_of, page_of, plainly }
import ./helpers/fixtures { any_festival, clock_time, steady }

test "each group has a panel, up to the most that there can be" {
  groups = each(1, 2, 10)
  picture = chart_of(steady(List.filled_by(50, index => index % groups)))
  expect picture.count("class='panel ") == groups
  expect picture.contains(".group{groups - 1} ")
}

test "nothing is drawn off the page, or reaches into another block" (seed: u8) {
  for section in page_of(any_festival(seed).outlook()).sections() {
    for (x, y) in section.shapes.flat_map(shape => shape.points()) {
      expect 0.0 <= x <= page_width and 0.0 <= y <= section.bottom - section.top
    }
  }
}

test "the headings give the forecasts, the stories, their times and the limit" (seed: u8) {
  outlook = any_festival(seed).outlook()
  page = page_of(outlook)
  (ensemble, stories) = (outlook.ensemble, outlook.panels.size)
  forecasts = ensemble.forecasts.size.with_noun("wind forecast", "wind forecasts")
  day = "Thursday 1 January 1970"
  expect page.header.words_in("header") == [
    if stories == 1 {
      "{forecasts}, with no distinct groups"
    } else {
      "{forecasts} tell {stories} different stories"
    },
    "From {day} at {clock_time(ensemble.start())} to {day} at {clock_time(ensemble.end())}",
  ]

  expect page.risks.words_in("risks") == [
    if outlook.risks.is_empty() { "No performances" } else { "Performances" },
    "Forecasts over the limit of {plainly(outlook.wind_limit)} m/s",
  ]
}

test "the charts that are read back have every kind of panel and count" {
  outlooks = List.filled_by(256, seed => any_festival(seed).outlook())
  later_panels = outlooks.flat_map(outlook => copy outlook.panels[1..])
  expect outlooks.any(outlook => outlook.ensemble.forecasts.size == 1)
  expect outlooks.count(outlook => outlook.panels.size >= 3) >= 10
  expect outlooks.count(outlook => outlook.holes.is_empty()) >= 10
  expect outlooks.count(outlook => outlook.holes.size >= 2 and outlook.panels.size >= 2) >= 10
  expect later_panels.count(panel => panel.plot.strays.size > 0) >= 10
  expect later_panels.count(panel => panel.separation?.gap is some(:on_average(_))) >= 5

  risks = outlooks.flat_map(outlook => outlook.risks)
  expect risks.count(risk => risk.over_by_panel.count(over => over > 0) >= 2) >= 10
  expect risks.count(risk => risk.coverage is :missing) >= 10
  for coverage in [Coverage.whole, :holed, :partial] {
    expect risks.count(risk => risk.coverage == coverage and risk.over == 0) >= 10
    expect risks.count(risk => risk.coverage == coverage and risk.over > 0) >= 10
  }
}
