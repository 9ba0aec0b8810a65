// --from and --to: which hours are accepted, what they show, and how the header gives them.
import random
import server/scenarios
import ./helpers/charts { page_of }
import ./helpers/command { between, option_problem, run_on }
import ./helpers/fixtures { Festival, any_festival, any_plan, at_times, ends_of, show }
import ./helpers/picture { HeaderTimes, Section, minute_of_day }
import ./helpers/samples {
  choir_in_the_gust, shows_around_hole, shows_day_and_night, wind_day_and_night, wind_with_hole,
  wind_with_one_gust,
}
import ./outlook { Outlook }

// Each speed is a tenth of its time, so that a row's place can be told from either.
fn rows_at(times: List<Minute>) -> Ensemble { at_times(times, [times.map(time => time / 10)]) }

fn kept(hours: Hours) -> Ensemble { hours.cut(rows_at([0, 10, 20, 50])) }

test "the rows run from the last at or before the hours to the first at or after them" {
  expect kept(Hours { from: 10, to: 20 }) == rows_at([10, 20])
  expect kept(Hours { from: 9, to: 20 }) == rows_at([0, 10, 20])
  expect kept(Hours { from: 10, to: 21 }) == rows_at([10, 20, 50])
  expect kept(Hours { from: 30, to: 31 }) == rows_at([20, 50])
}

test "a side that's open, or beyond the readings, runs to the file's end" {
  expect kept(each(Hours {}, Hours { from: -5, to: 55 })) == rows_at([0, 10, 20, 50])
  expect kept(Hours { from: 49 }) == rows_at([20, 50])
  expect kept(Hours { to: 1 }) == rows_at([0, 10])
}

test "hours that only touch the forecasts don't overlap them" {
  ensemble = rows_at([0, 10])
  expect not each(Hours { to: -1 }, Hours { to: 0 }, Hours { from: 10 }).overlap(ensemble)
  expect Hours { to: 1 }.overlap(ensemble) and Hours { from: 9 }.overlap(ensemble)
}

test "a performance that only touches the hours shares a moment with them" {
  (start, length) = (each(0..=8), each(1..=8))
  minutes = List.filled_by(length + 1, offset => start + offset)
  expect Hours { from: 3, to: 5 }.share_a_moment_with(show(start, start + length))
    == minutes.any(minute => 3 <= minute <= 5)
}

test "the hours have to be times, in order" with scenarios {
  option = each("--from", "--to")
  for bad in [
    "",
    "12:00",
    "2027-07-17",
    "2027-07-17 12:00Z",
    "2027-07-17 12:00:30",
    "2027-02-30 12:00",
  ] {
    expect option_problem("{option} '{bad}'").contains("{option} isn't a local time")
  }

  expect option_problem(between("12:00", each("12:00", "11:59")))
    .contains("--from has to be before --to")
}

test "the hours have to share more than a moment with the forecasts" with scenarios {
  options = each(
    "--from '2027-07-18 06:00' --to '2027-07-18 10:00'",
    "--from '2027-07-18 06:01'",
    "--to '2027-07-17 10:00'",
    between("08:00", "09:00"),
  )

  expect option_problem(options).contains("which run from 2027-07-17 10:00 to 2027-07-18 06:00")
}

test "a mistake outside the hours is still refused" with scenarios {
  (wind, shows) = each(
    ("{wind_with_one_gust}2027-07-20 12:00,1,999,3", "{choir_in_the_gust}"),
    ("{wind_with_one_gust}", "{choir_in_the_gust}Late,2027-07-20 12:00,2027-07-20 11:00"),
  )

  expect run_on(wind, shows, between("12:00", "13:00")).refusal(1).contains(": line ")
}

// Returns what a file would hold if the rows that the hours don't need were deleted by hand.
fn cut_by_hand(ensemble: Ensemble, hours: Hours) -> Ensemble {
  var times = copy ensemble.times, forecasts = copy ensemble.forecasts
  (from, to) = ends_of(hours)
  while times[1] <= from {
    times.remove(0)
    for edit forecast in forecasts { forecast.speeds.remove(0) }
  }

  while times[times.size - 2] >= to {
    _ = times.pop()
    for edit forecast in forecasts { _ = forecast.speeds.pop() }
  }

  Ensemble { times, forecasts }
}

test "the hours draw what a file of just their rows would, and count from the whole file" (
  seed: u8,
) {
  var rng = random.new(seed)
  festival = any_festival(seed)
  hours = festival.any_hours(edit rng)
  Festival { ensemble, performances, wind_limit, max_step } = copy festival
  outlook = festival.outlook(hours)
  expect Outlook { ..outlook, risks: [], outside: 0 }
    == Outlook { ..Outlook(cut_by_hand(ensemble, hours), [], wind_limit, max_step), hours }

  (from, to) = ends_of(hours)
  within = festival.outlook().risks
    .filter(risk => not (risk.performance.end < from or risk.performance.start > to))
  expect outlook.risks.map(risk => (risk.performance, risk.coverage, risk.over))
    == within.map(risk => (risk.performance, risk.coverage, risk.over))
  expect outlook.outside == performances.size - within.size

  // A panel's share is what a file of just its forecasts would count.
  for place, panel in outlook.panels {
    names = panel.group.forecasts.map(forecast => forecast.name)
    forecasts = ensemble.forecasts.filter(forecast => names.has(forecast.name))
    alone =
      Outlook(Ensemble { ..ensemble, forecasts }, within.map(risk => risk.performance), wind_limit)
    expect outlook.risks.map(risk => risk.over_by_panel[place])
      == alone.risks.map(risk => risk.over)
  }
}

// Returns a panel's central forecast, and the names in its ranking.
fn story_of(panel: Section) -> (Text, Text) {
  names = panel.words_in("entry").filter(words => words[0] is 'a' | 'b')
  (panel.caption().central, names.sorted().join(" "))
}

test "the hours show the day's two stories, and count from readings that aren't drawn"
    with scenarios {
  expect run_on(wind_day_and_night, shows_day_and_night).page().panels.size == 1

  page = run_on(wind_day_and_night, shows_day_and_night, between("10:30", "17:30")).page()
  [first, second] = page.panels else panic("two panels")
  expect page.header_times().drawn
    == "From Saturday 17 July 2027 at 10:00 to Saturday 17 July 2027 at 18:00"
  expect story_of(first) == ("a3", "a1 a2 a3 a4 a5")
    and story_of(second) == ("b3", "b1 b2 b3 b4 b5")
  expect page.shapes().all(shape => shape.class != "hole")
  expect page.names() == ["Choir", "Brass", "Marathon"]
  expect page.risks.words_in("tally") == ["5 of 10", "5 of 10", "3 of 10"]
  expect page.risks.shapes
      .filter(shape => shape.class.starts_with("tinted"))
      .map(bar => bar.tooltip)
    == ["Group A: 5 of 5", "Group B: 5 of 5", "Group A: 2 of 5", "Group B: 1 of 5"]
  expect page.risks.words_in("risks").has("3 other performances are outside the chosen hours")
}

test "without --to, the hours run on past the forecasts" with scenarios {
  page = run_on(wind_day_and_night, shows_day_and_night, "--from '2027-07-17 22:00'").page()
  panel = page.only_panel()
  expect page.header_times().drawn
    == "From Saturday 17 July 2027 at 22:00 to Sunday 18 July 2027 at 06:00"
  expect story_of(panel).0 == "b3"
  expect panel.shapes_of("polygon", "hole").map(hole => hole.attributes["points"])
    == ["472.5,34 1050,34 1050,434 472.5,434"]
  expect page.names() == ["Marathon", "Ferry", "Breakfast"]
  expect page.risks.words_in("tally") == ["3 of 10", "4 of 10", "unknown: outside the forecast"]
  expect page.risks.words_in("risks").has("3 other performances are outside the chosen hours")
}

test "without --from, the hours begin before the forecasts" with scenarios {
  page = run_on(wind_day_and_night, shows_day_and_night, "--to ' 2027-07-17T23:00:00'").page()
  expect page.names() == ["Dawn", "Choir", "Brass", "Marathon", "Ferry"]
  expect page.risks.words_in("risks").has("1 other performance is outside the chosen hours")
}

test "hours inside a hole draw the hole, even with no performances" with scenarios {
  page = run_on(wind_with_hole, shows_around_hole, between("13:10", "13:20")).page()
  expect page.only_panel().shapes_of("polygon", "hole").size == 1
  expect page.risks.words_in("risks") == [
    "No performances",
    "Forecasts over the limit of 15 m/s",
    "6 other performances are outside the chosen hours",
  ]
}

const wind_stormy_only_at_first = """
  time,m1
  2027-07-17 12:00,20
  2027-07-17 15:00,5
  2027-07-17 18:00,5

  """

const shows_in_storm_and_calm = """
  name,start,end
  Brass,2027-07-17 12:15,2027-07-17 12:45
  Tides,2027-07-17 15:30,2027-07-17 16:00
  """

test "the header gives the chosen hours, below those that are drawn" with scenarios {
  page = run_on(
    wind_stormy_only_at_first,
    shows_in_storm_and_calm,
    "{between("14:00", "17:00")} --brief",
  ).page()
  expect page.header_times() == HeaderTimes {
    drawn: "From Saturday 17 July 2027 at 12:00 to Saturday 17 July 2027 at 18:00",
    chosen: "Chosen hours: from Saturday 17 July 2027 at 14:00 to Saturday 17 July 2027 at 17:00",
  }

  expect page.row_words() == []
  expect page.heading_lines() == [
    "Performances",
    "1 clear performance is not listed",
    "1 other performance is outside the chosen hours",
  ]
}

test "with --to alone, the header says what the hours run up to" with scenarios {
  page =
    run_on(wind_stormy_only_at_first, shows_in_storm_and_calm, "--to '2027-07-17 15:15'").page()
  expect page.header_times() == HeaderTimes {
    drawn: "From Saturday 17 July 2027 at 12:00 to Saturday 17 July 2027 at 18:00",
    chosen: "Chosen hours: up to Saturday 17 July 2027 at 15:15",
  }

  expect page.row_words() == ["Brass", "1 of 1"]
  expect page.heading_lines() == ["Performances", "1 other performance is outside the chosen hours"]
}

test "the chosen hours are as they were given, however far beyond the forecasts" with scenarios {
  options = "--from '0001-01-01 00:00' --to '9999-12-31 23:59'"
  expect run_on(wind_stormy_only_at_first, shows_in_storm_and_calm, options)
      .page()
      .header_times().chosen
    == "Chosen hours: from Monday 1 January 0001 at 00:00 to Friday 31 December 9999 at 23:59"
}

// Reads a time such as "Thursday 1 January 1970 at 14:00", on that day or the one before or after.
fn read_long_time(words: Str) -> Int {
  days: List<Text> = [
    "Wednesday 31 December 1969",
    "Thursday 1 January 1970",
    "Friday 2 January 1970",
  ]
  (day, some(clock)) = words.cut_text(" at ") else panic("'{words}' has no time of day")
  place = days.find(day) else panic("'{day}' isn't one of the days")
  (place - 1) * 24 * 60 + minute_of_day(clock)
}

// Returns the hours that a reader of the header would take for the chosen ones.
fn hours_in(header: Section) -> Hours {
  [_, drawn, chosen] = header.shapes else return Hours {}
  expect chosen.number("x") == drawn.number("x") and chosen.number("y") > drawn.number("y")
  if chosen.words.strip_prefix("Chosen hours: up to ") is some(to) {
    return Hours { to: read_long_time(to) }
  }

  times =
    chosen.words.strip_prefix("Chosen hours: from ") else panic("'{chosen.words}' isn't hours")
  (from, some(to)) = times.cut_text(" to ") else return Hours { from: read_long_time(times) }
  Hours { from: read_long_time(from), to: read_long_time(to) }
}

test "the header gives just the hours that were chosen, and so which performances are outside" (
  seed: u16,
) {
  plan = any_plan(seed)
  page = page_of(plan.festival.outlook(plan.hours))
  hours = hours_in(page.header)
  expect hours == plan.hours
  expect page.header.shapes.size == if hours == (Hours {}) { 2 } else { 3 }
  (from, to) = ends_of(hours)
  expect page.rows().map(row => row[0].words)
    == plan.festival.performances
      .filter(show => from <= show.end and show.start <= to)
      .map(show => show.name)
}
