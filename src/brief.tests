// --brief: which rows are dropped, the lines that count them, and what stays the same.
import server/scenarios { run_command }
import ./helpers/charts { page_of }
import ./helpers/command { between, option_problem, run_on }
import ./helpers/fixtures { any_plan, at_times, ends_of, show }
import ./helpers/picture { Page, Shape }
import ./helpers/samples { shows_around_hole, wind_with_hole }
import ./main { with_files }
import ./outlook { Outlook }

test "--brief is in the help, and takes no value" with scenarios {
  with_files("", "", () => { expect run_command("--help").stdout.contains("--brief") })
  expect option_problem("--brief={each("yes", "true", "false")}").contains("--brief")
}

// At 11:00, m2 only reaches the limit.
const wind_with_two_storms = """
  time,m1,m2,m3
  2027-07-17 10:00,5,5,5
  2027-07-17 11:00,5,15,5
  2027-07-17 12:00,5,5,5
  2027-07-17 13:00,5,5,5
  2027-07-17 14:00,5,5,5
  2027-07-17 15:00,20,20,5
  2027-07-17 16:00,20,20,5
  2027-07-17 17:00,5,5,5
  2027-07-17 18:00,5,5,5
  2027-07-17 19:00,5,5,20
  2027-07-17 20:00,5,5,5

  """

const shows_two_of_five_in_storms = """
  name,start,end
  Choir,2027-07-17 10:30,2027-07-17 11:30
  Brass,2027-07-17 13:00,2027-07-17 14:00
  Tides,2027-07-17 15:00,2027-07-17 16:00
  Orchard,2027-07-17 17:00,2027-07-17 18:00
  Ferry,2027-07-17 18:30,2027-07-17 19:30
  """

fn page_of_five_shows(options: Str, limit: Int = 15) -> Page {
  run_on(wind_with_two_storms, shows_two_of_five_in_storms, options, limit).page()
}

test "--brief counts the clear performances in one line, and still shades them" with scenarios {
  page = page_of_five_shows("--brief")
  expect page.heading_lines() == ["Performances", "3 clear performances are not listed"]
  expect page.row_words() == ["Tides", "2 of 3", "Ferry", "1 of 3"]
  expect page.only_panel().shapes_of("rect", "performance").size == 5
}

test "without --brief, every performance has a row, above the same panel" with scenarios {
  (full, brief) = (page_of_five_shows(""), page_of_five_shows("--brief"))
  expect full.heading_lines() == ["Performances"]
  expect full.names() == ["Choir", "Brass", "Tides", "Orchard", "Ferry"]
  expect full.legend.bottom > brief.legend.bottom
  expect full.only_panel().shapes == brief.only_panel().shapes
}

test "the heading stays if --brief leaves no row" with scenarios {
  page = page_of_five_shows("--brief", limit: 20)
  expect page.heading_lines() == ["Performances", "5 clear performances are not listed"]
  expect page.row_words() == []
}

test "--brief changes nothing if no performance is clear" with scenarios {
  page = page_of_five_shows("--brief", limit: 4)
  expect page.heading_lines() == ["Performances"] and page == page_of_five_shows("", limit: 4)
  expect page.risks.words_in("tally") == ["3 of 3", "3 of 3", "3 of 3", "3 of 3", "3 of 3"]
}

test "a clear performance outside the hours is only counted as outside them" with scenarios {
  page = page_of_five_shows("--brief {between("14:30", "20:00")}")
  expect page.names() == ["Tides", "Ferry"]
  expect page.heading_lines() == [
    "Performances",
    "1 clear performance is not listed",
    "2 other performances are outside the chosen hours",
  ]
}

test "a suggested slot keeps away from performances that have no row" with scenarios {
  page = page_of_five_shows("--brief {between("10:00", "20:00")} --suggest")
  expect page.heading_lines() == ["Performances", "3 clear performances are not listed"]
  expect page.row_words() == [
    "Tides",
    "2 of 3",
    "move to Sat 17 Jul, 11:45 to 12:45: 0 of 3",
    "Ferry",
    "1 of 3",
    "no calmer slot",
  ]
}

test "a brief chart of no performances has no line under its heading" with scenarios {
  page = run_on(wind_with_two_storms, "name,start,end\n", "--brief").page()
  expect page.heading_lines() == ["No performances"]
}

test "--brief keeps the row of a performance in a hole, unless --max-step allows it"
    with scenarios {
  page = run_on(wind_with_hole, shows_around_hole, "--brief").page()
  expect page.heading_lines() == ["Performances", "2 clear performances are not listed"]
  expect page.row_words()[..2] == ["Tides", "unknown: hole in the readings"]

  allowed = run_on(wind_with_hole, shows_around_hole, "--brief --max-step 181").page()
  expect allowed.heading_lines() == ["Performances", "3 clear performances are not listed"]
  expect allowed.names() == ["Orchard", "Parade", "Ferry"]
}

test "a brief chart never counts a performance as clear unless it's wholly covered" {
  calm = at_times([0, 60, 300], [[1, 1, 1]])
  shows = [show(-30, 30), show(0, 60), show(100, 200), show(400, 500)]
  page = page_of(Outlook(calm, shows, 15), is_brief: true)
  expect page.heading_lines() == ["Performances", "1 clear performance is not listed"]
  expect page.risks.words_in("tally") == [
    "unknown: only partly forecast",
    "unknown: hole in the readings",
    "unknown: outside the forecast",
  ]
}

// Returns a plan's full page and its brief one, both with suggestions.
fn full_and_brief(seed: Int) -> (Page, Page) {
  plan = any_plan(seed)
  outlook = plan.outlook()
  (page_of(outlook), page_of(outlook, is_brief: true))
}

// Whether a row gives a bare count of 0, as in "0 of 50".
fn says_clear(row: [Shape]) -> Bool { row.any(shape => shape.words.starts_with("0 of ")) }

// Returns where each row's name is, and then the bottom of their block.
fn row_edges(page: Page) -> List<F64> {
  page.rows().map(row => row[0].number("y")) + [page.risks.bottom - page.risks.top]
}

// Returns the shape with its heights measured from `top`, so that a row that has moved is equal.
fn Shape.measured_from(self, top: F64) -> Shape {
  var moved = copy self
  places = @points().map(((x, y)) => "{x.to_fixed(1)},{(y - top).to_fixed(1)}")
  moved.attributes["points"] = places.join(" ")
  _ = moved.attributes.swap_remove("y")
  moved
}

test "a brief chart has just the rows that aren't clear, as they were, and closed up" (seed: u16) {
  (full, brief) = full_and_brief(seed)
  (full_rows, rows) = (full.rows(), brief.rows())
  (full_edges, edges) = (row_edges(full), row_edges(brief))
  kept = List.filled_by(full_rows.size, at => at).filter(at => not says_clear(full_rows[at]))
  expect rows.size == kept.size
  for index, at in kept {
    expect rows[index].map(shape => shape.measured_from(edges[index]))
      == full_rows[at].map(shape => shape.measured_from(full_edges[at]))
  }

  // A clear row is 38 high, and the line that stands for them all is 18.
  (line, dropped) =
    (if kept.size < full_rows.size { 18.0 } else { 0.0 }, full_rows.size - kept.size)
  for index, at in kept {
    expect edges[index] == full_edges[at] + line - 38.0 * F64(at - index)
  }

  expect edges[kept.size] == full_edges[full_rows.size] + line - 38.0 * F64(dropped)
}

test "each performance has a row, or is counted in just one line under the heading" (seed: u16) {
  (plan, (full, brief)) = (any_plan(seed), full_and_brief(seed))
  shows = plan.festival.performances
  (from, to) = ends_of(plan.hours)
  outside = shows.count(show => show.end < from or to < show.start)
  for (page, clear) in [(full, 0), (brief, full.rows().count(row => says_clear(row)))] {
    var lines = List<Text>()
    if clear == 1 { lines.push("1 clear performance is not listed") }
    if clear > 1 { lines.push("{clear} clear performances are not listed") }
    if outside == 1 {
      lines.push("1 other performance is outside the chosen hours")
    }

    if outside > 1 {
      lines.push("{outside} other performances are outside the chosen hours")
    }

    heading = if outside == shows.size { "No performances" } else { "Performances" }
    headings: List<Text> = [heading, "Forecasts over the limit of 15 m/s"]
    expect page.risks.words_in("risks") == headings + lines
    expect page.rows().size + clear + outside == shows.size
  }
}

test "a brief chart has the same header, panels and legend" (seed: u16) {
  (full, brief) = full_and_brief(seed)
  [full_blocks, brief_blocks] = [full, brief].map(page => {
    page.sections()
      .filter(section => section.class != "risks")
      .map(section => (section.class, section.shapes, section.bottom - section.top))
  }) else panic("there are two")

  expect brief_blocks == full_blocks
}

test "the brief charts that are read back drop rows beside every kind that stays" {
  pages = List
    .filled_by(256, seed => full_and_brief(seed).1.risks)
    .map(risks => risks.shapes.map(shape => shape.words).join("\n"))
  shortened = pages.filter(words => words.contains("not listed"))
  expect pages.size - shortened.size >= 10
  expect shortened.count(words => not words.contains("Show ")) >= 10
  for kind in ["outside the chosen hours", "unknown", "at least", "move to", "no calmer slot"] {
    expect shortened.count(words => words.contains(kind)) >= 5
  }
}
