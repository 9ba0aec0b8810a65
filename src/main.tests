// These tests run the real main on a simulated machine.
import server/scenarios { CommandResult, check_all_or_nothing, read_file, run_command, write_file }
import ./helpers/command { Run, run_on }
import ./helpers/fixtures { any_festival, clock_time }
import ./helpers/legibility { illegible_words }
import ./helpers/looks { read_style_sheet }
import ./helpers/picture { read_page }
import ./helpers/samples {
  choir_alone, choir_in_the_gust, shows_past_the_end, wind_in_two_groups, wind_with_one_gust,
}

// Only this module can name main, so every test of the command starts here.
pub fn with_files(wind: [u8], shows: [u8], scene: fn()) {
  scenarios.run(main, autostart: false, files: [("wind.csv", wind), ("shows.csv", shows)], scene)
}

fn with_tool(scene: fn()) { with_files(wind_with_one_gust, choir_in_the_gust, scene) }

test "the chart is printed" with scenarios {
  with_tool(() => {
    result = run_command("wind.csv shows.csv --limit 15 --unit knots")
    expect result.exit_code == 0 and result.stderr == ""
    expect result.stdout.starts_with("<svg ") and result.stdout.ends_with("</svg>\n")
    expect result.stdout.contains(">Most central: middle<")
    expect result.stdout.contains(">peaks at 12 knots<")
  })
}

test "a bad or missing file is named" with scenarios {
  with_tool(() => {
    write_file("empty.csv", "")
    expect run_command("wind.csv empty.csv -l 15")
      == CommandResult { exit_code: 1, stderr: "windbox: empty.csv: it's empty\n" }
    expect run_command("x shows.csv -l 15")
      == CommandResult { exit_code: 2, stderr: "windbox: x: no such file or folder\n" }
  })
}

test "999 isn't read as a wind, though 99.9 is" with scenarios {
  wind = """
    time,m1,m2,m3
    2027-07-17 12:00,5,5,5
    2027-07-17 13:00,99.9,5,5
    2027-07-17 14:00,5,999,5

    """
  expect run_on(wind, choir_in_the_gust).refusal(1)
    == "windbox: wind.csv: line 4: m2 has '999', not a speed from 0 to 998.999\n"
}

test "a limit can be higher than any reading" with scenarios {
  with_tool(() => {
    expect run_command("wind.csv shows.csv -l 999.999").exit_code == 0
  })
}

test "the limit has to be given, and to be a speed" with scenarios {
  option = each("", "-l -3", "-l 1000", "-l 15.0001")
  with_tool(() => {
    result = run_command("wind.csv shows.csv {option}")
    expect result.exit_code == 2 and result.stdout == "" and result.stderr.contains("--limit")
  })
}

test "--out saves what would have been printed" with scenarios {
  with_tool(() => {
    expect run_command("wind.csv shows.csv -l 15 -o chart.svg") == CommandResult {}
    expect read_file("chart.svg") == run_command("wind.csv shows.csv -l 15").stdout
    expect run_command("wind.csv shows.csv -l 15 -o nowhere/chart.svg").exit_code == 3
  })
}

test "--out never replaces an input" with scenarios {
  out = each("wind.csv", "./shows.csv")
  with_tool(() => {
    expect run_command("wind.csv shows.csv -l 15 -o {out}")
      == CommandResult { exit_code: 2, stderr: "windbox: --out is one of the inputs\n" }
    expect read_file("wind.csv") == wind_with_one_gust
      and read_file("shows.csv") == choir_in_the_gust
  })
}

test "whatever fails, a saved chart is whole" with scenarios {
  with_tool(() => check_all_or_nothing("wind.csv shows.csv -l 15 -o chart.svg"))
}

const storms = embed "../test/storms/"

// Charts one of the files in test/storms, and returns its count and then each panel's size, central
// forecast and difference from the rest.
fn storm_summary(file: Str) -> List<Text> {
  (_, wind) = storms.first_where(((name, _)) => name == file) else panic("the file is there")
  page = run_on(wind, "name,start,end\nHeadliner,2027-07-17 15:00,2027-07-17 16:00\n").page()
  var summary = page.risks.words_in("tally")
  for caption in page.panels.map(panel => panel.caption()) {
    summary.push(caption.share.cut(',').0)
    summary.push("Most central: {caption.central}")
    summary.extend(caption.differences.last_items(1))
  }

  summary
}

test "a storm that may miss has its own panel" with scenarios {
  expect storm_summary("may_miss.csv") == [
    "3 of 10",
    "5 of 10",
    "Most central: calm3",
    "from the rest by about 6.78 m/s",
    "5 of 10",
    "Most central: storm3",
    "from the rest by about 6.78 m/s",
  ]
  expect storm_summary("may_miss_fifty.csv") == [
    "13 of 50",
    "30 of 50",
    "Most central: calm29",
    "from the rest by about 4.57 m/s",
    "20 of 50",
    "Most central: storm12",
    "from the rest by about 4.57 m/s",
  ]
}

test "the step up to the storms has to be more than their peaks differ" with scenarios {
  expect storm_summary("step_equals_spread.csv") == ["2 of 10", "10 of 10", "Most central: calm1"]
  expect storm_summary("step_just_wider.csv") == [
    "2 of 10",
    "5 of 10",
    "Most central: calm1",
    "from the rest by about 5.56 m/s",
    "5 of 10",
    "Most central: storm3",
    "from the rest by about 5.56 m/s",
  ]
}

test "the step between peaks has to be more than 1" with scenarios {
  expect storm_summary("step_just_over_one.csv") == [
    "0 of 10",
    "5 of 10",
    "Most central: calm1",
    "from the rest by about 0.53 m/s",
    "5 of 10",
    "Most central: breeze1",
    "from the rest by about 0.53 m/s",
  ]

  // Its peaks are 6, 7 and 8.
  summary = storm_summary("calm_whole_numbers.csv")
  expect summary[..2] == ["0 of 50", "50 of 50"] and summary.size == 3
}

test "storms that are too scattered or too few share the calm panel" with scenarios {
  expect storm_summary(each("scattered_hours.csv", "four_storms.csv"))
    == ["2 of 10", "10 of 10", "Most central: calm3"]
}

test "groups that are found by their curves give their closest pair" with scenarios {
  expect storm_summary("early_and_late.csv") == [
    "0 of 10",
    "5 of 10",
    "Most central: early3",
    "from the rest by 8.51 m/s or more",
    "5 of 10",
    "Most central: late3",
    "from the rest by 8.51 m/s or more",
  ]
}

// Writes a time on the last day of 1969 or the first of 1970.
fn written(minute: Minute) -> Text {
  "{if minute < 0 { "1969-12-31" } else { "1970-01-01" }} {clock_time(minute)}"
}

test "the chart is of just what the files and options say" (seed: u8) with scenarios {
  festival = any_festival(seed)
  forecasts = festival.ensemble.forecasts
  var wind = "time,{forecasts.map(forecast => forecast.name).join(",")}\n"
  for step, minute in festival.ensemble.times {
    wind.add("{written(minute)},{forecasts.map(forecast => "{forecast.speeds[step]}").join(",")}\n")
  }

  // The latest comes first in the file.
  var shows = "end,name,start\n"
  for show in festival.performances.sorted_by(show => -show.start) {
    shows.add("{written(show.end)},{show.name},{written(show.start)}\n")
  }

  with_files(wind, shows, () => {
    options = "--limit {festival.wind_limit} --unit mph --max-step {festival.max_step}"
    expect run_command("wind.csv shows.csv {options}")
      == CommandResult { stdout: chart.draw(festival.outlook(), "mph") }
  })
}

test "forecasts whose names end alike get different labels" with scenarios {
  ecmwf = "ecmwf_ensemble_member_01,ecmwf_ensemble_member_02,ecmwf_ensemble_member_03"
  wind = """
    time,{ecmwf},icon_ensemble_member_01,icon_ensemble_member_02
    2027-07-17 12:00,4,5,6,7,8
    2027-07-17 13:00,4,5,6,7,8

    """
  panel = run_on(wind, choir_in_the_gust).page().only_panel()
  expect panel.words_in("entry").filter(words => words.contains("member"))
    == ["…le_member_03", "#2 …member_02", "#4 …member_01", "#1 …member_01", "#5 …member_02"]
  expect panel.caption().central == "…ble_member_03"
}

test "groups that differ by 2.996 aren't said to differ by 3.00 or more" with scenarios {
  [first, second] =
    run_on(wind_in_two_groups, shows_past_the_end).page().panels else panic("two panels")
  for panel in [first, second] {
    expect panel.caption().differences
      == ["from each other by about 0.00,", "from the rest by 2.99 m/s or more"]
  }
}

test "a saved chart tells its groups apart, and an unknown slot from a clear one" with scenarios {
  picture = run_on(wind_in_two_groups, shows_past_the_end).picture()
  (sheet, page) = (read_style_sheet(picture), read_page(picture))
  [first, second] = page.panels else panic("two panels")
  risks = page.risks
  expect page.verdicts() == [("clear", "0 of 10"), ("unknown", "unknown: only partly forecast")]
  expect sheet.look_of(risks.mark("clear")).is_unlike(sheet.look_of(risks.mark("unknown")))
  expect sheet.look_of(first.mark("central")).is_unlike(sheet.look_of(second.mark("central")))
  expect [first, second].all(panel => sheet.look_of(panel.mark("limit")).has_line())
}

test "the legend's thick line is the most central, and its dotted one the average" with scenarios {
  picture = run_on(wind_in_two_groups, shows_past_the_end).picture()
  (sheet, legend) = (read_style_sheet(picture), read_page(picture).legend)
  lines = legend.shapes.filter(shape => shape.tag == "polyline").map(line => sheet.look_of(line))
  central = sheet.look_of(legend.sample_beside("most central forecast"))
  average = sheet.look_of(legend.sample_beside("average of all forecasts"))
  expect central.pattern is :solid
    and lines.filter(line => line.width >= central.width) == [central]
  expect lines.filter(line => line.pattern is :dotted) == [average]
}

test "ditto marks in a schedule are refused, and don't swallow a performance" with scenarios {
  wind = "time,m1\n2027-07-17 10:00,5\n2027-07-17 11:00,5\n2027-07-17 12:00,20\n"
  shows = """
    name,start,end,stage
    Opening,2027-07-17 10:00,2027-07-17 10:15,Main
    Choir,2027-07-17 10:30,2027-07-17 11:00,"
    Brass,2027-07-17 11:30,2027-07-17 12:00,"

    """
  message = run_on(wind, shows, "--brief").refusal(1)
  expect message.starts_with("windbox: shows.csv: line 3: ") and message.contains("stray quote")
}

test "a column for the mean is refused, and doesn't become the central line" with scenarios {
  wind = """
    time,a,b,c,ENS_Mean
    2027-07-17 10:00,5,5,5,5
    2027-07-17 11:00,20,5,5,10
    2027-07-17 12:00,5,20,5,10
    2027-07-17 13:00,5,5,20,10
    2027-07-17 14:00,5,5,5,5

    """
  expect run_on(wind, choir_alone).refusal(1)
    == "windbox: wind.csv: line 1: 'ENS_Mean' is named like "
      + "an average. Remove that column, or rename it if it's a real forecast\n"
}

test "forecasts with no last line end get a warning, and the same chart" with scenarios {
  wind = "time,m1,m2,m3\n2027-07-17 10:00,5,5,5\n2027-07-17 11:00,5,5,1"
  whole = run_on("{wind}\n", choir_alone).picture()
  expect read_page(whole).row_words() == ["Choir", "0 of 3"]
  warning = "line 3: warning: the last row has no line end, so the file may be cut short"
  expect run_on(wind, choir_alone)
    == Run { ending: CommandResult { stderr: "windbox: wind.csv: {warning}\n" }, saved: whole }
}

test "whole files get no warning, with quoted cells and 'mean' early in a name" with scenarios {
  wind = "time,mean_wind_01,mean_wind_02,mean_wind_03\r\n2027-07-17 10:00,5,6,7\r\n"
    + "2027-07-17 11:00,5,6,7\r\n2027-07-17 12:00,5,6,20\r\n"
  shows = "name,start,end,stage\n\"Choir, Junior\",2027-07-17 10:30,2027-07-17 11:00,\"\"\"\"\n"
    + "Brass,2027-07-17 11:30,2027-07-17 12:00,\"\"\"\""
  page = run_on(wind, shows).page()
  expect page.header_times().chosen is none
  expect page.row_words() == ["Choir, Junior", "0 of 3", "Brass", "1 of 3"]
  expect page.only_panel().caption().central == "mean_wind_02"
}

// Nothing shows that a file was cut between its rows, or in what follows the last.
test "forecasts that are cut at any byte of a row are refused, or warned of" with scenarios {
  line_end = each("\n", "\r\n")
  rows: List<Text> = [
    "time,m1,m2",
    "2027-07-17 10:00,5,5",
    "",
    "2027-07-17 11:00,5,16.4",
    "2027-07-17 12:00,5,\"16.4\"",
    "2027-07-17 13:00,5,1.64e1 ",
    ",,",
  ]

  whole = rows.map(row => "{row}{line_end}").join("")
  with_tool(() => {
    for size in 0..=whole.size {
      write_file("wind.csv", whole[..size])
      result = run_command("wind.csv shows.csv --limit 15")
      lines = whole[..size].split('\n').list()
      if result.exit_code != 0 {
        expect result.exit_code == 1 and result.stdout == ""
        expect lines.size <= 4 or not lines[lines.size - 1].is_empty()
      } else if lines[lines.size - 1].starts_with("2027") {
        expect result.stderr.starts_with("windbox: wind.csv: line {lines.size}: ")
        expect result.stderr.contains("cut short")
        write_file("wind.csv", "{whole[..size]}{line_end}")
        expect run_command("wind.csv shows.csv --limit 15")
          == CommandResult { stdout: result.stdout }
      } else {
        expect result.stderr == ""
      }
    }
  })
}

// Hourly readings from 10:00, for five forecasts whose names are numbered after `prefix`.
fn five_members(prefix: Str, rows: [Str]) -> Text {
  var wind = "time,{List.filled_by(5, index => "{prefix}0{index + 1}").join(",")}\n"
  for hour, row in rows { wind.add("2027-07-17 {10 + hour}:00,{row}\n") }
  wind
}

test "long names in capitals keep clear of their scores" with scenarios {
  wind = five_members("ECMWF_MEMBER_", ["5,6,7,8,9", "5,6,7,8,9", "5,6,7,8,9"])
  picture = run_on(wind, choir_alone).picture()
  expect illegible_words(picture) == []
  expect read_page(picture)
      .only_panel()
      .words_in("entry")
      .map(words => words.last_bytes(5))
      .join(" ")
    == "1 67% ER_03 2 50% ER_02 3 50% ER_04 4 0% ER_01 5 0% ER_05"
}

test "a stray's name, the word 'stray' and its score keep clear of each other" with scenarios {
  wind = five_members("ECMWF_ENS_MEMBER_", ["5,5,5,5,5", "5,5,5,5,20", "5,5,5,5,5"])
  picture = run_on(wind, choir_alone).picture()
  page = read_page(picture)
  expect illegible_words(picture) == []
  expect page.only_panel().words_in("entry").map(words => words.last_bytes(5)).join(" ")
    == "1 100% ER_01 2 100% ER_02 3 100% ER_03 4 100% ER_04 5 50% stray ER_05"
  expect page.row_words() == ["Choir", "1 of 5"]
}

test "two strays that peak an hour apart don't have their names overlap" with scenarios {
  var rows = List.filled(13, "5,5,5,5,5"[..])
  (rows[4], rows[5]) = ("5,5,5,20,5", "5,5,5,5,20")
  expect illegible_words(run_on(five_members("ECMWF_ENS_", rows), choir_alone).picture()) == []
}

test "a caption can be read to its end, with the unit spelled out" with scenarios {
  picture = run_on(wind_in_two_groups, shows_past_the_end, "--unit 'kilometres per hour'").picture()
  expect illegible_words(picture) == []
  expect read_page(picture).panels[0]
    .caption().differences
    .join(" ")
    .ends_with("from the rest by 2.99 kilometres per hour or more")
}

test "a performance's name in capitals isn't hidden by its slot" with scenarios {
  shows = "name,start,end\nWOMAD WORLD DRUMMERS WARM-UP,2027-07-17 12:00,2027-07-17 12:30\n"
  expect illegible_words(run_on(wind_with_one_gust, shows).picture()) == []
}
