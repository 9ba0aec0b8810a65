// These tests run the real main on a simulated machine.
import server/scenarios { CommandResult, check_all_or_nothing, read_file, run_command, write_file }
import ./helpers/command { run_on }
import ./helpers/fixtures { any_festival, clock_time }
import ./helpers/legibility { illegible_words }
import ./helpers/picture { read_page }
import ./helpers/samples {
  choir_alone, choir_in_the_gust, shows_past_the_end, wind_in_two_groups, wind_with_one_gust,
}

// Only this module can name main, so every test of the command starts here.
pub fn with_files(wind: [u8], shows: [u8], scene: fn()) {
  scenarios.run(main, autostart: false, files: [("wind.csv", wind), ("shows.csv", shows)], scene)
}

fn with_tool(scene: fn()) { with_files(wind_with_one_gust, choir_in_the_gust, scene) }

test "the chart is printed" with scenarios {
  with_tool(() => {
    result = run_command("wind.csv shows.csv --limit 15 --unit knots")
    expect result.exit_code == 0 and result.stderr == ""
    expect result.stdout.starts_with("<svg ") and result.stdout.ends_with("</svg>\n")
    expect result.stdout.contains(">Most central: middle<")
    expect result.stdout.contains(">peaks at 12 knots<")
  })
}

test "a bad or missing file is named" with scenarios {
  with_tool(() => {
    write_file("empty.csv", "")
    expect run_command("wind.csv empty.csv -l 15")
      == CommandResult { exit_code: 1, stderr: "windbox: empty.csv: it's empty\n" }
    expect run_command("x shows.csv -l 15")
      == CommandResult { exit_code: 2, stderr: "windbox: x: no such file or folder\n" }
  })
}

test "a limit can be higher than any reading" with scenarios {
  with_tool(() => {
    expect run_command("wind.csv shows.csv -l 999.999").exit_code == 0
  })
}

test "the limit has to be given, and to be a speed" with scenarios {
  option = each("", "-l -3", "-l 1000", "-l 15.0001")
  with_tool(() => {
    result = run_command("wind.csv shows.csv {option}")
    expect result.exit_code == 2 and result.stdout == "" and result.stderr.contains("--limit")
  })
}

test "--out saves what would have been printed" with scenarios {
  with_tool(() => {
    expect run_command("wind.csv shows.csv -l 15 -o chart.svg") == CommandResult {}
    expect read_file("chart.svg") == run_command("wind.csv shows.csv -l 15").stdout
    expect run_command("wind.csv shows.csv -l 15 -o nowhere/chart.svg").exit_code == 3
  })
}

test "--out never replaces an input" with scenarios {
  out = each("wind.csv", "./shows.csv")
  with_tool(() => {
    expect run_command("wind.csv shows.csv -l 15 -o {out}")
      == CommandResult { exit_code: 2, stderr: "windbox: --out is one of the inputs\n" }
    expect read_file("wind.csv") == wind_with_one_gust
      and read_file("shows.csv") == choir_in_the_gust
  })
}

test "whatever fails, a saved chart is whole" with scenarios {
  with_tool(() => check_all_or_nothing("wind.csv shows.csv -l 15 -o chart.svg"))
}

// Writes a time on the last day of 1969 or the first of 1970.
fn written(minute: Minute) -> Text {
  "{if minute < 0 { "1969-12-31" } else { "1970-01-01" }} {clock_time(minute)}"
}

test "the chart is of just what the files and options say" (seed: u8) with scenarios {
  festival = any_festival(seed)
  forecasts = festival.ensemble.forecasts
  var wind = "time,{forecasts.map(forecast => forecast.name).join(",")}\n"
  for step, minute in festival.ensemble.times {
    wind.add("{written(minute)},{forecasts.map(forecast => "{forecast.speeds[step]}").join(",")}\n")
  }

  // The latest comes first in the file.
  var shows = "end,name,start\n"
  for show in festival.performances.sorted_by(show => -show.start) {
    shows.add("{written(show.end)},{show.name},{written(show.start)}\n")
  }

  with_files(wind, shows, () => {
    options = "--limit {festival.wind_limit} --unit mph --max-step {festival.max_step}"
    expect run_command("wind.csv shows.csv {options}")
      == CommandResult { stdout: chart.draw(festival.outlook(), "mph") }
  })
}

// Hourly readings from 10:00, for five forecasts whose names are numbered after `prefix`.
fn five_members(prefix: Str, rows: [Str]) -> Text {
  var wind = "time,{List.filled_by(5, index => "{prefix}0{index + 1}").join(",")}\n"
  for hour, row in rows { wind.add("2027-07-17 {10 + hour}:00,{row}\n") }
  wind
}

test "long names in capitals keep clear of their scores" with scenarios {
  wind = five_members("ECMWF_MEMBER_", ["5,6,7,8,9", "5,6,7,8,9", "5,6,7,8,9"])
  picture = run_on(wind, choir_alone).picture()
  expect illegible_words(picture) == []
  expect read_page(picture)
      .only_panel()
      .words_in("entry")
      .map(words => words.last_bytes(5))
      .join(" ")
    == "1 67% ER_03 2 50% ER_02 3 50% ER_04 4 0% ER_01 5 0% ER_05"
}

test "a stray's name, the word 'stray' and its score keep clear of each other" with scenarios {
  wind = five_members("ECMWF_ENS_MEMBER_", ["5,5,5,5,5", "5,5,5,5,20", "5,5,5,5,5"])
  picture = run_on(wind, choir_alone).picture()
  page = read_page(picture)
  expect illegible_words(picture) == []
  expect page.only_panel().words_in("entry").map(words => words.last_bytes(5)).join(" ")
    == "1 100% ER_01 2 100% ER_02 3 100% ER_03 4 100% ER_04 5 50% stray ER_05"
  expect page.row_words() == ["Choir", "1 of 5"]
}

test "two strays that peak an hour apart don't have their names overlap" with scenarios {
  var rows = List.filled(13, "5,5,5,5,5"[..])
  (rows[4], rows[5]) = ("5,5,5,20,5", "5,5,5,5,20")
  expect illegible_words(run_on(five_members("ECMWF_ENS_", rows), choir_alone).picture()) == []
}

test "a caption can be read to its end, with the unit spelled out" with scenarios {
  picture = run_on(wind_in_two_groups, shows_past_the_end, "--unit 'kilometres per hour'").picture()
  expect illegible_words(picture) == []
  expect read_page(picture).panels[0]
    .caption().differences
    .join(" ")
    .ends_with("from the rest by 2.99 kilometres per hour or more")
}

test "a performance's name in capitals isn't hidden by its slot" with scenarios {
  shows = "name,start,end\nWOMAD WORLD DRUMMERS WARM-UP,2027-07-17 12:00,2027-07-17 12:30\n"
  expect illegible_words(run_on(wind_with_one_gust, shows).picture()) == []
}
