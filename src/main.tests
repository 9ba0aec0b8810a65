// These tests run the real main on a simulated machine.
import server/scenarios { CommandResult, check_all_or_nothing, read_file, run_command, write_file }
import ./helpers/fixtures { any_festival, clock_time }
import ./helpers/samples { choir_alone, choir_in_the_gust, wind_with_one_gust }

// Only this module can name main, so every test of the command starts here.
pub fn with_files(wind: [u8], shows: [u8], scene: fn()) {
  scenarios.run(main, autostart: false, files: [("wind.csv", wind), ("shows.csv", shows)], scene)
}

fn with_tool(scene: fn()) { with_files(wind_with_one_gust, choir_in_the_gust, scene) }

test "the chart is printed" with scenarios {
  with_tool(() => {
    result = run_command("wind.csv shows.csv --limit 15 --unit knots")
    expect result.exit_code == 0 and result.stderr == ""
    expect result.stdout.starts_with("<svg ") and result.stdout.ends_with("</svg>\n")
    expect result.stdout.contains(">Most central: middle<")
    expect result.stdout.contains(">peaks at 12 knots<")
  })
}

const three_forecasts: [u8] = embed "../test/pictures/three_forecasts.svg"

// A change to how charts look has to replace that file, so look at the new one first.
test "a small chart is printed just as it was, byte for byte" with scenarios {
  wind = "time,m1,m2,m3\n2027-07-17 10:00,4,5,6\n2027-07-17 11:00,4,10,16\n"
  with_files(wind, choir_alone, () => {
    expect run_command("wind.csv shows.csv --limit 15")
      == CommandResult { stdout: three_forecasts.utf8_lossy() }
  })
}

test "a bad or missing file is named" with scenarios {
  with_tool(() => {
    write_file("empty.csv", "")
    expect run_command("wind.csv empty.csv -l 15")
      == CommandResult { exit_code: 1, stderr: "windbox: empty.csv: it's empty\n" }
    expect run_command("x shows.csv -l 15")
      == CommandResult { exit_code: 2, stderr: "windbox: x: no such file or folder\n" }
  })
}

test "a limit can be higher than any reading" with scenarios {
  with_tool(() => {
    expect run_command("wind.csv shows.csv -l 999.999").exit_code == 0
  })
}

test "the limit has to be given, and to be a speed" with scenarios {
  option = each("", "-l -3", "-l 1000", "-l 15.0001")
  with_tool(() => {
    result = run_command("wind.csv shows.csv {option}")
    expect result.exit_code == 2 and result.stdout == "" and result.stderr.contains("--limit")
  })
}

test "--out saves what would have been printed" with scenarios {
  with_tool(() => {
    expect run_command("wind.csv shows.csv -l 15 -o chart.svg") == CommandResult {}
    expect read_file("chart.svg") == run_command("wind.csv shows.csv -l 15").stdout
  })
}

test "--out makes no folder" with scenarios {
  with_tool(() => {
    result = run_command("wind.csv shows.csv -l 15 -o missing/chart.svg")
    expect result.exit_code == 3 and result.stdout == "" and result.stderr.contains("missing")

    // If the folder had been made, it would be refused as a folder.
    expect run_command("missing shows.csv -l 15").stderr.contains("no such file or folder")
  })
}

test "--out never replaces an input" with scenarios {
  out = each("wind.csv", "shows.csv", "./shows.csv")
  with_tool(() => {
    expect run_command("wind.csv shows.csv -l 15 -o {out}")
      == CommandResult { exit_code: 2, stderr: "windbox: --out is one of the inputs\n" }
    expect read_file("wind.csv") == wind_with_one_gust
      and read_file("shows.csv") == choir_in_the_gust
  })
}

test "whatever fails, a saved chart is whole" with scenarios {
  with_tool(() => check_all_or_nothing("wind.csv shows.csv -l 15 -o chart.svg"))
}

// Writes a time on the last day of 1969 or the first of 1970.
fn written(minute: Minute) -> Text {
  "{if minute < 0 { "1969-12-31" } else { "1970-01-01" }} {clock_time(minute)}"
}

test "the chart is of just what the files and options say" (seed: u8) with scenarios {
  festival = any_festival(seed)
  forecasts = festival.ensemble.forecasts
  var wind = "time,{forecasts.map(forecast => forecast.name).join(",")}\n"
  for step, minute in festival.ensemble.times {
    wind.add("{written(minute)},{forecasts.map(forecast => "{forecast.speeds[step]}").join(",")}\n")
  }

  // The latest comes first in the file.
  var shows = "end,name,start\n"
  for show in festival.performances.sorted_by(show => -show.start) {
    shows.add("{written(show.end)},{show.name},{written(show.start)}\n")
  }

  with_files(wind, shows, () => {
    options = "--limit {festival.wind_limit} --unit mph --max-step {festival.max_step}"
    expect run_command("wind.csv shows.csv {options}")
      == CommandResult { stdout: chart.draw(festival.outlook(), "mph") }
  })
}
