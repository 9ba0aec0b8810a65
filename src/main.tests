// These tests run the real main on a simulated machine.
import server/scenarios { CommandResult, check_all_or_nothing, read_file, run_command }

const forecasts_csv = """
  time,low,middle,high
  2027-07-17 12:00,1,2,3
  2027-07-17 13:00,4,12,20
  2027-07-17 14:00,1,2,3
  """

const performances_csv = "name,start,end\nChoir,2027-07-17 12:30,2027-07-17 13:30\n"

fn with_tool(scene: fn()) {
  scenarios.run(
    main,
    autostart: false,
    files: [("wind.csv", forecasts_csv), ("shows.csv", performances_csv), ("empty.csv", "")],
    scene,
  )
}

test "the chart is printed" with scenarios {
  with_tool(() => {
    result = run_command("wind.csv shows.csv --limit 15 --unit knots")
    expect result.exit_code == 0 and result.stderr == ""
    expect result.stdout.starts_with("<svg ") and result.stdout.ends_with("</svg>\n")
    expect result.stdout.contains(">Most central: middle<")
    expect result.stdout.contains(">peaks at 12 knots<")
  })
}

test "a bad or missing file is named" with scenarios {
  with_tool(() => {
    expect run_command("wind.csv empty.csv -l 15")
      == CommandResult { exit_code: 1, stderr: "windbox: empty.csv: it's empty\n" }
    expect run_command("x shows.csv -l 15")
      == CommandResult { exit_code: 2, stderr: "windbox: x: no such file or folder\n" }
  })
}

test "the limit has to be given, and to be a speed" with scenarios {
  option = each("", "-l -3", "-l 1000", "-l 15.0001")
  with_tool(() => {
    result = run_command("wind.csv shows.csv {option}")
    expect result.exit_code == 2 and result.stdout == "" and result.stderr.contains("--limit")
  })
}

test "--out saves what would have been printed" with scenarios {
  with_tool(() => {
    expect run_command("wind.csv shows.csv -l 15 -o chart.svg") == CommandResult {}
    expect read_file("chart.svg") == run_command("wind.csv shows.csv -l 15").stdout
    expect run_command("wind.csv shows.csv -l 15 -o nowhere/chart.svg").exit_code == 3
  })
}

test "--out never replaces an input" with scenarios {
  out = each("wind.csv", "./shows.csv")
  with_tool(() => {
    expect run_command("wind.csv shows.csv -l 15 -o {out}")
      == CommandResult { exit_code: 2, stderr: "windbox: --out is one of the inputs\n" }
    expect read_file("wind.csv") == forecasts_csv and read_file("shows.csv") == performances_csv
  })
}

test "whatever fails, a saved chart is whole" with scenarios {
  with_tool(() => check_all_or_nothing("wind.csv shows.csv -l 15 -o chart.svg"))
}
