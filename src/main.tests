// These tests run the real main on a simulated machine.
import server/scenarios { CommandResult, run_command }

const forecasts_csv = """
  time,low,middle,high
  2027-07-17 12:00,1,2,3
  2027-07-17 13:00,4,12,20
  2027-07-17 14:00,1,2,3
  """

fn with_tool(scene: fn()) {
  scenarios.run(
    main,
    autostart: false,
    files: [("wind.csv", forecasts_csv), ("empty.csv", "")],
    scene,
  )
}

test "the forecasts are listed" with scenarios {
  with_tool(() => {
    expect run_command("wind.csv").stdout == "low\nmiddle\nhigh\n"
  })
}

test "a bad or missing file is named" with scenarios {
  with_tool(() => {
    expect run_command("empty.csv")
      == CommandResult { exit_code: 1, stderr: "windbox: empty.csv: it's empty\n" }
    expect run_command("x")
      == CommandResult { exit_code: 2, stderr: "windbox: x: no such file or folder\n" }
  })
}
