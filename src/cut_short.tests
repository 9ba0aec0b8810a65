// The warning that a forecast file may be cut short.
import server/scenarios { CommandResult, run_command, write_file }
import ./helpers/command { Run, run_on }
import ./helpers/picture { read_page }
import ./helpers/samples { choir_alone, choir_in_the_gust }
import ./main { with_files }

test "forecasts with no last line end get a warning, and the same chart" with scenarios {
  wind = "time,m1,m2,m3\n2027-07-17 10:00,5,5,5\n2027-07-17 11:00,5,5,1"
  whole = run_on("{wind}\n", choir_alone).picture()
  expect read_page(whole).row_words() == ["Choir", "0 of 3"]
  warning = "line 3: warning: the last row has no line end, so the file may be cut short"
  expect run_on(wind, choir_alone)
    == Run { ending: CommandResult { stderr: "windbox: wind.csv: {warning}\n" }, saved: whole }
}

test "whole files get no warning, with quoted cells and 'mean' early in a name" with scenarios {
  wind = "time,mean_wind_01,mean_wind_02,mean_wind_03\r\n2027-07-17 10:00,5,6,7\r\n"
    + "2027-07-17 11:00,5,6,7\r\n2027-07-17 12:00,5,6,20\r\n"
  shows = "name,start,end,stage\n\"Choir, Junior\",2027-07-17 10:30,2027-07-17 11:00,\"\"\"\"\n"
    + "Brass,2027-07-17 11:30,2027-07-17 12:00,\"\"\"\""
  page = run_on(wind, shows).page()
  expect page.header_times().chosen is none
  expect page.row_words() == ["Choir, Junior", "0 of 3", "Brass", "1 of 3"]
  expect page.only_panel().caption().central == "mean_wind_02"
}

// Nothing shows that a file was cut between its rows, or in what follows the last.
test "forecasts that are cut at any byte of a row are refused, or warned of" with scenarios {
  line_end = each("\n", "\r\n")
  rows: List<Text> = [
    "time,m1,m2",
    "2027-07-17 10:00,5,5",
    "",
    "2027-07-17 11:00,5,16.4",
    "2027-07-17 12:00,5,\"16.4\"",
    "2027-07-17 13:00,5,1.64e1 ",
    ",,",
  ]

  whole = rows.map(row => "{row}{line_end}").join("")
  with_files(whole, choir_in_the_gust, () => {
    for size in 0..=whole.size {
      write_file("wind.csv", whole[..size])
      result = run_command("wind.csv shows.csv --limit 15")
      lines = whole[..size].split('\n').list()
      if result.exit_code != 0 {
        expect result.exit_code == 1 and result.stdout == ""
        expect lines.size <= 4 or not lines[lines.size - 1].is_empty()
      } else if lines[lines.size - 1].starts_with("2027") {
        expect result.stderr.starts_with("windbox: wind.csv: line {lines.size}: ")
        expect result.stderr.contains("cut short")
        write_file("wind.csv", "{whole[..size]}{line_end}")
        expect run_command("wind.csv shows.csv --limit 15")
          == CommandResult { stdout: result.stdout }
      } else {
        expect result.stderr == ""
      }
    }
  })
}
