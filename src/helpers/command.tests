// Runs the whole command on a simulated machine, for the other tests.
import server/scenarios { CommandResult, read_file, run_command }
import ../main { with_files }
import ./picture { Page, read_page }
import ./samples { shows_day_and_night, wind_day_and_night }

// How a run ended, and the picture that it saved.
pub data Run { ending: CommandResult, saved: Text? }

pub fn run_on(wind: [u8], shows: [u8], options: Str = "", limit: Int = 15) -> Run {
  var run: Run? = none
  with_files(wind, shows, () => {
    ending = run_command("wind.csv shows.csv --limit {limit} --out chart.svg {options}")
    run = Run { ending, saved: read_file("chart.svg") }
  })

  run else panic("the command was run")
}

// The run succeeded, and printed nothing.
pub fn Run.picture(self) -> Text {
  expect @ending == CommandResult {}
  @saved else panic("the chart was saved")
}

pub fn Run.page(self) -> Page { read_page(@picture()) }

// The run ended with this code, and wrote nothing but the message that's returned.
pub fn Run.refusal(self, exit_code: Int) -> Text {
  expect @ending.exit_code == exit_code and @ending.stdout == "" and @saved is none
  @ending.stderr
}

// The options for these times on 17 July.
pub fn between(from: Str, to: Str) -> Text { "--from '2027-07-17 {from}' --to '2027-07-17 {to}'" }

// Returns the message for options that are refused, with files that are right.
pub fn option_problem(options: Str) -> Text {
  run_on(wind_day_and_night, shows_day_and_night, options).refusal(2)
}
