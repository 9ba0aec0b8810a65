// The windbox command. It's the only module that reads or writes anything.
import cli
import io
import system
import ./input

// Draws box plots of whole wind forecasts, as an SVG picture.
data Options {
  forecasts: cli.File,  // a CSV file with a time column, and then a column for each forecast
}

Options is cli.Cli { forecasts as "FORECASTS" }

// The ways that a run can fail. Each one holds the message for the user.
type Failure = bad_input(Text) | read_failed(Text)

fn load<T: Owned>(file: cli.File, parse: fn(Str) -> T fails input.BadInput) -> T {
  text = io.read_text(file.path()) catch e { fail Failure.read_failed("{e.unquoted()}") }
  parse(text) catch e { fail Failure.bad_input("{file.text()}: {e.message}") }
}

fn run(options: Options) {
  ensemble = load(options.forecasts, input.parse_ensemble)
  for forecast in ensemble.forecasts { Console.print(forecast.name) }
}

// Prints the message on standard error, with any control characters escaped, and returns the code.
fn report_error(exit_code: u8, message: Str) -> u8 {
  io.report(exit_code, "windbox: {system.unquoted_line(message)}")
}

fn main() -> u8 {
  options = cli.read<Options>("windbox") catch e { return cli.report(e) }
  run(options) catch failure {
    return match failure {
      :bad_input(message) => report_error(1, message)
      :read_failed(message) => report_error(2, message)
    }
  }

  0
}
