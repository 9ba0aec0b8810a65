// The windbox command. It's the only module that reads or writes anything.
import cli
import io
import system
import ./axes { format_time }
import ./chart
import ./coverage { MaxStep, default_max_step }
import ./hours { Hours }
import ./input
import ./outlook { Outlook }
import ./slots { Changeover, Suggestions, default_changeover }
import ./wind { Ensemble, Minute, Speed }

// Draws box plots of whole wind forecasts, as an SVG picture.
data Options {
  forecasts: cli.File,  // a CSV file with a time column, and then a column for each forecast
  performances: cli.File,  // a CSV file with the columns name, start and end
  limit: Speed,  // the stage's wind limit, in the forecasts' unit
  unit: Text = "m/s",  // what the chart calls that unit
  max_step: MaxStep = default_max_step,  // readings further apart than this leave a hole
  from: Text?,  // show the hours from this time, such as "2027-07-17 10:00"
  to: Text?,  // show the hours up to this time
  suggest: Bool,  // look for calmer slots between --from and --to
  changeover: Changeover?,  // the time around a suggested slot, 15 by default
  brief: Bool,  // count the clear performances in one line, in place of their rows
  out: cli.File?,  // save the picture here, in place of printing it
}

Options is cli.Cli {
  forecasts as "FORECASTS",
  performances as "PERFORMANCES",
  limit as "-l --limit SPEED",
  max_step as "--max-step MINUTES",
  from as "--from TIME",
  to as "--to TIME",
  changeover as "--changeover MINUTES",
  out as "-o --out FILE"
}

// The ways that a run can fail. Each one holds the message for the user.
type Failure = bad_input(Text) | read_failed(Text) | bad_option(Text) | write_failed(Text)

fn load<T: Owned>(file: cli.File, parse: fn(Str) -> T fails input.BadInput) -> T {
  text = io.read_text(file.path()) catch e { fail Failure.read_failed("{e.unquoted()}") }
  parse(text) catch e { fail Failure.bad_input("{file.text()}: {e.message}") }
}

// A whole file can lack its last line end too, so that's only a warning.
fn load_forecasts(file: cli.File) -> Ensemble {
  loaded = load(file, input.parse_ensemble)
  if loaded.unended_line is some(line) {
    warning = "warning: the last row has no line end, so the file may be cut short"
    Log.line("windbox: {system.unquoted_line("{file.text()}: line {line}: {warning}")}")
  }

  loaded.ensemble
}

fn time_option(name: Str, given: Text?) -> Minute? {
  text = try given
  minute = input.parse_minute(text.trim())
    else fail Failure.bad_option("{name} isn't a local time like 2027-07-17 14:30")

  minute
}

fn Options.hours(self) -> Hours {
  (from, to) = (time_option("--from", @from), time_option("--to", @to))
  if from is some(first) and to is some(last) and first >= last {
    fail Failure.bad_option("--from has to be before --to")
  }

  Hours { from, to }
}

fn Options.suggestions(self) -> Suggestions {
  if not @suggest {
    if @changeover is not none { fail Failure.bad_option("--changeover needs --suggest") }
    return :off
  }

  if @from is none or @to is none {
    fail Failure.bad_option("--suggest needs both --from and --to")
  }

  :on(@changeover else default_changeover)
}

fn run(options: Options) {
  (hours, suggestions) = (options.hours(), options.suggestions())
  ensemble = load_forecasts(options.forecasts)
  performances = load(options.performances, input.parse_performances)
  if not hours.overlap(ensemble) {
    (start, end) = (format_time("%F %R", ensemble.start()), format_time("%F %R", ensemble.end()))
    fail Failure.bad_option(
      "--from and --to have to overlap the forecasts, which run from {start} to {end}"
    )
  }

  outlook = Outlook(ensemble, performances, options.limit, options.max_step, hours, suggestions)
  picture = chart.draw(outlook, options.unit, is_brief: options.brief)
  write(picture, options) catch io.Error(e) { fail Failure.write_failed("{e.unquoted()}") }
}

fn write(picture: Str, options: Options) {
  if options.out is some(out) {
    is_input = io.is_same_file(out.path(), options.forecasts.path())
      or io.is_same_file(out.path(), options.performances.path())
    if is_input { fail Failure.bad_option("--out is one of the inputs") }
  }

  io.save_or_print(options.out?.path(), add => add(picture))
}

// Prints the message on standard error, with any control characters escaped, and returns the code.
fn report_error(exit_code: u8, message: Str) -> u8 {
  io.report(exit_code, "windbox: {system.unquoted_line(message)}")
}

fn main() -> u8 {
  options = cli.read<Options>("windbox") catch e { return cli.report(e) }
  run(options) catch failure {
    return match failure {
      :bad_input(message) => report_error(1, message)
      :read_failed(message) | :bad_option(message) => report_error(2, message)
      :write_failed(message) => report_error(3, message)
    }
  }

  0
}
