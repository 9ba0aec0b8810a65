// Reads the CSV files. Anything doubtful is refused, since a guess could hide a storm.
import csv
import time
import ./performance { Performance }
import ./wind { Ensemble, Forecast, Minute, Speed, Thousandths }

// What's wrong with a file, in words for the person who made it.
pub data BadInput { message: Text }

fn on_line(line: Int, problem: Str) -> BadInput { BadInput { message: "line {line}: {problem}" } }

data Row { line: Int, cells: List<Text> }

const cell_past_line_end = "a quote isn't closed on this line, and a cell can't run over more "
  + "than one. A stray quote may be why"

// Each line is read by itself, so that a quote can't take the next line's row into its cell.
fn read_cells(line: Int, text: Str) -> List<Text> {
  var reader = csv.reader_with_blank_lines(text, ',')
  has_row = reader.next() catch e {
    if e.kind is :unclosed_quote { fail on_line(line, cell_past_line_end) }
    fail on_line(line, "{e.kind.message()}")
  }

  // An editor may show a lone CR as a line end too.
  if text.has('\r') { fail on_line(line, cell_past_line_end) }
  if has_row { reader.row.map(cell => Text(cell.trim())) } else { [] }
}

// Returns the header and the rows below it, all of one length, with their cells trimmed.
fn read_table(text: Str) -> (Row, List<Row>) {
  var rows = List<Row>()
  for index, written in text.lines() {
    line = index + 1
    cells = read_cells(line, written)
    if cells.all(cell => cell.is_empty()) { continue }
    if rows.first() is some(header) and cells.size != header.cells.size {
      fail on_line(line, "expected {header.cells.size} cells, but found {cells.size}")
    }

    rows.push(Row { line, cells })
  }

  if rows.is_empty() { fail BadInput { message: "it's empty" } }
  header = rows.remove(0)
  (header, rows)
}

// Reads a time such as 2027-07-17 14:30, with or without a T for the space, and seconds of 00.
pub fn parse_minute(text: Str) -> Minute? {
  if text.size < 11 or text[10] is not ' ' | 'T' { return none }
  date = try time.Date.parse(text.bytes[..10])
  clock = try time.TimeOfDay.parse(text.bytes[11..])
  if clock.second != 0 or clock.ms != 0 { return none }
  date.day_number() * 24 * 60 + clock.hour * 60 + clock.minute
}

// A number this high is a code for a missing reading.
const lowest_code = 999

// Extra decimal places round up, so that a reading just over the limit stays over it.
fn parse_speed(text: Str) -> Speed? {
  speed = try Thousandths.from_float(try text.to_float(), :up)
  if speed >= lowest_code { none } else { Speed.of(speed) }
}

fn Row.minute(self, column: Int) -> Minute {
  cell = @cells[column]
  parse_minute(cell) else fail on_line(@line, "'{cell}' isn't a local time like 2027-07-17 14:30")
}

// An average lies between the forecasts more often than any of them, so it would rank first.
fn is_named_like_an_average(name: Str) -> Bool {
  ["mean", "median", "average", "avg"].any(ending => name.lower_ascii().ends_with(ending))
}

fn forecast_names(header: Row) -> List<Text> {
  if header.cells.size < 2 or header.cells[0].lower_ascii() != "time" {
    fail on_line(header.line, "expected a column named time, and then one for each forecast")
  }

  var names = Set<Text>()
  for name in header.cells[1..] {
    if name.is_empty() { fail on_line(header.line, "a forecast has no name") }
    if names.has(name) {
      fail on_line(header.line, "two forecasts are named '{name}'")
    }

    if is_named_like_an_average(name) {
      advice = "Remove that column, or rename it if it's a real forecast"
      fail on_line(header.line, "'{name}' is named like an average. {advice}")
    }

    names.add(name)
  }

  names.keys()
}

spec fn has_no_codes(forecasts: [Forecast]) -> Bool {
  every forecast in forecasts {
    every speed in forecast.speeds { speed < 999 }
  }
}

// A file that's cut within its last number is still valid. The only sign is a last row with no line
// end, and `unended_line` is where that row is.
pub data ForecastFile { ensemble: Ensemble, unended_line: Int? }

// Reads a table that has a row for each time, and a column for each forecast.
pub fn parse_ensemble(text: Str) -> ForecastFile {
  // No code for a missing reading, from 999 up, is ever taken for a wind.
  claim if succeeds { has_no_codes(result.ensemble.forecasts) }

  (header, rows) = read_table(text)
  var forecasts = forecast_names(header).map(name => Forecast { name, speeds: [] })
  var times = List<Minute>()
  for row in rows {
    invariant has_no_codes(forecasts)

    minute = row.minute(0)
    if times.last() is some(previous) and minute <= previous {
      fail on_line(row.line, "each time has to be later than the one before")
    }

    times.push(minute)
    for column, edit forecast in forecasts {
      cell = row.cells[column + 1]
      speed = parse_speed(cell)
        else fail on_line(row.line, "{forecast.name} has '{cell}', not a speed from 0 to 998.999")

      forecast.speeds.push(speed)
    }
  }

  if times.size < 2 {
    fail BadInput { message: "a curve needs at least two times" }
  }

  last_line = rows[rows.size - 1].line
  ForecastFile {
    ensemble: Ensemble { times, forecasts },
    unended_line: if text.count("\n") < last_line { last_line } else { none },
  }
}

// Returns the position of the one column that has this name, in any case.
fn Row.column(self, name: Str) -> Size {
  if @cells.count(cell => cell.lower_ascii() == name) > 1 {
    fail on_line(@line, "two columns are named {name}")
  }

  @cells.find_where(cell => cell.lower_ascii() == name)
    else fail on_line(@line, "expected a column named {name}")
}

// Reads a table that has a row for each performance, and returns them in order of their starts.
pub fn parse_performances(text: Str) -> List<Performance> {
  (header, rows) = read_table(text)
  name_column = header.column("name")
  start_column = header.column("start")
  end_column = header.column("end")
  var performances = List<Performance>()
  for row in rows {
    name = row.cells[name_column]
    (start, end) = (row.minute(start_column), row.minute(end_column))
    if name.is_empty() { fail on_line(row.line, "a performance has no name") }
    if end <= start {
      fail on_line(row.line, "a performance has to end after it starts")
    }

    performances.push(Performance { name, start, end })
  }

  performances.sorted_by(performance => performance.start)
}
