import random
import server/scenarios
import ./helpers/command { run_on }
import ./helpers/fixtures { clock_time }
import ./helpers/samples { choir_alone, choir_in_the_gust }

fn ensemble_problem(text: Str) -> Text {
  _ = parse_ensemble(text) catch e { return e.message }
  "accepted"
}

test "a time is read to the minute" {
  expect parse_minute(each("1970-01-02 01:30", "1970-01-02T01:30", "1970-01-02 01:30:00")) == 1530
  expect parse_minute("0000-01-01 00:00") == -1_036_120_320
  expect parse_minute("9999-12-31 23:59") == 4_223_371_679
}

test "a time with a zone, with seconds or with no date is refused" {
  text = each("2027-07-17T14:30Z", "2027-07-17 14:30:01", "14:30", "2027-02-30 10:00", "")
  expect parse_minute(text) is none
}

test "a file with a time zone is refused by its line, and nothing is written" with scenarios {
  wind = "time,m1,m2,m3\n2027-07-17 10:00,4,5,6\n2027-07-17T11:00Z,4,10,16\n"
  expect run_on(wind, choir_alone).refusal(1).starts_with("windbox: wind.csv: line 3: ")
}

test "a speed is exact to three places, and rounds up beyond them" {
  expect parse_speed("0.1") == 0.1
  expect parse_speed("15.0000001") == 15.001
  expect parse_speed("998.999") == 998.999
}

test "any speed below 999 is read exactly, and anything more rounds up" (speed: Speed) {
  expect parse_speed("{speed}") == if speed < 999 { speed } else { none }
  expect parse_speed("{speed}{each("9", "5", "1", "000000001")}")
    == if speed < 998.999 { Speed.of(speed + 0.001) } else { none }
}

test "a missing reading isn't a speed" {
  expect parse_speed(each("", "NaN", "inf", "-0.0001", "-999", "9999", "1e300", "calm")) is none
}

test "each column is a forecast" {
  text = "Time, a,\"b, c\"\r\n1970-01-01 00:00,1, 2.5\n,,\n1970-01-01 03:00,3,4"
  ensemble = parse_ensemble(text).ensemble
  expect ensemble.times == [0, 180]
  expect ensemble.forecasts
    == [Forecast { name: "a", speeds: [1, 3] }, Forecast { name: "b, c", speeds: [2.5, 4] }]
}

test "a bad header is explained" {
  expect ensemble_problem("") == "it's empty"
  expect ensemble_problem(each("time", "2027-07-17 12:00,4"))
    == "line 1: expected a column named time, and then one for each forecast"
  expect ensemble_problem("time,a,") == "line 1: a forecast has no name"
  expect ensemble_problem("time,a,a") == "line 1: two forecasts are named 'a'"
}

test "a bad row is explained" {
  top = "time,a\n2027-07-17 12:00,4\n"
  expect ensemble_problem(top) == "a curve needs at least two times"
  expect ensemble_problem("{top}2027-07-17 13:00") == "line 3: expected 2 cells, but found 1"
  expect ensemble_problem("{top}2027-07-17 13:00,")
    == "line 3: a has '', not a speed from 0 to 998.999"
  expect ensemble_problem("{top}2027-07-17 12:00,5")
    == "line 3: each time has to be later than the one before"
  expect ensemble_problem("{top}noon,5")
    == "line 3: 'noon' isn't a local time like 2027-07-17 14:30"
  expect ensemble_problem("{top}\"")
    == "line 3: a quote isn't closed on this line, and a cell can't run over more than one. "
      + "A stray quote may be why"
}

test "performances are read by column name, and sorted" {
  text = """
    Start,End,Genre,Name
    1970-01-01 23:00,1970-01-02 00:30,jazz,Late
    1970-01-01 01:00,1970-01-01 02:00,folk,Early
    """
  expect parse_performances(text) == [
    Performance { name: "Early", start: 60, end: 120 },
    Performance { name: "Late", start: 1380, end: 1470 },
  ]
  expect parse_performances("name,start,end") == []
}

test "a bad performance is explained" {
  expect parse_performances("name,start") fails BadInput {
    message: "line 1: expected a column named end",
  }

  expect parse_performances("name,start,end\n,2027-07-17 23:00,2027-07-17 23:30") fails BadInput {
    message: "line 2: a performance has no name",
  }

  expect parse_performances(
    "name,start,end\nLate,2027-07-17 23:00,2027-07-17 00:30"
  ) fails BadInput { message: "line 2: a performance has to end after it starts" }
}

test "a schedule with two starts and two ends is refused" {
  text = """
    name,start,end,start,end
    Marisol,2027-07-17 10:30,2027-07-17 11:00,2027-07-17 15:00,2027-07-17 16:30
    """
  expect parse_performances(text) fails BadInput { message: "line 1: two columns are named start" }
}

type Heading = name | start | end | stage
data Column { heading: Heading, is_capitals: Bool, minute: u8 }
type Columns = List<Column> where it.size <= 3

// Every cell is a time, which suits any heading, and each end is after each start.
fn Column.cell(self) -> Text {
  "1970-01-0{if @heading is :end { 2 } else { 1 }} {clock_time(@minute)}"
}

fn Column.title(self) -> Text {
  if @is_capitals { @heading.name.upper_ascii() } else { @heading.name }
}

test "a schedule is read just when one column, wherever it is, gives each part of a performance" (
  extra: Columns,
  seed: Int,
) {
  var columns = Heading.all.map(heading => Column { heading, is_capitals: false, minute: 0 })
  columns.extend(extra)
  var rng = random.new(seed)
  rng.shuffle(edit columns)
  header = columns.map(column => column.title()).join(",")
  text = "{header}\n{columns.map(column => column.cell()).join(",")}"
  if extra.all(column => column.heading is :stage) {
    expect parse_performances(text)
      == [Performance { name: "1970-01-01 00:00", start: 0, end: 1440 }]
  } else {
    expect parse_performances(text) fails BadInput { .. }
  }
}

type Place = Int where 0 <= it < 3

test "a reading is refused just when it rounds up to 999 or more, wherever it is" (
  row: Place,
  column: Place,
  speed: Speed,
) {
  cases: List<(Text, Bool)> = [
    ("{speed}", speed >= 999),
    ("99.9", false),
    ("998.999", false),
    ("998.9990001", true),
    ("999.0", true),
    ("9.99e2", true),
    ("999.9", true),
  ]

  for (cell, is_refused) in cases {
    var text = "time,m0,m1,m2"
    for hour in 0..3 {
      cells = List.filled_by(3, at => if (hour, at) == (row, column) { cell } else { "5" })
      text.add("\n2027-07-17 1{hour}:00,{cells.join(",")}")
    }

    expected = if is_refused { "line {row + 2}: m{column} has '{cell}'" } else { "accepted" }
    expect ensemble_problem(text).cut(',').0 == expected
  }
}

test "999 isn't read as a wind, though 99.9 is" with scenarios {
  wind = """
    time,m1,m2,m3
    2027-07-17 12:00,5,5,5
    2027-07-17 13:00,99.9,5,5
    2027-07-17 14:00,5,999,5

    """
  expect run_on(wind, choir_in_the_gust).refusal(1)
    == "windbox: wind.csv: line 4: m2 has '999', not a speed from 0 to 998.999\n"
}

// What someone may write in a cell. The first five stay within their line, and the rest don't.
const notes: List<Text> = [
  "Main",
  "",
  "\"\"",
  "\"\"\"\"",
  "\"Main, left\"",
  "\"",
  "\"Main",
  "\"\"\"",
  "\"two\nlines\"",
  "\"two\r\nlines\"",
  "\"two\rlines\"",
  "\"\n\"",
]

data NotedFile { text: Text, first_bad_line: Int? }

// Writes each row with a note in place of its ?, among lines that aren't filled. If a note runs
// past its line, a later one may close it, as a second ditto mark does.
fn with_notes(rows: [Text], edit rng: random.Rng) -> NotedFile {
  var file = NotedFile { text: "", first_bad_line: none }
  line_end = ["\n", "\r\n"][rng.below(2)]
  for row in rows {
    if rng.below(3) == 0 { file.text.add("{["", " ", ",,"][rng.below(3)]}{line_end}") }

    choice = rng.below(if rng.below(3) == 0 { notes.size } else { 5 })
    if choice >= 5 and file.first_bad_line is none {
      file.first_bad_line = file.text.count("\n") + 1
    }

    file.text.add("{row.replace("?", notes[choice])}{line_end}")
  }

  file
}

fn expect_stray_quote(message: Str, line: Int) {
  expect message.starts_with("line {line}: ") and message.contains("stray quote")
}

test "ditto marks in a schedule are refused, and don't swallow a performance" with scenarios {
  wind = "time,m1\n2027-07-17 10:00,5\n2027-07-17 11:00,5\n2027-07-17 12:00,20\n"
  shows = """
    name,start,end,stage
    Opening,2027-07-17 10:00,2027-07-17 10:15,Main
    Choir,2027-07-17 10:30,2027-07-17 11:00,"
    Brass,2027-07-17 11:30,2027-07-17 12:00,"

    """
  message = run_on(wind, shows, "--brief").refusal(1)
  expect message.starts_with("windbox: shows.csv: line 3: ") and message.contains("stray quote")
}

test "each filled line is one performance, or the first cell to leave its line is refused" (
  seed: u16,
) {
  var rng = random.new(seed)
  shows = List.filled_by(rng.below(5), index => {
    Performance { name: "Show {index}", start: index, end: 60 }
  })

  var rows: List<List<Text>> = [["name", "start", "end"]]
  for show in shows {
    rows.push([show.name, "1970-01-01 {clock_time(show.start)}", "1970-01-01 01:00"])
  }

  note_column = rng.below(4)
  for edit row in rows { row.insert(note_column, "?") }

  file = with_notes(rows.map(row => row.join(",")), edit rng)
  found = parse_performances(file.text) catch e {
    expect_stray_quote(e.message, file.first_bad_line else panic("refused: {e.message}"))
    return
  }

  expect found == shows and file.first_bad_line is none
}

test "a cell of the forecasts that leaves its line is refused, whatever it holds" {
  (line, column, line_end) = (each(0..3), each(0..3), each("\n", "\r\n", "\r"))
  var rows: List<List<Text>> = [
    ["time", "a", "b"],
    ["2027-07-17 10:00", "1", "2"],
    ["2027-07-17 11:00", "3", "4"],
  ]
  cell = copy rows[line][column]
  rows[line][column] = each("\"{cell}{line_end}\"", "\"{line_end}{cell}\"", "\"{cell}")
  expect_stray_quote(ensemble_problem(rows.map(row => row.join(",")).join("\n")), line + 1)
}

type Average = mean | median | average | avg

test "a forecast is refused just when its name ends as an average's does, in any capitals" (
  average: Average,
  column: Place,
  seed: Int,
) {
  var rng = random.new(seed)
  word = average.name.chars
    .map(c => if rng.below(2) == 0 { "{c}" } else { "{c}".upper_ascii() })
    .join("")
  cases: List<(Text, Bool)> = [
    (word, true),
    ("ENS_{word}", true),
    ("ens{word}", true),
    ("気象庁 {word}", true),
    ("{word}_wind_02", false),
    ("ENS_{word}1", false),
    ("ENS_{word[1..]}", false),
    ("ENS_{word[..word.size - 1]}", false),
  ]

  for (name, is_refused) in cases {
    // The middle column is the very mean of the others, which mustn't matter.
    names = List.filled_by(3, at => if at == column { "\" {name} \"" } else { "m{at}" })
    text = "time,{names.join(",")}\n2027-07-17 10:00,1,2,3\n2027-07-17 11:00,9,5,1\n"
    expect ensemble_problem(text).cut_text(" is named like an average").0
      == if is_refused { "line 1: '{name}'" } else { "accepted" }
  }
}

test "a column for the mean is refused, and doesn't become the central line" with scenarios {
  wind = """
    time,a,b,c,ENS_Mean
    2027-07-17 10:00,5,5,5,5
    2027-07-17 11:00,20,5,5,10
    2027-07-17 12:00,5,20,5,10
    2027-07-17 13:00,5,5,20,10
    2027-07-17 14:00,5,5,5,5

    """
  expect run_on(wind, choir_alone).refusal(1)
    == "windbox: wind.csv: line 1: 'ENS_Mean' is named like "
      + "an average. Remove that column, or rename it if it's a real forecast\n"
}
