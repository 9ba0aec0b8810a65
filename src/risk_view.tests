// The performances' rows: their counts, and then their times. See also brief.tests and slots.tests.
import ./helpers/charts { chart_of, drawn_panels, drawn_rows, expected_holes }
import ./helpers/fixtures { any_festival, clock_time, show, steady }
import ./helpers/picture { Shape, is_near, minute_of_day }
import ./performance { Performance }

test "a performance's count takes in every group, and the strays" {
  picture = chart_of(steady([12, 13, 14, 15, 16, 60, 61, 62, 63, 64, 80]), [show(0, 60)])
  expect picture.contains("with 1 stray<") and picture.contains(">7 of 11<")
  expect picture.contains(">Group A: 6 of 6<") and picture.contains(">Group B: 1 of 5<")
}

test "only a performance that's wholly covered is shown as clear" {
  calm = steady([1, 2, 3])
  expect chart_of(calm, [show(0, 60)]).contains(">0 of 3<")

  picture = chart_of(calm, [show(30, 61), show(61, 90)])
  expect not picture.contains("0 of 3") and not picture.contains("class='clear'")
  expect picture.contains(">unknown: only partly forecast<")
  expect picture.contains(">unknown: outside the forecast<")
}

test "a partly covered performance shows the danger that's known" {
  expect chart_of(steady([1, 2, 30]), [show(30, 90)]).contains(">at least 1 of 3: only partly")
}

test "each performance has its count, and only looks clear if it's covered and calm" (seed: u8) {
  outlook = any_festival(seed).outlook()
  (times, total) = (outlook.ensemble.times, outlook.ensemble.forecasts.size)
  (first, last, holes) = (times[0], times[times.size - 1], expected_holes(seed))
  for index, row in drawn_rows(outlook) {
    (performance, over) = (outlook.risks[index].performance, outlook.risks[index].over)
    minutes = List.filled_by(performance.end - performance.start + 1, at => performance.start + at)
    within = minutes.count(minute => first <= minute <= last)
    is_holed = minutes.any(minute => holes.any(((before, after)) => before < minute < after))
    is_covered = within == minutes.size and not is_holed
    reason = if within == minutes.size { "hole in the readings" } else { "only partly forecast" }
    (look, count) = if is_covered {
      (if over > 0 { "at-risk" } else { "clear" }, "{over} of {total}")
    } else if over > 0 {
      ("at-risk", "at least {over} of {total}: {reason}")
    } else {
      ("unknown", if within > 0 { "unknown: {reason}" } else { "unknown: outside the forecast" })
    }

    [box, level] = row.filter(shape => shape.group == "when" and shape.tag == "rect")
      else panic("a row has a box and a level")
    expect box.class == look and level.class == "danger"
    expect is_near(level.number("height"), box.number("height") * F64(over) / F64(total))
    expect row
        .filter(shape => shape.group == "tally" and shape.tag == "text")
        .map(text => text.words)
      == [count]
    expect row.any(shape => shape.class == "track") == is_covered
  }
}

test "a count's bar has each panel's share, end to end, in that panel's color" (seed: u8) {
  outlook = any_festival(seed).outlook()
  headings = drawn_panels(outlook).map(panel => panel.caption().heading)
  for index, row in drawn_rows(outlook) {
    var bars = row.filter(shape => shape.class.starts_with("tinted")), left = layout.figures_left
    for panel, over in outlook.risks[index].over_by_panel {
      if over == 0 { continue }
      bar = bars.remove(0)
      width = layout.figures_width * F64(over) / F64(outlook.ensemble.forecasts.size)
      expect bar.class == "tinted group{panel}"
      expect bar.tooltip
        == "{headings[panel]}: {over} of {outlook.panels[panel].group.forecasts.size}"
      expect is_near(bar.number("x"), left) and is_near(bar.number("width"), width)
      left += width
    }

    expect bars.is_empty()
  }
}

fn times_in(row: [Shape]) -> Text {
  [times] = row.filter(shape => shape.class == "small muted") else panic("a row has its times once")
  times.words
}

test "a performance is marked at its times, in its row and in every panel" (seed: u8) {
  outlook = any_festival(seed).outlook()
  (first, last) = (outlook.ensemble.start(), outlook.ensemble.end())
  rows = drawn_rows(outlook)
  for index, risk in outlook.risks {
    (start, end) = (risk.performance.start, risk.performance.end)
    day = if start < 0 { "Wed 31 Dec" } else { "Thu 1 Jan" }
    expect times_in(rows[index]) == "{day}, {clock_time(start)} to {clock_time(end)}"
  }

  boxes = rows.filter_map(row => row.filter(shape => shape.tag == "rect").first())
  for panel in drawn_panels(outlook) {
    (minutes, _) = panel.scales()
    marks = panel.shapes_of("rect", "performance")
    expect marks.size == outlook.risks.size
    for index, risk in outlook.risks {
      for corners in [boxes[index].points(), marks[index].points()] {
        expect is_near(corners[0].0, minutes.place(F64(risk.performance.start.clamp(first, last))))
        expect is_near(corners[1].0, minutes.place(F64(risk.performance.end.clamp(first, last))))
      }
    }
  }
}

test "a performance that lasts for days gives the day that it ends" {
  picture = chart_of(steady([1]), [show(10 * 60, (48 + 18) * 60)])
  expect picture.contains(">Thu 1 Jan, 10:00 to Sat 3 Jan, 18:00<")
}

// Reads a time in January 1970, such as "Sat 3 Jan, 18:00". With no day, a reader takes it for the
// first time that the clock shows it after `previous`.
fn read_time(words: Str, previous: Int) -> Int {
  (day, some(clock)) = words.cut_text(", ")
    else return previous + 1 + (minute_of_day(words) - previous - 1).floor_mod(24 * 60)

  [weekday, digits, "Jan"] = day.words().list() else panic("'{day}' isn't a day in January")
  date = digits.to_int() else panic("'{digits}' isn't a number")
  expect weekday == ["Wed", "Thu", "Fri", "Sat", "Sun", "Mon", "Tue"][date % 7]
  (date - 1) * 24 * 60 + minute_of_day(clock)
}

type WithinTwoWeeks = Int where 1 <= it <= 14 * 24 * 60

test "a row's words give just when its performance starts and ends, however long it is" (
  start: WithinTwoWeeks,
  any_length: WithinTwoWeeks,
) {
  for length in [Int(any_length), 1, 24 * 60 - 1, 24 * 60, 24 * 60 + 1] {
    performance = Performance { name: "Show 0", start, end: start + length }
    label = times_in(drawn_rows(Outlook(steady([1]), [performance], 15))[0])
    (from, some(to)) = label.cut_text(" to ") else panic("'{label}' has no end")
    expect read_time(from, 0) == start and read_time(to, start) == performance.end
  }
}
