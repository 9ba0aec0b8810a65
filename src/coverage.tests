// Holes and --max-step: how much of a performance is covered, and how a hole is shown.
import server/scenarios
import ./helpers/charts { Curve, drawn_panels, expect_curves, expected_holes, page_of }
import ./helpers/command { run_on }
import ./helpers/fixtures { Festival, any_festival, at_times, hourly, show }
import ./helpers/samples {
  choir_in_the_gust, shows_around_hole, wind_with_hole, wind_with_one_gust,
}

test "a performance is wholly covered only if every minute of it is" {
  (start, length) = (each(-2, -1, 0, 1, 59, 60, 61), each(1, 59, 60, 61, 99))
  covered = List.filled_by(length + 1, offset => start + offset).count(minute => 0 <= minute <= 60)
  expected: Coverage = if covered == 0 {
    :missing
  } else if covered <= length {
    :partial
  } else {
    :whole
  }

  expect coverage_of(hourly([[1, 1]]), show(start, start + length), default_max_step) == expected
}

test "a hole is strictly between two readings that are more than the longest step apart" {
  (start, length, max_step) = (each(-1..=11), each(1..=12), each(1..=5))
  times: List<Minute> = [0, 1, 3, 7, 10]
  ensemble = at_times(times, [[1, 1, 1, 1, 1]])

  // The length of the step that each minute is strictly inside, or 0 if it has a reading.
  steps = [0, 0, 2, 0, 4, 4, 4, 0, 3, 3, 0]
  found = coverage_of(ensemble, show(start, start + length), max_step)
  if start < 0 or start + length > 10 {
    expect found == if start > 10 { :missing } else { :partial }
  } else {
    is_holed = steps[start..start + length + 1].any(step => step > max_step)
    expect found == if is_holed { :holed } else { :whole }
  }
}

test "holes change no count, group or ranking" (seed: u8) {
  festival = any_festival(seed)
  all_holes = Festival { ..festival, max_step: 1 }.outlook()
  no_holes = Festival { ..festival, max_step: 24 * 60 }.outlook()
  expect all_holes.panels == no_holes.panels
  expect all_holes.risks.map(risk => (risk.over, risk.over_by_panel))
    == no_holes.risks.map(risk => (risk.over, risk.over_by_panel))
}

test "--max-step has to be a whole number from 1" with scenarios {
  (wind, shows, minutes) = (wind_with_one_gust, choir_in_the_gust, each("0", "-1", "1.5", "3h", ""))
  expect run_on(wind, shows, "--max-step {minutes}").refusal(2).contains("--max-step")
  expect run_on(wind, shows, "--max-step 1").ending.exit_code == 0
}

test "a performance in a hole between the readings isn't clear" with scenarios {
  expect run_on(wind_with_hole, shows_around_hole).page().verdicts() == [
    ("clear", "0 of 3"),
    ("clear", "0 of 3"),
    ("unknown", "unknown: hole in the readings"),
    ("at-risk", "at least 1 of 3: hole in the readings"),
    ("at-risk", "at least 1 of 3: only partly forecast"),
    ("at-risk", "1 of 3"),
  ]
}

test "a step that --max-step allows isn't a hole" with scenarios {
  expect run_on(wind_with_hole, shows_around_hole, "--max-step 181").page().verdicts() == [
    ("clear", "0 of 3"),
    ("clear", "0 of 3"),
    ("clear", "0 of 3"),
    ("at-risk", "1 of 3"),
    ("at-risk", "at least 1 of 3: only partly forecast"),
    ("at-risk", "1 of 3"),
  ]
}

// The time axis is 770 wide from 280, for the eight hours from 09:00.
test "a hole is marked in the panel and the legend, unless --max-step allows it" with scenarios {
  page = run_on(wind_with_hole, shows_around_hole).page()
  expect page.only_panel().shapes_of("polygon", "hole").map(hole => hole.attributes["points"])
    == ["665,34 955.4,34 955.4,434 665,434"]
  expect page.legend.shapes.any(shape => shape.words == "hole in the readings")

  allowed = run_on(wind_with_hole, shows_around_hole, "--max-step 181").page()
  expect allowed.shapes().all(shape => shape.class != "hole" and not shape.words.contains("hole"))
}

test "each hole is marked in every panel, and in the legend if there is one" (seed: u8) {
  (outlook, holes) = (any_festival(seed).outlook(), expected_holes(seed))
  for panel in drawn_panels(outlook) {
    ticks = panel.scales().1.ticks
    top = ticks[ticks.size - 1].0
    outlines: List<Curve> = holes.map(((before, after)) => {
      [(F64(before), top), (F64(after), top), (F64(after), 0.0), (F64(before), 0.0)]
    })

    expect_curves(panel, "polygon", "hole", outlines)
  }

  page = page_of(outlook)
  expect page.legend.shapes.count(shape => shape.class == "hole") == min(holes.size, 1)
}
