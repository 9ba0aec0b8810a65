import ./helpers/fixtures { at_times, hourly, show }
import ./wind { Minute }

fn planner(ensemble: Ensemble, hours: Hours = Hours {}, changeover: Changeover = 15) -> Planner {
  Planner { ensemble, wind_limit: 15, max_step: 180, hours, changeover }
}

// It's over the limit strictly between minutes 100 and 140.
fn gust() -> Ensemble { hourly([[5, 5, 20, 5, 5]]) }

test "the best slot is the calmest, then the nearest, then the earlier" {
  expect planner(gust()).best_slot(show(106, 136), []) == Slot { moved: show(150, 180), over: 0 }
  expect planner(gust()).best_slot(show(105, 135), []) == Slot { moved: show(60, 90), over: 0 }
  expect planner(gust()).best_slot(show(10, 200), []) == Slot { moved: show(15, 205), over: 1 }
}

// Returns the start of the best slot for half an hour at the height of the gust.
fn best_start(hours: Hours, others: [Performance] = [], changeover: Changeover = 15) -> Minute? {
  planner(gust(), hours, changeover).best_slot(show(105, 135), others)?.moved.start
}

test "a slot may reach either end of the hours, but not pass it" {
  expect best_start(Hours { from: 60, to: 90 }) == 60
  expect best_start(each(Hours { from: 61, to: 104 }, Hours { from: 46, to: 89 })) is none
}

test "a slot leaves just the changeover on each side, however long that is" {
  others = [show(0, 45), show(105, 240)]
  expect best_start(Hours {}, others, 15) == 60
  expect best_start(Hours {}, others, each(16, Int.max_value())) is none
  expect best_start(Hours {}, [show(0, 60), show(90, 240)], 0) == 60
  expect best_start(Hours {}, [show(0, 61), show(90, 240)], 0) is none
}

test "a slot may touch a hole or the end of the forecasts, but not enter either" {
  ensemble = at_times([-30, 0, 200], [[5, 5, 5]])
  expect planner(ensemble).best_slot(show(50, 80), [])?.moved == show(-30, 0)
  expect planner(ensemble).best_slot(show(50, 81), []) is none
}

test "quarter hours are the clock's, before 1970 too" {
  ensemble = at_times([-50, -1], [[5, 5]])
  expect planner(ensemble).best_slot(show(-99, -89), [])?.moved == show(-45, -35)
  expect planner(ensemble).best_slot(show(0, 15), [])?.moved == show(-30, -15)
}
