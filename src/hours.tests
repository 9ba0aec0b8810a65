import ./helpers/fixtures { at_times, show }

// Each speed is a tenth of its time, so that a row's place can be told from either.
fn rows_at(times: List<Minute>) -> Ensemble { at_times(times, [times.map(time => time / 10)]) }

fn kept(hours: Hours) -> Ensemble { hours.cut(rows_at([0, 10, 20, 50])) }

test "the rows run from the last at or before the hours to the first at or after them" {
  expect kept(Hours { from: 10, to: 20 }) == rows_at([10, 20])
  expect kept(Hours { from: 9, to: 20 }) == rows_at([0, 10, 20])
  expect kept(Hours { from: 10, to: 21 }) == rows_at([10, 20, 50])
  expect kept(Hours { from: 30, to: 31 }) == rows_at([20, 50])
}

test "a side that's open, or beyond the readings, runs to the file's end" {
  expect kept(each(Hours {}, Hours { from: -5, to: 55 })) == rows_at([0, 10, 20, 50])
  expect kept(Hours { from: 49 }) == rows_at([20, 50])
  expect kept(Hours { to: 1 }) == rows_at([0, 10])
}

test "hours that only touch the forecasts don't overlap them" {
  ensemble = rows_at([0, 10])
  expect not each(Hours { to: -1 }, Hours { to: 0 }, Hours { from: 10 }).overlap(ensemble)
  expect Hours { to: 1 }.overlap(ensemble) and Hours { from: 9 }.overlap(ensemble)
}

test "a performance that only touches the hours shares a moment with them" {
  (start, length) = (each(0..=8), each(1..=8))
  minutes = List.filled_by(length + 1, offset => start + offset)
  expect Hours { from: 3, to: 5 }.share_a_moment_with(show(start, start + length))
    == minutes.any(minute => 3 <= minute <= 5)
}
