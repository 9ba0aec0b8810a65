import ./helpers/fixtures { at_times, hourly, show }

// The wind rises from 0 to 20 in the first hour, and falls back in the second.
fn gust_exceeds(start: Minute, end: Minute, limit: Speed) -> Bool {
  ensemble = hourly([[0, 20, 0]])
  exceeds(ensemble.times, ensemble.forecasts[0], show(start, end), limit)
}

test "reaching the limit isn't exceeding it" {
  expect not gust_exceeds(0, 120, 20)
  expect gust_exceeds(0, 120, 19.999)
}

test "a performance between two readings goes by the line between them" {
  expect not gust_exceeds(10, 30, 10) and not gust_exceeds(90, 110, 10)
  expect gust_exceeds(10, 31, 10) and gust_exceeds(89, 110, 10)
}

test "the part of a performance that's covered still counts" {
  expect gust_exceeds(-500, 60, 19) and gust_exceeds(60, 500, 19)
  expect not gust_exceeds(121, 500, 0)
}

test "a performance is wholly covered only if every minute of it is" {
  (start, length) = (each(-2, -1, 0, 1, 59, 60, 61), each(1, 59, 60, 61, 99))
  covered = List.filled_by(length + 1, offset => start + offset).count(minute => 0 <= minute <= 60)
  expected: Coverage = if covered == 0 {
    :missing
  } else if covered <= length {
    :partial
  } else {
    :whole
  }

  expect coverage(hourly([[1, 1]]), show(start, start + length), default_max_step) == expected
}

test "a hole is strictly between two readings that are more than the longest step apart" {
  (start, length, max_step) = (each(-1..=11), each(1..=12), each(1..=5))
  times: List<Minute> = [0, 1, 3, 7, 10]
  ensemble = at_times(times, [[1, 1, 1, 1, 1]])

  // The length of the step that each minute is strictly inside, or 0 if it has a reading.
  steps = [0, 0, 2, 0, 4, 4, 4, 0, 3, 3, 0]
  found = coverage(ensemble, show(start, start + length), max_step)
  if start < 0 or start + length > 10 {
    expect found == if start > 10 { :missing } else { :partial }
  } else {
    is_holed = steps[start..start + length + 1].any(step => step > max_step)
    expect found == if is_holed { :holed } else { :whole }
  }
}
