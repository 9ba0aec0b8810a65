import ./helpers/fixtures { hourly, show }

// The wind rises from 0 to 20 in the first hour, and falls back in the second.
fn gust_exceeds(start: Minute, end: Minute, limit: Speed) -> Bool {
  ensemble = hourly([[0, 20, 0]])
  exceeds(ensemble.times, ensemble.forecasts[0], show(start, end), limit)
}

test "reaching the limit isn't exceeding it" {
  expect not gust_exceeds(0, 120, 20)
  expect gust_exceeds(0, 120, 19.999)
}

test "a performance between two readings goes by the line between them" {
  expect not gust_exceeds(10, 30, 10) and not gust_exceeds(90, 110, 10)
  expect gust_exceeds(10, 31, 10) and gust_exceeds(89, 110, 10)
}

test "the part of a performance that's covered still counts" {
  expect gust_exceeds(-500, 60, 19) and gust_exceeds(60, 500, 19)
  expect not gust_exceeds(121, 500, 0)
}
