import ./helpers/charts { drawn_panels }
import ./helpers/fixtures { any_festival, at_times, steady }
import ./helpers/picture { is_near }

fn time_labels(start: Minute, end: Minute) -> List<Text> {
  Axes(at_times([start, end], [[1, 1]]), 5).time_ticks().map(minute => tick_label(minute))
}

test "the speed axis has round steps" {
  expect Axes(steady([3, 22]), 15).speed_ticks().map(speed => speed_label(speed))
    == ["0", "5", "10", "15", "20", "25"]
}

test "the speed axis has room for any limit" (wind_limit: Speed) {
  axes = Axes(steady([0]), wind_limit)
  expect 0.0 <= axes.up(wind_limit) < 1.0
  expect 2 <= axes.speed_ticks().size <= 7
}

test "time ticks fall on round times" {
  expect time_labels(1330, 1560)
    == ["22:30", "23:00", "23:30", "2 Jan", "00:30", "01:00", "01:30", "02:00"]
  expect time_labels(-1, 1) == ["23:59", "1 Jan", "00:01"]
}

test "any length of time has a few ticks" (a: Minute, b: Minute) {
  if a != b { expect 2 <= time_labels(min(a, b), max(a, b)).size <= 13 }
}

test "the panels share even axes, which have room for the limit and every forecast" (seed: u8) {
  outlook = any_festival(seed).outlook()
  panels = drawn_panels(outlook)
  (minutes, speeds) = panels[0].scales()
  expect panels.all(panel => panel.scales() == (minutes, speeds))
  for scale in [minutes, speeds] {
    expect scale.ticks.all(((value, place)) => is_near(place, scale.place(value)))
  }

  top = speeds.ticks[speeds.ticks.size - 1].0
  expect speeds.ticks[0].0 == 0.0 and F64(outlook.wind_limit) < top
  expect outlook.ensemble.forecasts.all(forecast => forecast.speeds.all(speed => F64(speed) < top))
}
