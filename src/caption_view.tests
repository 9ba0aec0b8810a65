import server/scenarios
import ./helpers/charts { chart_of, drawn_panels, plainly }
import ./helpers/command { run_on }
import ./helpers/fixtures { any_festival, clock_time, hourly }
import ./helpers/samples { shows_past_the_end, wind_in_two_groups }
import ./wind { Ensemble, Thousandths }

test "a caption gives the central forecast's peak, and the range of peaks" {
  picture = chart_of(hourly([[1, 10], [2, 11], [3, 12], [4, 13], [18, 19]]))
  expect picture.contains(">peaks at 12 m/s<") and picture.contains(">from 10 to 19 m/s<")
}

// Returns the number between a line's first and last words.
fn figure_in(line: Str, first: Str, last: Str) -> Thousandths {
  digits = line.strip_prefix(first)?.strip_suffix(last) else ""
  Thousandths.read(digits) else panic("'{line}' has no figure")
}

test "each caption is about its own panel" (seed: u8) {
  outlook = any_festival(seed).outlook()
  for index, drawn in drawn_panels(outlook) {
    Panel { group, plot, separation, .. } = copy outlook.panels[index]
    central = plot.ranking[0].forecast
    peak = central.speeds.max() else panic("a forecast has readings")
    minute = group.times[central.speeds.find(peak) else panic("the peak is a reading")]
    peaks = group.forecasts.filter_map(forecast => forecast.speeds.max()).sorted()
    strays = plot.strays.size.with_noun("stray", "strays")
    caption = drawn.caption()
    expect drawn.class == "panel group{index}"
    letter = "ABCDEFGHIJ"[index..index + 1]
    expect caption.heading
      == if outlook.panels.size == 1 { "All forecasts" } else { "Group {letter}" }
    expect caption.share
      == "{group.forecasts.size} of {outlook.ensemble.forecasts.size}, with {strays}"
    expect caption.central == central.name
    expect caption.peak == ["peaks at {plainly(peak)} m/s", "on Thu 1 Jan at {clock_time(minute)}"]
    expect caption.peak_range
      == ["from {plainly(peaks[0])} to {plainly(peaks[peaks.size - 1])} m/s"]

    expect caption.differences.is_empty() == (separation is none)
    Separation { spread, gap } = separation else continue
    [spread_line, gap_line] = caption.differences else panic("there are two differences")
    within = figure_in(spread_line, "from each other by about ", ",")
    match gap {
      :at_least(speed) => {
        expect within.units == spread.units / 10 * 10
        expect figure_in(gap_line, "from the rest by ", " m/s or more").units
          == speed.units / 10 * 10
      }
      :on_average(speed) => {
        expect (within - spread).abs() <= 0.005
        expect (figure_in(gap_line, "from the rest by about ", " m/s") - speed).abs() <= 0.005
      }
    }
  }
}

test "groups that differ by 2.996 aren't said to differ by 3.00 or more" with scenarios {
  [first, second] =
    run_on(wind_in_two_groups, shows_past_the_end).page().panels else panic("two panels")
  for panel in [first, second] {
    expect panel.caption().differences
      == ["from each other by about 0.00,", "from the rest by 2.99 m/s or more"]
  }
}

type Apart = Int where 1 <= it <= 20_000

// Each group has five steady forecasts, a `stride` apart. So two of a group differ by two strides
// on average, and the closest two across the groups by `extra` more than that.
test "a caption's 'or more' is true, and never looks less than the difference within" (
  stride: Apart,
  any_extra: Apart,
) {
  for extra in [1, Int(any_extra)] {
    gap = 2 * stride + extra
    forecasts = List.filled_by(10, index => {
      units = index * stride + if index < 5 { 0 } else { gap - stride }
      Forecast { name: "f{index}", speeds: List.filled(2, Speed(Thousandths.units(units))) }
    })

    for panel in drawn_panels(Outlook(Ensemble { times: [0, 60], forecasts }, [], 15)) {
      [within, across] = panel.caption().differences else panic("the groups are split")
      least = figure_in(across, "from the rest by ", " m/s or more")
      expect figure_in(within, "from each other by about ", ",") <= least
      expect least.units <= gap < least.units + 10
    }
  }
}

test gap_label {
  :at_least(8.512), "m/s"     => "8.51 m/s or more"
  :at_least(8.519), "m/s"     => "8.51 m/s or more"
  :at_least(0.29), "m/s"      => "0.29 m/s or more"
  :on_average(7), "knots"     => "about 7.00 knots"
  :on_average(1.004), "m/s"   => "about 1.00 m/s"
  :on_average(1.005), "m/s"   => "about 1.01 m/s"
  :on_average(999.999), "m/s" => "about 1000.00 m/s"
}
