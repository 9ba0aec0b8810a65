// The scales of time and speed, which all the panels share.
import zone
import ./wind { Ensemble, Minute, Speed, Thousandths }

const hour = 60
const day = 24 * hour
const most_time_intervals = 12
const most_speed_intervals = 6

pub data Axes { start: Minute, end: Minute, top_speed: Thousandths, speed_step: Thousandths }

// The speed axis runs from zero to above the limit and every forecast, strays included.
pub fn Axes.new(ensemble: Ensemble, wind_limit: Speed) -> Axes {
  var highest = wind_limit
  for forecast in ensemble.forecasts { highest = max(highest, forecast.peak()) }

  step = round_step(highest.units / most_speed_intervals + 1)
  Axes {
    start: ensemble.start(),
    end: ensemble.end(),
    top_speed: Thousandths.units((highest.units + 1).round_up(step)),
    speed_step: Thousandths.units(step),
  }
}

// Returns the first of 1, 2, 5, 10, 20, 50 and so on that is at least `least`.
fn round_step(least: Int) -> Int {
  var power = 1
  loop {
    for digit in [1, 2, 5] {
      if digit * power >= least { return digit * power }
    }

    power *= 10
  }
}

// Returns how far along its axis a time is, from 0 to 1.
pub fn Axes.along(self, minute: Minute) -> F64 { F64(minute - @start) / F64(@end - @start) }

// Returns how far up its axis a speed is, from 0 to 1.
pub fn Axes.up(self, speed: Thousandths) -> F64 { F64(speed) / F64(@top_speed) }

pub fn Axes.speed_ticks(self) -> List<Thousandths> {
  List.filled_by(@top_speed.units / @speed_step.units + 1, index => @speed_step * index)
}

pub fn Axes.time_ticks(self) -> List<Minute> {
  least = (@end - @start).ceil_div(most_time_intervals)
  clock_steps = [1, 5, 10, 15, 30, hour, 2 * hour, 3 * hour, 6 * hour, 12 * hour]
  step = clock_steps.first_where(minutes => minutes >= least)
    else (day * round_step(least.ceil_div(day)))
  var ticks = List<Minute>()
  for minute in @start + (-@start).floor_mod(step)..=@end by step { ticks.push(minute) }
  ticks
}

// Midnight is labeled with the day that it starts.
pub fn tick_label(minute: Minute) -> Text {
  if minute.floor_mod(day) == 0 { format_time("%-d %b", minute) } else { format_time("%R", minute) }
}

// The end's day goes without saying if it's less than a day after the start, as in 23:30 to 00:45.
pub fn period_label(start: Minute, end: Minute) -> Text {
  with_day = "%a %-d %b, %R"
  end_pattern = if end - start < day { "%R" } else { with_day }
  "{format_time(with_day, start)} to {format_time(end_pattern, end)}"
}

// `pattern` is as in strftime.
pub fn format_time(pattern: Str, minute: Minute) -> Text {
  zone.format(pattern, Moment.from_seconds(minute * 60))
}

pub fn speed_label(speed: Thousandths) -> Text { speed.text().without_trailing_zeros() }
