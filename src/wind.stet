// What the other modules work on: speeds, times and a set of forecasts.

pub type Thousandths = Decimal(3)

// No wind reaches 1,000 in any usual unit, so a number that high is a code for a missing reading.
pub type Speed = Thousandths where 0 <= it < 1000

// A time on the festival's own clock, in minutes since 1970. The range is the years 0 to 9999.
pub type Minute = Int where -1_036_120_320 <= it < 4_223_371_680

pub data Forecast { name: Text, speeds: List<Speed> }

// Returns the position of the first of its highest readings.
pub fn Forecast.peak_step(self) -> Size {
  @speeds.find_max_by(speed => speed) else panic("a forecast has readings")
}

pub fn Forecast.peak(self) -> Speed { @speeds[@peak_step()] }

// Alternative forecasts for one place, each of which has a speed for each of the times.
pub data Ensemble { times: List<Minute>, forecasts: List<Forecast> }
  where times.size >= 2
    and forecasts.size >= 1
    and every step in 1..times.size { times[step - 1] < times[step] }
    and every forecast in forecasts { forecast.speeds.size == times.size }

pub fn Ensemble.start(self) -> Minute { @times[0] }

pub fn Ensemble.end(self) -> Minute { @times[@times.size - 1] }

// Returns how much time a reading stands for, in half minutes. That's the time that is nearer to it
// than to another, so that a stretch with frequent readings doesn't count for more than the rest.
pub fn Ensemble.weight(self, step: Size) -> Int {
  @times[min(step + 1, @times.size - 1)] - @times[max(step - 1, 0)]
}

pub fn Ensemble.total_weight(self) -> Int { 2 * (@end() - @start()) }
