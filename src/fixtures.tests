// Forecasts for the other tests.
import ./wind { Ensemble, Forecast, Minute, Speed }

// The forecasts are named f0, f1 and so on.
pub fn at_times(times: List<Minute>, curves: List<List<Int>>) -> Ensemble {
  forecasts = List.filled_by(curves.size, index => {
    Forecast { name: "f{index}", speeds: curves[index].map(speed => Speed(speed)) }
  })

  Ensemble { times, forecasts }
}

pub fn hourly(curves: List<List<Int>>) -> Ensemble {
  at_times(List.filled_by(curves[0].size, hour => Minute(hour * 60)), curves)
}

// Each forecast keeps one speed.
pub fn steady(speeds: List<Int>) -> Ensemble { hourly(speeds.map(speed => List.filled(2, speed))) }

// With so few speeds, generated curves often touch and cross.
pub type SmallSpeed = Int where 0 <= it <= 9
pub type SmallCurves = List<[SmallSpeed; 4]> where 1 <= it.size <= 16

pub fn uneven(curves: SmallCurves) -> Ensemble {
  at_times([0, 10, 20, 50], curves.map(curve => curve.map(speed => Int(speed))))
}
