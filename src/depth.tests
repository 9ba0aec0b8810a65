import ./helpers/fixtures { SmallCurves, steady, uneven }

fn scores(ensemble: Ensemble) -> List<Int> {
  List.filled_by(ensemble.forecasts.size, index => score(ensemble, index))
}

test "the middle of five is between four of the six pairs" {
  ensemble = steady([5, 1, 3, 2, 4])
  expect scores(ensemble) == [0, 0, 4 * 120, 3 * 120, 3 * 120]
  expect perfect_score(ensemble) == 6 * 120
}

test "equal forecasts are between each other" {
  ensemble = steady([7, 7, 7])
  expect scores(ensemble).all(each_score => each_score == perfect_score(ensemble))
}

test "scores match a count of every pair at every time" (curves: SmallCurves) {
  for index, curve in curves {
    var expected = 0
    for step, half_minutes in [10, 20, 40, 30] {
      for a in 0..curves.size {
        for b in 0..a {
          is_between = (curves[a][step] - curve[step]) * (curves[b][step] - curve[step]) <= 0
          if a != index and b != index and is_between { expected += half_minutes }
        }
      }
    }

    expect score(uneven(curves), index) == expected
  }
}
