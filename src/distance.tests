import ./helpers/fixtures { SmallCurves, at_times, steady, uneven }

test "steady forecasts are as far apart as their speeds" {
  distances = Distances(steady([1, 2, 4, 9]))
  expect distances.rows[1] == [1000, 0, 2000, 7000]
  expect distances.spread([0, 1, 2]) == 2000
  expect distances.gap([0, 1], [3, 2]) == 2000
  expect distances.average([0, 1], [3, 2]) == 5000
}

test "a reading counts for the time that it stands for" {
  // The first reading stands for a quarter of the time.
  expect Distances(at_times([0, 60, 70, 120], [[8, 0, 0, 0], [0, 0, 0, 0]])).rows[0][1] == 4000
}

test "the highest speeds over the longest time don't overflow" {
  ensemble = at_times([-1_036_120_320, 4_223_371_679], [[0, 0], [999, 999]])
  expect Distances(ensemble).rows[0][1] == 999_000
}

test "distances match a look at every half minute" (curves: SmallCurves) {
  ensemble = uneven(curves)

  // The reading that's nearest to the middle of each half minute, in quarter minutes.
  nearest = List.filled_by(100, half => {
    ensemble.times.find_min_by(time => (4 * time - (2 * half + 1)).abs()) else panic("has times")
  })

  rows = Distances(ensemble).rows
  for i, a in curves {
    for j, b in curves {
      squares = nearest.sum(step => (1000 * (a[step] - b[step])).pow(2))
      expect rows[i][j] == (F64(squares) / 100.0).sqrt().floor().to_int()
    }
  }
}
