import ./fixtures { at_times, steady }

test "steady forecasts are as far apart as their speeds" {
  distances = Distances(steady([1, 2, 4, 9]))
  expect distances.rows[1] == [1000, 0, 2000, 7000]
  expect distances.spread([0, 1, 2]) == 2000
  expect distances.gap([0, 1], [3, 2]) == 2000
  expect distances.average([0, 1], [3, 2]) == 5000
}

test "a reading counts for the time that it stands for" {
  // The first reading stands for a quarter of the time.
  expect Distances(at_times([0, 60, 70, 120], [[8, 0, 0, 0], [0, 0, 0, 0]])).rows[0][1] == 4000
}

test "the highest speeds over the longest time don't overflow" {
  ensemble = at_times([-1_036_120_320, 4_223_371_679], [[0, 0], [999, 999]])
  expect Distances(ensemble).rows[0][1] == 999_000
}
