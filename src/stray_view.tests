import ./helpers/charts { chart_of }
import ./helpers/fixtures { hourly }

test "a stray is named at its crest" {
  picture = chart_of(hourly([[1, 10], [2, 11], [3, 12], [4, 13], [18, 19]]))
  expect picture.contains("x='1020' y='48'>f4<")
}
