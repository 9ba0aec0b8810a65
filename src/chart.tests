import ./fixtures { hourly, steady }
import ./limit { Performance }
import ./wind { Ensemble }

fn chart_of(ensemble: Ensemble, performances: [Performance] = []) -> Text {
  draw(Outlook(ensemble, performances, 15), "m/s")
}

// The plot is from 280 to 1050 across. Its 0 is at 434, and each unit of speed is 20 higher.
test "each line and band is drawn where its speeds are" {
  picture = chart_of(hourly([[1, 2], [3, 4], [5, 6], [7, 8], [9, 19]]))
  expect picture.contains("class='central' points='280,334 1050,314'")
  expect picture.contains("class='band' points='280,294 1050,274 1050,354 280,374'")
  expect picture.contains("class='whiskers' points='280,294 1050,274 1050,394 280,414'")
  expect picture.contains("class='stray' points='280,254 1050,54'")
  expect picture.contains("class='average' points='280,334 1050,278'")
  expect picture.contains("class='limit' points='280,134 1050,134'")
}

test "each group has a panel, up to the most that there can be" {
  groups = each(1, 2, 10)
  picture = chart_of(steady(List.filled_by(50, index => index % groups)))
  expect picture.count("class='panel ") == groups
  expect picture.contains(".group{groups - 1} ")
}

fn show(start: Int, end: Int) -> Performance { Performance { name: "Show", start, end } }

test "a performance's count takes in every group, and the strays" {
  picture = chart_of(steady([12, 13, 14, 15, 16, 60, 61, 62, 63, 64, 80]), [show(0, 60)])
  expect picture.contains("with 1 stray<") and picture.contains(">7 of 11<")
  expect picture.contains(">Group A: 6 of 6<") and picture.contains(">Group B: 1 of 5<")
}

test "only a performance that's wholly covered is shown as clear" {
  calm = steady([1, 2, 3])
  expect chart_of(calm, [show(0, 60)]).contains(">0 of 3<")

  picture = chart_of(calm, [show(30, 61), show(61, 90)])
  expect not picture.contains("0 of 3") and not picture.contains("class='clear'")
  expect picture.contains(">unknown: only partly forecast<")
  expect picture.contains(">unknown: outside the forecast<")
}

test "a partly covered performance shows the danger that's known" {
  expect chart_of(steady([1, 2, 30]), [show(30, 90)]).contains(">at least 1 of 3: only partly")
}

test "a panel gives the range of its peaks, and names a stray at its crest" {
  picture = chart_of(hourly([[1, 10], [2, 11], [3, 12], [4, 13], [18, 19]]))
  expect picture.contains(">peaks at 12 m/s<") and picture.contains(">from 10 to 19 m/s<")
  expect picture.contains("x='1020' y='48'>f4<")
}
