import ./helpers/charts { drawn_panels, page_of }
import ./helpers/fixtures { any_festival, steady }
import ./helpers/picture { is_near }
import ./outlook { Outlook }

fn entries_of(speeds: List<Int>) -> Text {
  page_of(Outlook(steady(speeds), [], 15)).only_panel().words_in("entry").join(" ")
}

test "each forecast is ranked with its place and its score" {
  expect entries_of([30, 4, 6, 5, 3]) == "1 67% f3 2 50% f1 3 50% f2 4 0% stray f0 5 0% f4"
}

test "two forecasts have no scores" { expect entries_of([1, 2]) == "1 f0 2 f1" }

test "each ranking lists its own group in order, and marks its central half and strays" (seed: u8) {
  outlook = any_festival(seed).outlook()
  for index, drawn in drawn_panels(outlook) {
    plot = outlook.panels[index].plot
    (times, count) = (outlook.ensemble.times, plot.ranking.size)

    // Every pair of the others, for all the half minutes.
    perfect = (count - 1) * (count - 2) * (times[times.size - 1] - times[0])
    var words = List<Text>(), bars = List<Text>()
    for place, entry in plot.ranking {
      words.push("{place + 1}")
      if count > 2 {
        words.push("{(F64(entry.score) / F64(perfect) * 100.0).round()}%")
        bars.push(if 2 * place < count { "band" } else { "whiskers" })
      }

      if plot.strays.has(entry.forecast) { words.push("stray") }
      words.push(entry.forecast.name)
    }

    expect drawn.words_in("entry") == words
    expect drawn.shapes
        .filter(shape => shape.group == "entry" and shape.tag == "rect")
        .map(bar => bar.class)
      == bars
  }
}

test "a ranking's bars are as long as its scores, with the central half in one column" (seed: u8) {
  outlook = any_festival(seed).outlook()
  for index, drawn in drawn_panels(outlook) {
    ranking = outlook.panels[index].plot.ranking
    bars = drawn.shapes.filter(shape => shape.group == "entry" and shape.tag == "rect")
    for place, bar in bars {
      share = F64(ranking[place].score) / F64(ranking[0].score)
      expect is_near(bar.number("width"), share * bars[0].number("width"))
      expect (bar.number("x") == bars[0].number("x")) == (bar.class == "band")
      if place > 0 { expect bars[place - 1].points()[0] < bar.points()[0] }
    }
  }
}
