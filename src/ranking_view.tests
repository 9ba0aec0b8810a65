import ./helpers/fixtures { steady }

// Returns the text of the entries, without the markup or the two lines of heading.
fn entries_of(speeds: List<Int>) -> Text {
  ensemble = steady(speeds)
  block = draw(BoxPlot(ensemble), ensemble.forecasts)
  texts = block.shapes.text().split('>').map(piece => Text(piece.cut('<').0.trim()))
  texts.filter(text => not text.is_empty())[2..].join(" ")
}

test "each forecast is listed with its place and its score" {
  expect entries_of([30, 4, 6, 5, 3]) == "1 67% f3 2 50% f1 3 50% f2 4 0% stray f0 5 0% f4"
}

test "two forecasts have no scores" { expect entries_of([1, 2]) == "1 f0 2 f1" }
