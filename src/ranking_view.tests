import ./helpers/charts { page_of }
import ./helpers/fixtures { steady }
import ./outlook { Outlook }

fn entries_of(speeds: List<Int>) -> Text {
  page_of(Outlook(steady(speeds), [], 15)).only_panel().words_in("entry").join(" ")
}

test "each forecast is listed with its place and its score" {
  expect entries_of([30, 4, 6, 5, 3]) == "1 67% f3 2 50% f1 3 50% f2 4 0% stray f0 5 0% f4"
}

test "two forecasts have no scores" { expect entries_of([1, 2]) == "1 f0 2 f1" }
