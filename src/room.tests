import ./helpers/charts { page_of }
import ./helpers/fixtures { steady }
import ./outlook { Outlook }
import ./performance { Performance }

test "a name is cut to its columns, and then to its width" {
  room = Room { style: :small, width: 45.0, max_columns: 6 }
  expect room.keep_end("little") == "little" and room.keep_end("littler") == "…ttler"
  expect room.keep_end("WWWW1") == "…WW1"
  expect room.keep_start("little") == "little" and room.keep_start("littler") == "littl…"
  expect room.keep_start("1WWWW") == "1WW…"
}

test "control characters take room, since each is drawn as a replacement character" {
  room = Room { style: :small, width: 45.0, max_columns: 6 }
  expect room.keep_end("{"\u{1}".repeat(50)}7") == "…\u{1}\u{1}7"
}

test "each place on the chart cuts a name in narrow letters at its own number of columns" {
  long = "i".repeat(40)
  var ensemble = steady([1, 2, 3, 4, 30])
  for edit forecast in ensemble.forecasts { forecast.name = "{long}{forecast.name}" }
  page = page_of(Outlook(ensemble, [Performance { name: long, start: 0, end: 60 }], 15))
  panel = page.only_panel()
  ranked = panel.words_in("entry").filter(words => words.starts_with("…"))
  expect page.names().map(name => name.char_count()) == [28]
  expect panel.caption().central.char_count() == 14
  expect ranked.map(label => label.char_count()) == [13, 13, 13, 13, 9]
  expect panel.words_in("strays").map(label => label.char_count()) == [10]
}
