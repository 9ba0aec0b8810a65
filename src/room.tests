test "a name is cut to its columns, and then to its width" {
  room = Room { style: :small, width: 45.0, max_columns: 6 }
  expect room.keep_end("little") == "little" and room.keep_end("littler") == "…ttler"
  expect room.keep_end("WWWW1") == "…WW1"
  expect room.keep_start("little") == "little" and room.keep_start("littler") == "littl…"
  expect room.keep_start("1WWWW") == "1WW…"
}

test "control characters take room, since each is drawn as a replacement character" {
  room = Room { style: :small, width: 45.0, max_columns: 6 }
  expect room.keep_end("{"\u{1}".repeat(50)}7") == "…\u{1}\u{1}7"
}
