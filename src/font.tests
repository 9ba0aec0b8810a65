import ./helpers/legibility { helvetica_width }

test "no character of ASCII is taken as narrower than it is, or much wider" {
  (style, words) = (each(TextStyle.all), "{Char(u8(each(32..127)))}")
  exact = helvetica_width(words, if style.is_bold { "bold" } else { "normal" }, style.size)
  expect exact - 0.02 <= style.width(words) <= exact + style.size / 18.0
}

test "an accent adds no width, unless it's wider than its letter" {
  expect TextStyle.small.width(each("Müller Café", "Mu\u{308}ller Cafe\u{301}"))
    == TextStyle.small.width("Muller Cafe")
  expect TextStyle.small.width("î") > TextStyle.small.width("i")
}

test "words wrap at their spaces, and a word is only broken if it has to be" {
  expect TextStyle.muted.wrap("12 kilometres per hour", 80.0) == ["12 kilometres", "per hour"]
  expect TextStyle.muted.wrap("12 WWWWWWWW", 80.0) == ["12", "WWWWWW", "WW"]
}
