test "a name is escaped, and a long one keeps its whole text in a tooltip" {
  room = Room { style: :muted, width: 100.0, max_columns: 5 }
  expect name(room, 1.04, 2.0, "<&>").text()
    == "<text class='muted' x='1' y='2'>&lt;&amp;&gt;</text>\n"
  expect name(room, 1.0, 2.0, "Headliner").text()
    == "<g><title>Headliner</title><text class='muted' x='1' y='2'>Head…</text>\n</g>\n"
}

test "points are written to a tenth of a pixel" {
  expect horizontal("grid", 0.26, 9.0, 3.5).text()
    == "<polyline class='grid' points='0.3,3.5 9,3.5'/>\n"
}
