// Shortens a name of the user's to the room that it has.
import unicode
import ./font { TextStyle }

// The width keeps a name clear of its neighbours, whatever its letters. The columns count its
// characters, with two for a wide one, and keep a name in narrow letters as short as the others.
pub data Room { style: TextStyle, width: F64, max_columns: Int = Int.max_value() }

// Each of these is roughly how many ordinary letters fit in its place. They were the only limits
// before words were measured. No word would overlap without them, but they decide where most long
// names are cut, so changing one changes the labels.
pub const performance_columns = 28    // A performance's name, left of the time axis.
pub const central_columns = 14        // After "Most central: ", in a caption.
pub const ranked_columns = 13         // In a ranking, beside a score.
pub const ranked_stray_columns = 9    // There too, where the word "stray" takes four of them.
pub const plotted_stray_columns = 10  // Beside a stray's curve, where a name covers the plot.

// Returns the name, or as much of its start as fits and an ellipsis.
pub fn Room.keep_start(self, name: Str) -> Text {
  short = unicode.truncate(name, @max_columns)
  if @style.width(short) <= @width { return short }
  graphemes = unicode.graphemes(short).list()
  count = @style.count_fitting(graphemes, @width - @style.width("…"))
  "{graphemes.first_items(count).join("")}…"
}

// Returns the name, or an ellipsis and as much of its end as fits.
pub fn Room.keep_end(self, name: Str) -> Text {
  short = unicode.truncate_start(name, @max_columns)
  if @style.width(short) <= @width { return short }
  graphemes = unicode.graphemes(short).list()
  count = @style.count_fitting(graphemes.reversed(), @width - @style.width("…"))
  "…{graphemes.last_items(count).join("")}"
}
