// How wide words are in Helvetica, or in Arial, which has the same widths.
import unicode
import unicode/wrapping

// The least room between two pieces of text on a line. It's a little more than a space.
pub const gap = 4.0

// Every way that words are drawn. They're measured by the same row that gives their class, and a
// test checks that style.html gives each class this size and weight.
pub table TextStyle | class: Str           | size: F64 | is_bold: Bool {
  title             | "title"              | 26.0      | true
  heading           | "heading"            | 17.0      | true
  tinted_heading    | "heading tinted"     | 17.0      | true
  muted             | "muted"              | 13.0      | false
  move              | "move"               | 13.0      | false
  strong            | "strong"             | 13.0      | true
  danger            | "strong danger"      | 13.0      | true
  small             | "small"              | 11.0      | false
  small_strong      | "small strong"       | 11.0      | true
  small_end         | "small end"          | 11.0      | false
  note              | "small muted"        | 11.0      | false
  note_end          | "small muted end"    | 11.0      | false
  note_middle       | "small muted middle" | 11.0      | false
  small_with_halo   | "small middle halo"  | 11.0      | false
}

// Most of Helvetica's widths are whole eighteenths of its size, and the rest are rounded up here.
// A letter with an accent is only listed if it's wider than the bare letter.
const regular_widths = by_character([
  (4, "'ijlłſιіј‘’"),
  (5, " !,./:;I[\\]ft|¦·ìíîïĩīĭıŧΙІї"),
  (6, "()-`r\{}¡¨²³´¸¹ľŀ“”"),
  (7, "\"*ªºťг•"),
  (8, "°ĳζτкґ"),
  (9, "J^cksvxyzĸγεκλνξςЈзстухѕҐ"),
  (10, "#$0123456789?L_abdeghnopqu¢£¤¥§«¯±¶»ð÷þđħĿŁŋΓδηθουχГавенопрчьэяђєћџ–€"),
  (11, "+<=>FTZ~¬µ¿×ßøŉŦΖΤαβμρЗКТбдилц"),
  (12, "&ABEKPSVXYÞďΑΒΕΚΞΡΣΥΧσφЅАБВЕЛРУХЧЬъ"),
  (13, "CDHNRUwÐĐĦŊΔΗΛΝΠπψЄЏДИНПСЭЯжмы"),
  (14, "GOQ©®ØĲΘΟΩОФЦю"),
  (15, "Mm¼½¾ΜΦωМЪфшщњ"),
  (16, "%æΨЂЋЫ"),
  (17, "WœЖШЩљ"),
  (18, "ÆŒ—…"),
  (19, "@ЊЮ"),
  (20, "Љ"),
])

const bold_widths = by_character([
  (5, " ',./I\\ijl·ıłſΙιІіј‘’"),
  (6, "!()-:;[]`ft|¡¦¨²³´¸¹ŧї"),
  (7, "*r\{}ªºľ•"),
  (8, "°ξг"),
  (9, "\"zŀťεζτзктҐґ“”"),
  (10, "#$0123456789J_aceksvxy¢£¤¥§«¯±¶»÷ĳĸγθλνςЈаесухэєѕ–€"),
  (11, "+<=>?FLTZ^bdghnopqu~¬µ¿×ßðøþđħĿŁŋŦΓΖΣΤβδηκμουχГКТнопрчяђћџ"),
  (12, "EPSVXYÞΕΛΞΡΥΧαρЅЕЗРУХбвдилць"),
  (13, "&ABCDHKNRUÐďĐĦŉŊΑΒΔΗΚΝΠσφЁЄЏАБВДИЛНПСЧЬЭЯж"),
  (14, "GOQw©®ØΘΟπψОЦмъ"),
  (15, "M¼½¾ĲΜΦΨΩМш"),
  (16, "%mæωЂЋФЪфщыю"),
  (17, "WœЖњ"),
  (18, "@ÆŒЫљ—…"),
  (19, "ШЩЮ"),
  (20, "ЉЊ"),
])

fn by_character(rows: [(Int, Str)]) -> Map<Char, Int> {
  var widths = Map<Char, Int>()
  for (width, characters) in rows {
    for character in characters.chars { widths[character] = width }
  }

  widths
}

// Other alphabets come from another font, so their widths are generous guesses: a square, or enough
// for an emoji.
fn eighteenths(grapheme: Str, widths: Map<Char, Int>) -> Int {
  if widths.get(grapheme.char_list()[0]) is some(width) { return width }
  if widths.get(unicode.nfd(grapheme).char_list()[0]) is some(width) { return width }
  if unicode.display_width(grapheme) < 2 { 18 } else { 23 }
}

pub fn TextStyle.width(self, words: Str) -> F64 {
  var total = 0
  for grapheme in unicode.graphemes(words) {
    total += eighteenths(grapheme, if @is_bold { bold_widths } else { regular_widths })
  }

  F64(total) * @size / 18.0
}

// Returns how many of the graphemes fit in `width`, counting from the first.
pub fn TextStyle.count_fitting(self, graphemes: [Str], width: F64) -> Size {
  var used = 0.0
  for count, grapheme in graphemes {
    used += @width(grapheme)
    if used > width { return count }
  }

  graphemes.size
}

// Breaks the words into lines at their spaces, and within any word that's wider than a line.
pub fn TextStyle.wrap(self, words: Str, width: F64) -> List<Text> {
  var lines = List<Text>()
  for row in wrapping.at_spaces(words, width, word => @width(word)) {
    graphemes = unicode.graphemes(row).list()
    var start = 0
    while start < graphemes.size {
      end = start + max(1, @count_fitting(graphemes[start..], width))
      lines.push(graphemes[start..end].join(""))
      start = end
    }
  }

  lines
}
