// Measures text. The rules can't ask the browser, and a downloaded poster may be shown in another
// font anyway. So there are two measures, for two jobs:
//
// - `rough_width` guesses whether text will fit. It's a little generous for Helvetica, since a
//   title or a key is drawn as wide as its font makes it.
// - `drawn_width` is what a row of a name is stretched or squeezed to, in any font. It keeps close
//   to Helvetica, regular or bold, so that the letters are hardly bent.
import unicode
import unicode/wrapping

// In hundredths of the font's size.
fn rough_char_width(c: Char) -> Int {
  match c {
    'i' | 'j' | 'l' | 'I' | '.' | ',' | '\'' | '’' | '!' | ' ' => 28
    'f' | 't' | 'r' | '-' | '(' | ')' => 36
    'm' | 'w' | 'M' | 'W' | '@' | '…' => 92
    else => if unicode.is_upper(c) { 72 } else { 58 * unicode.char_width(c) }
  }
}

fn rough_width(text: Str, font_size: Int) -> Int {
  var total = 0
  for c in text.chars { total += rough_char_width(c) }

  total * font_size / 100
}

// Helvetica's own widths, regular and bold, in hundredths of the font's size.
fn helvetica_widths(c: Char) -> (Int, Int)? {
  match c {
    'i' | 'j' | 'l' | '\'' | '’' | '‘' => (22, 28)
    ' ' | ',' | '.' | '/' | 'I' => (28, 28)
    'f' | 't' | '!' | ':' | ';' => (28, 33)
    'r' | '(' | ')' | '-' | '"' | '“' | '”' => (33, 39)
    'c' | 'k' | 's' | 'v' | 'x' | 'y' | 'z' | 'J' => (50, 56)
    'a' | 'e' | '0'..='9' => (56, 56)
    'b' | 'd' | 'g' | 'h' | 'n' | 'o' | 'p' | 'q' | 'u' | 'L' | '?' => (56, 61)
    'F' | 'T' | 'Z' => (61, 61)
    'E' | 'P' | 'S' | 'V' | 'X' | 'Y' => (67, 67)
    'A' | 'B' | 'K' | '&' => (67, 72)
    'G' | 'O' | 'Q' | 'w' => (76, 78)
    'm' | 'M' => (83, 87)
    else => none
  }
}

pub fn drawn_width(text: Str, font_size: Int, is_bold: Bool) -> Int {
  var total = 0

  // An accent adds nothing to its letter's width.
  for glyph in unicode.graphemes(unicode.nfd(text)) { total += glyph_width(glyph, is_bold) }

  total * font_size / 100
}

// A glyph is what a reader takes for one character. An emoji or a Korean syllable is one square,
// however many characters spell it.
fn glyph_width(glyph: Str, is_bold: Bool) -> Int {
  var total = 0, is_square = false
  for c in glyph.chars {
    if c is '\u{fe0f}' | '\u{1f000}'..='\u{1ffff}' { return 120 }
    if unicode.char_width(c) == 2 { is_square = true }
    (regular, bold) = helvetica_widths(c) else (rough_char_width(c), rough_char_width(c))

    // From Hebrew to Sinhala, most letters are joined up or narrow.
    is_narrow = c is '\u{590}'..='\u{dff}'
    total += if is_narrow { regular * 4 / 5 } else if is_bold { bold } else { regular }
  }

  if is_square { 100 } else { total }
}

// The usual font size, or a smaller one if the text wouldn't fit at that.
pub fn size_to_fit(text: Str, usual: Int, room: Int) -> Int {
  min(usual, room * 100 / max(1, rough_width(text, 100)))
}

// A name on the map is wrapped by its rough width, which is the same when it's bold. So a moved
// name keeps its rows when its station becomes an interchange. Its place is saved with a width to
// wrap at and not with its rows, so another measure would also break saved names differently.
pub fn wrap(text: Str, font_size: Int, most_width: Int) -> List<Text> {
  wrapping.at_spaces(text, F64(most_width), piece => F64(rough_width(piece, font_size)))
}

expect rough_width("Mill", 100) == 176 and rough_width("東京", 100) == 232
expect [false, true].map(is_bold => drawn_width("Mill 東", 100, is_bold)) == [277, 299]

expect ["í", "서울", "👨‍👩‍👧‍👦", "🇵🇹", "❤️"].map(it => drawn_width(it, 100, false))
  == [22, 200, 120, 120, 120]

expect size_to_fit("Mill", 100, 88) == 50 and size_to_fit("", 100, 88) == 100
expect wrap("The Damp Flat", 100, 500) == ["The Damp", "Flat"]
