// Guesses how wide text will be. The rules can't ask the browser, and a downloaded poster may be
// shown in another font anyway, so the guess is a little generous for Helvetica.
import unicode
import unicode/wrapping

// In hundredths of the font's size.
fn char_width(c: Char) -> Int {
  match c {
    'i' | 'j' | 'l' | 'I' | '.' | ',' | '\'' | '’' | '!' | ' ' => 28
    'f' | 't' | 'r' | '-' | '(' | ')' => 36
    'm' | 'w' | 'M' | 'W' | '@' | '…' => 92
    else => if unicode.is_upper(c) { 72 } else { 58 * unicode.char_width(c) }
  }
}

pub fn width(text: Str, font_size: Int) -> Int {
  var total = 0
  for c in text.chars { total += char_width(c) }

  total * font_size / 100
}

// The usual font size, or a smaller one if the text wouldn't fit at that.
pub fn size_to_fit(text: Str, usual: Int, room: Int) -> Int {
  min(usual, room * 100 / max(1, width(text, 100)))
}

pub fn wrap(text: Str, font_size: Int, most_width: Int) -> List<Text> {
  wrapping.at_spaces(text, F64(most_width), piece => F64(width(piece, font_size)))
}

expect width("Mill", 100) == 176 and width("東京", 100) == 232
expect size_to_fit("Mill", 100, 88) == 50 and size_to_fit("", 100, 88) == 100
expect wrap("The Damp Flat", 100, 500) == ["The Damp", "Flat"]
