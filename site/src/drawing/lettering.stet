// Guesses how wide text will be. The rules can't ask the browser, and a downloaded poster may be
// shown in another font anyway, so the guess is a little generous for Helvetica.
import unicode
import unicode/wrapping

// In hundredths of the font's size.
fn char_width(c: Char) -> Int {
  match c {
    'i' | 'j' | 'l' | 'I' | '.' | ',' | '\'' | '’' | '!' | ' ' => 28
    'f' | 't' | 'r' | '-' | '(' | ')' => 36
    'm' | 'w' | 'M' | 'W' | '@' | '…' => 92
    else => if unicode.is_upper(c) { 72 } else { 58 * unicode.char_width(c) }
  }
}

pub fn width(text: Str, font_size: Int) -> Int {
  var total = 0
  for c in text.chars { total += char_width(c) }

  total * font_size / 100
}

pub fn wrap(text: Str, font_size: Int, most_width: Int) -> List<Text> {
  wrapping.at_spaces(text, F64(most_width), piece => F64(width(piece, font_size)))
}

expect width("Mill", 100) == 176 and width("東京", 100) == 232
expect wrap("The Damp Flat", 100, 500) == ["The Damp", "Flat"]
