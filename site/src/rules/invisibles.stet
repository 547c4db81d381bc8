// Pasted text often has marks that don't show, such as zero-width spaces and soft hyphens, and
// control characters, which show as boxes.
import unicode

// Tags can't be seen either, but they're all that tells Scotland's flag from England's.
fn is_invisible(letter: Char) -> Bool {
  unicode.is_default_ignorable(letter) and letter is not '\u{e0020}'..='\u{e007f}'
}

pub fn without_invisibles(text: Str) -> Text {
  var visible = ""
  for letter in text.chars {
    if not is_invisible(letter) { visible.push_char(letter) }
  }

  visible
}

// The last two aren't characters at all. They count too, since a downloaded poster can't have them.
fn is_control(letter: Char) -> Bool {
  letter is '\u{0}'..='\u{1f}' | '\u{7f}'..='\u{9f}' | '\u{fffe}' | '\u{ffff}'
}

// Typed text goes through this wherever it's shown outside its box.
pub fn controls_as_spaces(text: Str) -> Text {
  var spaced = ""
  for letter in text.chars { spaced.push_char(if is_control(letter) { ' ' } else { letter }) }

  spaced
}

pub fn looks_blank(text: Str) -> Bool {
  text.chars.all(letter => letter.is_space() or is_control(letter) or is_invisible(letter))
}
