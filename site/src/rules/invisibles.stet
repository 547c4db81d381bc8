// Pasted text often has marks that don't show, such as zero-width spaces and soft hyphens.
import unicode

// Tags can't be seen either, but they're all that tells Scotland's flag from England's.
fn is_invisible(letter: Char) -> Bool {
  unicode.is_default_ignorable(letter) and letter is not '\u{e0020}'..='\u{e007f}'
}

pub fn without_invisibles(text: Str) -> Text {
  var visible = ""
  for letter in text.chars {
    if not is_invisible(letter) { visible.push_char(letter) }
  }

  visible
}

pub fn looks_blank(text: Str) -> Bool {
  text.chars.all(letter => letter.is_space() or is_invisible(letter))
}
