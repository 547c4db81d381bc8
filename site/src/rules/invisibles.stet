// Pasted text often has marks that don't show, such as zero-width spaces and soft hyphens, and
// control characters, which show as boxes.
import unicode

// The claims here spell out which characters don't count, so that no other can be lost.

// This is Unicode 17's Default_Ignorable_Code_Point, without the tags.
spec fn is_undrawn(code: Int) -> Bool {
  code is 0xad | 0x34f | 0x61c | 0x115f..=0x1160 | 0x17b4..=0x17b5 | 0x180b..=0x180f
    or code is 0x200b..=0x200f | 0x202a..=0x202e | 0x2060..=0x206f | 0x3164 | 0xfe00..=0xfe0f
    or code is 0xfeff | 0xffa0 | 0xfff0..=0xfff8 | 0x1bca0..=0x1bca3 | 0x1d173..=0x1d17a
    or code is 0xe0000..=0xe001f | 0xe0080..=0xe0fff
}

spec fn is_control_code(code: Int) -> Bool { code is 0..=0x1f | 0x7f..=0x9f | 0xfffe | 0xffff }

// This is Unicode's White_Space, without the control characters.
spec fn is_space_code(code: Int) -> Bool {
  code is 0x20 | 0xa0 | 0x1680 | 0x2000..=0x200a | 0x2028 | 0x2029 | 0x202f | 0x205f | 0x3000
}

// Tags can't be seen either, but they're all that tells Scotland's flag from England's.
fn is_invisible(letter: Char) -> Bool {
  unicode.is_default_ignorable(letter) and letter is not '\u{e0020}'..='\u{e007f}'
}

pub fn without_invisibles(text: Str) -> Text {
  claim utf8_chars(result) == utf8_chars(text).filter(it => not is_undrawn(it))

  var visible = ""
  for letter in text.chars {
    if not is_invisible(letter) { visible.push_char(letter) }
  }

  visible
}

// The last two aren't characters at all. They count too, since a downloaded poster can't have them.
fn is_control(letter: Char) -> Bool {
  letter is '\u{0}'..='\u{1f}' | '\u{7f}'..='\u{9f}' | '\u{fffe}' | '\u{ffff}'
}

// Typed text goes through this wherever it's shown outside its box.
pub fn controls_as_spaces(text: Str) -> Text {
  claim utf8_chars(result)
    == utf8_chars(text).map(it => if is_control_code(it) { 0x20 } else { it })

  var spaced = ""
  for letter in text.chars {
    spaced.push_char(if is_control(letter) { ' ' } else { letter })
  }

  spaced
}

fn is_blank(letter: Char) -> Bool {
  letter.is_space() or is_control(letter) or is_invisible(letter)
}

// The characters that leave some ink.
pub fn marks_in(text: Str) -> List<Char> {
  claim result.map(mark => Int(mark)) == utf8_chars(text)
    .filter(it => not (is_space_code(it) or is_control_code(it) or is_undrawn(it)))

  var marks = List<Char>()
  for letter in text.chars {
    if not is_blank(letter) { marks.push(letter) }
  }

  marks
}

pub fn looks_blank(text: Str) -> Bool {
  claim result == every code in utf8_chars(text) {
    is_space_code(code) or is_control_code(code) or is_undrawn(code)
  }

  for letter in text.chars {
    if not is_blank(letter) { return false }
  }

  true
}
