// A page can hold any text, but a file of XML can't be opened at all if it has a control character.

// This is `Char` in section 2.2 of XML 1.0.
spec fn is_xml_char(code: Int) -> Bool {
  code is 0x9 | 0xa | 0xd | 0x20..=0xd7ff | 0xe000..=0xfffd | 0x10000..=0x10ffff
}

pub fn with_only_xml_chars(text: Str) -> Text {
  claim utf8_chars(result) == utf8_chars(text).map(it => if is_xml_char(it) { it } else { 0x20 })

  var allowed = ""
  for letter in text.chars {
    is_control = letter < ' ' and letter is not '\t' | '\n' | '\r'
    allowed.push_char(if is_control or letter is '\u{fffe}' | '\u{ffff}' { ' ' } else { letter })
  }

  allowed
}
