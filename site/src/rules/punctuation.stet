// The styles of apostrophe, double quote and dash, which phones and word processors swap unasked.

table plain_mark(letter: Char) -> Char {
  '’' or '‘' or 'ʼ' or '`' or '´' => '\''
  '“' or '”' or '„'               => '"'
  '‐' or '–' or '—'               => '-'
  else                            => letter
}

pub fn is_dash(letter: Char) -> Bool {
  claim result == is_dash_code(Int(letter))

  plain_mark(letter) == '-'
}

pub fn with_plain_marks(text: Str) -> Text {
  claim utf8_chars(result) == utf8_chars(text).map(it => if is_apostrophe_code(it) {
    0x27
  } else if is_double_quote_code(it) {
    0x22
  } else if is_dash_code(it) {
    0x2d
  } else {
    it
  })

  var plain = ""
  for letter in text.chars { plain.push_char(plain_mark(letter)) }

  plain
}

// The claims list the marks again, by their codes, so that a slip in the table is caught.

spec fn is_apostrophe_code(code: Int) -> Bool {
  code is 0x27 | 0x2019 | 0x2018 | 0x2bc | 0x60 | 0xb4
}

spec fn is_double_quote_code(code: Int) -> Bool { code is 0x22 | 0x201c | 0x201d | 0x201e }
pub spec fn is_dash_code(code: Int) -> Bool { code is 0x2d | 0x2010 | 0x2013 | 0x2014 }

pub spec fn are_alike(a: Int, b: Int) -> Bool {
  a == b
    or (is_apostrophe_code(a) and is_apostrophe_code(b))
    or (is_double_quote_code(a) and is_double_quote_code(b))
    or (is_dash_code(a) and is_dash_code(b))
}
