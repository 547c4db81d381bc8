// Sets out an entry of the poster's index, at one size and on as many rows as it needs.
import unicode
import ./lettering { drawn_width }
import ../rules/punctuation { with_plain_marks }

pub const font_size = 160

// What's never broken: a letter with its accents, an emoji, a space, or a whole year or span. The
// space before a year counts as the year's.
data Piece { text: Text, width: Int, is_year: Bool }

// `year` is empty unless the row ends with one, and has any space that's before it.
pub data EntryRow { name: Text, year: Text, width: Int }

pub fn wrap_entry(name: Str, year: Str?, is_bold: Bool, room: Int) -> List<EntryRow> {
  claim every row in result { row.width <= room }

  var pieces = List<Piece>()
  for word in name.split(' ') {
    if not pieces.is_empty() { pieces.push(name_piece(" ", is_bold)) }
    for glyph in unicode.graphemes(word) { pieces.push(name_piece(glyph, is_bold)) }
  }

  if year is some(it) { pieces.extend([year_piece(" "), year_piece(it)]) }

  // A glyph that's wider than a whole row is squeezed.
  broken(pieces, room).map(row => EntryRow {
    name: text_of(row.filter(piece => not piece.is_year)),
    year: text_of(row.filter(piece => piece.is_year)),
    width: min(room, width_of(row)),
  })
}

fn name_piece(text: Str, is_bold: Bool) -> Piece {
  Piece { text, width: drawn_width(text, font_size, is_bold), is_year: false }
}

// A year is never bold.
fn year_piece(text: Str) -> Piece {
  Piece { text, width: drawn_width(text, font_size, false), is_year: true }
}

fn text_of(pieces: [Piece]) -> Text { pieces.map(piece => piece.text).join("") }

fn width_of(pieces: [Piece]) -> Int { pieces.sum(piece => piece.width) }

fn broken(pieces: [Piece], room: Int) -> List<List<Piece>> {
  // Only spaces are left out, and only a piece that's alone can be too wide for its row.
  claim result.flat_map(row => row).filter(it => it.text != " ")
    == pieces.filter(it => it.text != " ")
  claim every row in result { row.size == 1 or width_of(row) <= room }

  var rows = List<List<Piece>>(), start = 0
  while start < pieces.size {
    if pieces[start].text == " " {
      start += 1
      continue
    }

    end = start + first_row_size(pieces[start..], room)
    rows.push(pieces[start..end])
    start = end
  }

  rows
}

// A row ends at a space if it can, or else after a dash, or else wherever it's full.
fn first_row_size(pieces: [Piece], room: Int) -> Int {
  require not pieces.is_empty()
  claim 1 <= result <= pieces.size and (result == 1 or width_of(pieces[..result]) <= room)

  var size = 0, width = 0, at_space: Int? = none, at_dash: Int? = none
  for piece in pieces {
    if piece.text == " " and size > 0 { at_space = size }
    width += piece.width
    if width > room { return at_space else (at_dash else max(1, size)) }
    size += 1
    if with_plain_marks(piece.text) == "-" { at_dash = size }
  }

  size
}
