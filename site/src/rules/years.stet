// Parts a row such as "York (1998-2003)" into its name and its year. Here a span counts as a year.
import ./invisibles { looks_blank, marks_in }
import ./punctuation { is_dash, is_dash_code }

// `name` is as it was typed, and `year` is as it's shown. An *open* year, as in "York (19", is one
// whose bracket hasn't been closed. It's no part of the name, and it isn't a year yet.
pub data Dated { name: Str, year: Text? }

pub fn Dated.new(row: Str) -> Dated {
  claim if row.cut_last('(') is (before, some(rest))
      and not looks_blank(before)
      and closes_a_year(marks_in(rest)) {
    result.name == before and result.year is some(year) and shows(year, marks_in(rest))
  } else if row.cut_last('(') is (before, some(rest))
      and not looks_blank(before)
      and is_open_year(marks_in(rest)) {
    result.name == before and result.year is none
  } else {
    result.name == row and result.year is none
  }

  claim if result.year is not none { not looks_blank(row) }

  (name, some(rest)) = row.cut_last('(') else return Dated { name: row, year: none }
  if looks_blank(name) { return Dated { name: row, year: none } }
  marks = marks_in(rest)
  year = year_of(marks)
  Dated { name: if year is not none or is_open_year(marks) { name } else { row }, year }
}

// However much of a year has been typed or rubbed out, the row has the name that's before it.
pub proof fn any_part_of_a_year_keeps_the_name(row: Str, year: [Char], size: Int) {
  require closes_a_year(year) and 0 <= size <= year.size
  claim if row.cut_last('(') is (name, some(typed))
      and not looks_blank(name)
      and marks_in(typed) == year[..size] {
    Dated(row).name == name
  }
}

// Four digits and a bracket, or four digits, a dash, four more and a bracket.
spec fn closes_a_year(marks: [Char]) -> Bool {
  (marks.size == 5 or marks.size == 10) and every i, mark in marks {
    if i == marks.size - 1 {
      mark == ')'
    } else if i == 4 {
      is_dash_code(Int(mark))
    } else {
      '0' <= mark <= '9'
    }
  }
}

// It has the same digits, with an en dash and no bracket.
spec fn shows(year: Str, marks: [Char]) -> Bool {
  utf8_chars(year)
    == marks[..marks.size - 1].map(it => if is_dash_code(Int(it)) { 0x2013 } else { Int(it) })
}

// Here and below, the marks are those after the opening bracket.
fn is_open_year(marks: [Char]) -> Bool {
  claim result
    == (marks.size < 10 and every i, mark in marks {
      if i == 4 { is_dash_code(Int(mark)) } else { '0' <= mark <= '9' }
    })

  for i, mark in marks {
    fits = if i == 4 { is_dash(mark) } else { i < 9 and mark is '0'..='9' }
    if not fits { return false }
  }

  true
}

// A whole year is an open one that has all its digits, and then a bracket.
fn year_of(marks: [Char]) -> Text? {
  claim (result is not none) == closes_a_year(marks)
  claim if result is some(year) { shows(year, marks) }

  if marks.size is not 5 | 10 or marks.last() != ')' { return none }
  inside = marks[..marks.size - 1]
  if not is_open_year(inside) { return none }
  var year = ""
  for mark in inside {
    year.push_char(if is_dash(mark) { '–' } else { mark })
  }

  year
}
