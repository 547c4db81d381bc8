// Works out what an edit did to a list of stops, from its text before and after.
import ./rules/invisibles { looks_blank }
import ./rules/network { Stop }
import ./rules/years { Dated }

// Blank rows count, even at the end.
fn rows_of(text: Str) -> List<Str> { text.split('\n').list() }

fn keys_of(rows: [Str]) -> List<Text> {
  rows.filter(row => not looks_blank(row)).map(row => Stop(row).key)
}

spec fn differ_only_at(row: Int, was: [Str], now: [Str]) -> Bool {
  was.size == now.size
    and 0 <= row < was.size
    and every i in 0..was.size { (was[i] != now[i]) == (i == row) }
}

// This is none unless just one row changed, and none was added or removed.
pub fn changed_row(before: Str, after: Str) -> Int? {
  claim every row: Int {
    (result == row) == differ_only_at(row, rows_of(before), rows_of(after))
  }

  (was, now) = (rows_of(before), rows_of(after))
  row = shared_start(was, now)
  if was.size != now.size or row == was.size or was[row + 1..] != now[row + 1..] { return none }
  row
}

// The keys of the name that a row had, and of the one that it has now.
pub data Correction { from: Text, to: Text }

// This is none unless one row's name was replaced by one name, which may have been pasted with a
// line break.
pub fn correction(before: Str, after: Str) -> Correction? {
  // If just one row changed, that's a correction of its name, unless it was blank or is now.
  claim every row: Int {
    if differ_only_at(row, rows_of(before), rows_of(after)) {
      (from, to) = (rows_of(before)[row], rows_of(after)[row])
      if looks_blank(from) or looks_blank(to) {
        result is none
      } else {
        result == Correction { from: Stop(from).key, to: Stop(to).key }
      }
    }
  }

  // Any other edit that adds no row is no correction.
  claim if rows_of(after).size <= rows_of(before).size and result is not none {
    any row: Int { differ_only_at(row, rows_of(before), rows_of(after)) }
  }

  (was, now) = (rows_of(before), rows_of(after))
  row = shared_start(was, now)
  if now.size < was.size or row == was.size { return none }
  end = row + 1 + now.size - was.size
  if was[row + 1..] != now[end..] { return none }
  [from] = keys_of([was[row]]) else return none
  [to] = keys_of(now[row..end]) else return none
  Correction { from, to }
}

// A row that was only joined to its neighbor is still there.
pub fn removes_row(before: Str, after: Str, row: Int) -> Bool {
  (was, now) = (rows_of(before), rows_of(after))
  now.size < was.size and not in_place_of(row, was, now).any(it => it.contains(was[row]))
}

// Whether taking out these bytes would leave nothing of some row's name.
pub fn has_whole_name(text: Str, from: Int, to: Int) -> Bool {
  var start = 0
  for row in rows_of(text) {
    name = Dated(row).name
    rest = name[..(from - start).clamp(0, name.size)] + name[(to - start).clamp(0, name.size)..]
    if looks_blank(rest) and not looks_blank(name) { return true }
    start += row.size + 1
  }

  false
}

// Whether the row has come apart, and given back a name that stood there in `original`.
pub fn restores_name(original: Str, before: Str, after: Str, row: Int) -> Bool {
  was = rows_of(before)
  old_keys = keys_of(in_place_of(row, was, rows_of(original)))
  parts = in_place_of(row, was, rows_of(after))
  not parts.has(was[row]) and keys_of(parts).any(key => old_keys.has(key))
}

// What's left of `now` without the rows that are unchanged above `row` and below it.
fn in_place_of(row: Int, was: [Str], now: [Str]) -> List<Str> {
  rest = now[shared_start(was[..row], now)..]
  rest[..rest.size - shared_start(was[row + 1..].reversed(), rest.reversed())]
}

fn shared_start(a: [Str], b: [Str]) -> Int {
  var count = 0
  while count < min(a.size, b.size) and a[count] == b[count] { count += 1 }

  count
}
