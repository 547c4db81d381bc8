// Works out what an edit did to a list of stops, from its text before and after.
import ./rules/network { Stop }

// Blank rows count, even at the end.
fn rows_of(text: Str) -> List<Str> { text.split('\n').list() }

// `from` and `to` are the keys of the name that the row had, and of the one that it has now.
pub data Correction { row: Int, from: Text, to: Text }

// This is none unless just one row changed, and none was added or removed.
pub fn correction(before: Str, after: Str) -> Correction? {
  (was, now) = (rows_of(before), rows_of(after))
  row = shared_start(was, now)
  if was.size != now.size or row == was.size or was[row + 1..] != now[row + 1..] { return none }
  Correction { row, from: Stop(was[row]).key, to: Stop(now[row]).key }
}

// A row that was only joined to its neighbor is still there.
pub fn removes_row(before: Str, after: Str, row: Int) -> Bool {
  (was, now) = (rows_of(before), rows_of(after))
  now.size < was.size and not in_place_of(row, was, now).any(it => it.contains(was[row]))
}

// What's left of `now` without the rows that are unchanged above `row` and below it.
fn in_place_of(row: Int, was: [Str], now: [Str]) -> List<Str> {
  rest = now[shared_start(was[..row], now)..]
  rest[..rest.size - shared_start(was[row + 1..].reversed(), rest.reversed())]
}

fn shared_start(a: [Str], b: [Str]) -> Int {
  var count = 0
  while count < min(a.size, b.size) and a[count] == b[count] { count += 1 }

  count
}
