// Makes a run of typing in one row a single correction. Each key is applied to the design as it was
// when the run began, so the spellings on the way leave no trace.
import ./design { Design }
import ./edits

pub type Run { start: Design, line: Int, row: Int }

// Takes a line's text after an edit. Whoever changes the design in another way has to end the run.
pub fn enter(edit design: Design, edit run: Run?, line: Int, text: Str) {
  before = copy design.lines[line].stops

  // Typing a letter over itself changes nothing, so it doesn't end the run.
  if text == before { return }
  row = edits.correction(before, text)?.row
  if run is some(current) and current.line == line {
    if row == current.row {
      current.respell(edit design, text)
      return
    }

    if edits.removes_row(before, text, current.row) {
      current.respell(edit design, text)
      run = none
      return
    }
  }

  run = row.map(it => Run { start: design, line, row: it })
  design.set_stops(line, text)
}

fn Run.respell(self, edit design: Design, text: Str) {
  var pasted = @start
  pasted.set_stops(@line, text)
  design.set_stops(@line, text)

  // A new station that has found its place needn't search again at each key.
  keeps_layout = design.is_settled and not pasted.is_settled and have_same_pins(design, pasted)
  if not keeps_layout { design = pasted }
}

// This counts the pins that are waiting too.
fn have_same_pins(a: Design, b: Design) -> Bool {
  a.spots.all(spot => not spot.is_pinned or b.spots.has(spot))
    and b.spots.all(spot => not spot.is_pinned or a.spots.has(spot))
}
