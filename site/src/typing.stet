// Makes a run of typing in one row a single correction. Each key is applied to the design as it was
// when the run began, so the spellings on the way leave no trace.
import ./design { Design }
import ./edits

pub type TypingRun { pub readonly start: Design, line: Int, row: Int }

// Takes a line's text after an edit. If that typed one letter, `letter_row` is the row that it's
// on. Whoever changes the design in another way has to end the run.
pub fn enter(edit design: Design, edit run: TypingRun?, line: Int, text: Str, letter_row: Int?) {
  // A key in the run's row leaves the same pins and moved names as pasting the text when the run
  // began.
  claim if old run is some(it)
      and it.line == line
      and edits.changed_row(old design.lines[line].stops, text) == it.row {
    identical(run, old run) and has_choices_of(design, as_pasted(it.start, line, text))
  }

  // However a year was typed, the key that gives the row its name back leaves the design as it was
  // when the run began, apart from the text.
  claim if old run is some(it)
      and it.line == line
      and edits.changed_row(old design.lines[line].stops, text) == it.row
      and it.start.is_settled
      and it.start.keeps_stops(line, text) {
    identical(design, Design { ..it.start, lines: design.lines })
  }

  // Any other edit leaves those of a paste too, made now or when the run began.
  claim identical(design, old design)
    or has_choices_of(design, as_pasted(old design, line, text))
    or (old run is some(it) and has_choices_of(design, as_pasted(it.start, line, text)))

  claim design.lines[line].stops == text

  before = copy design.lines[line].stops

  // Typing a letter over itself changes nothing, so it doesn't end the run.
  if text == before { return }
  changed_row = edits.changed_row(before, text)
  if run is some(current) and current.line == line and changed_row == current.row {
    respell(edit design, current.start, line, text)
    return
  }

  start = match run.take() {
    some(ended) if ended.line == line and ended.is_overtaken(before, text) => ended.start
    else => copy design
  }

  respell(edit design, start, line, text)

  // A letter that's typed over several rows is a spelling on the way, so it begins a run too.
  run = (changed_row else letter_row).map(row => TypingRun { start, line, row })
}

spec fn has_choices_of(design: Design, other: Design) -> Bool {
  design.spots.has_pins_of(other.spots) and design.moved_names.is_same_as(other.moved_names)
}

// Whether the edit that ends the run shows that the row's last spelling wasn't its new name: the
// row has been removed, or Enter has parted two names that were run together.
fn TypingRun.is_overtaken(self, before: Str, after: Str) -> Bool {
  original = @start.lines[@line].stops
  has_same_letters = after.replace("\n", "") == before.replace("\n", "")
  edits.removes_row(before, after, @row)
    or edits.restores_name(original, before, after, @row)
    or (has_same_letters and edits.correction(original, after) is not none)
}

fn respell(edit design: Design, start: Design, line: Int, text: Str) {
  pasted = as_pasted(start, line, text)

  // A new station that has found its place needn't search again at each key. Any that's beyond the
  // edge has to, and then each search starts from the same design, so that it ends the same way.
  if design.is_settled and not pasted.is_settled {
    design.set_stops(line, text)
    design.moved_names = pasted.moved_names
    if design.remembers_layout() and have_same_pins(design, pasted) { return }
  }

  design = pasted
}

fn as_pasted(take design: Design, line: Int, text: Str) -> Design {
  design.set_stops(line, text)
  design
}

// This counts the pins that are waiting too.
fn have_same_pins(a: Design, b: Design) -> Bool {
  a.spots.by_key.all((key, _) => a.spots.pin_of(key) == b.spots.pin_of(key))
    and b.spots.by_key.all((key, _) => a.spots.pin_of(key) == b.spots.pin_of(key))
}
