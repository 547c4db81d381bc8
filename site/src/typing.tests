// Compares the pins, and the places of moved names, with a plain model of README.md's rule. The
// model is told each whole name, and the design only sees the text after each key.
import ./editions { from_saved, to_saved }
import ./rules/grid { Point }
import ./rules/name_places { NamePlace }
import ./samples

// The names begin like each other, so that typing one spells others on the way.
table Name | typed: Str | key: Str {
  blank    | ""         | ""
  a        | "A"        | "a"
  ab       | "Ab"       | "ab"
  shouted  | " AB"      | "ab"
  ab_c     | "Ab c"     | "ab c"
  b        | "B"        | "b"
  ba       | "Ba"       | "ba"
}

type Manner = rubbed_out | typed_over | pasted

type Step =
  | retype(Name, Manner, is_slow: Bool)
  | go_to(line: u8, row: u8)
  | add_row(Name)
  | remove_row
  | pin(Name)
  | move(Name)
  | regrow
  | redraw

type Steps = List<Step> where it.size <= 16

type Model {
  lines: List<List<Name>> = [[:ab_c, :ab, :ba], [:ab, :b]],
  // The pins when the last run ended.
  kept: Map<Text, Point> = Map(),
  // The offsets of the moved names at that time.
  moved: Map<Text, Point> = Map(),
  // The line and row of the run that's going on, and the name that the row had.
  run: (Int, Int, Name)? = none,
}

fn Model.is_listed(self, key: Str) -> Bool { @lines.any(rows => rows.any(name => name.key == key)) }

// The pins if the run were to end now, including those that wait.
fn Model.pins(self) -> Map<Text, Point> { @passed_on(@kept) }

fn Model.passed_on(self, take pins: Map<Text, Point>) -> Map<Text, Point> {
  (line, row, was) = @run else return pins
  now = @lines[line][row]
  if @is_listed(was.key) or now == :blank or pins.has(now.key) { return pins }
  if pins.swap_remove(was.key) is some(point) { pins[now.key] = point }

  pins
}

fn Model.end_run(edit self) {
  @kept = @pins()
  @moved = @passed_on(@moved)
  @run = none
}

fn Model.retype(edit self, line: Int, row: Int, name: Name) {
  if @run.map(it => (it.0, it.1)) != some((line, row)) {
    @end_run()
    @run = (line, row, @lines[line][row])
  }

  @lines[line][row] = name
}

// Of two rows that are alike and together, nobody can tell which went. It counts as the run's.
fn Model.remove_row(edit self, line: Int, row: Int) {
  rest = without(@lines[line], row)
  if @run is some(run) and run.0 == line and without(@lines[line], run.1) == rest { @run = none }
  @end_run()
  @lines[line] = rest
}

fn without(rows: [Name], row: Int) -> List<Name> { rows[..row] + rows[row + 1..] }

fn Model.rows(self, line: Int) -> List<Text> { @lines[line].map(name => "{name.typed}") }

// What a row holds after each key.
fn spellings(from: Str, to: Str, manner: Manner) -> List<Text> {
  growing = List.filled_by(to.size, i => "{to[..i + 1]}")
  match manner {
    :rubbed_out => List.filled_by(from.size, i => "{from[..i]}").reversed() + growing
    :typed_over if not to.is_empty() => growing
    else => [to]
  }
}

// Stands in for the page.
type Desk { design: Design, run: TypingRun? = none }

fn Desk.enter(edit self, line: Int, rows: [Text], letter_row: Int? = none) {
  enter(edit @design, edit @run, line, rows.join("\n"), letter_row)
}

fn Desk.change(edit self, make_change: fn(edit Design)) {
  make_change(edit @design)
  @run = none
}

fn Desk.redraw(edit self) { @design.settle(@design.grow()) }

fn Desk.expect_pins(self, pins: Map<Text, Point>) {
  pinned = @design.spots.list().filter(spot => spot.is_pinned)
  expect Map.of(pinned, spot => (spot.key, spot.point)) == pins and pinned.size == pins.size
}

// Returns the desk after the steps, and the line and row that they ended on.
fn compare_with_model(steps: [Step]) -> (Desk, Int, Int) {
  var model = Model {}, line = 0, row = 0
  lines = [0, 1].map(it => samples.line("", :red, model.rows(it).join("\n")))
  var desk = Desk { design: Design { lines } }
  for i, step in [Step.pin(:ab_c), :pin(:ab), :move(:ab_c), :move(:ba)] + steps {
    match step {
      :retype(name, manner, is_slow) => {
        var rows = model.rows(line)
        if rows[row] == name.typed { continue }
        for spelling in spellings(copy rows[row], name.typed, manner) {
          rows[row] = spelling
          desk.enter(line, rows)
          if is_slow { desk.redraw() }
        }

        model.retype(line, row, name)
      }
      :go_to(any_line, any_row) => {
        line = Int(any_line) % 2
        row = Int(any_row) % model.lines[line].size
      }
      :add_row(name) => {
        model.end_run()
        model.lines[line].insert(row, name)
        desk.enter(line, model.rows(line))
      }
      :remove_row => if model.lines[line].size > 1 {
        model.remove_row(line, row)
        desk.enter(line, model.rows(line))
        row = max(0, row - 1)
      }
      :pin(name) => if name != :blank and model.is_listed(name.key) {
        model.end_run()
        model.kept[name.key] = Point(2 * i, 0)
        desk.change((edit it) => it.pin(name.key, Point(2 * i, 0)))
      }
      :move(name) => if name != :blank and model.is_listed(name.key) {
        model.end_run()
        model.moved[name.key] = Point(i, 500)
        desk.change((edit it) => it.move_name(name.key, NamePlace { offset: Point(i, 500) }))
      }
      :regrow => {
        model.end_run()
        model.moved.retain((key, _) => model.kept.has(key))
        desk.change((edit it) => it.regrow())
      }
      :redraw => desk.redraw()
    }

    desk.expect_pins(model.pins())
    places = desk.design.moved_names.by_key
    expect Map.of(places.keys(), key => (key, places[key].offset)) == model.passed_on(model.moved)
  }

  (desk, line, row)
}

test "however names are typed, the pins and moved names are those that the rule gives" (
  steps: Steps,
) {
  set_time_limit(120s)
  _ = compare_with_model(steps + [Step.redraw])
}

// The steps may leave a run going, so the year can follow straight on from a new name.
test "however a year is typed, changed and removed, nothing is left anywhere else" (
  steps: Steps,
  manners: [Manner; 3],
) {
  set_time_limit(120s)
  (ready, line, row) = compare_with_model(steps + [Step.redraw])
  var desk = copy ready, rows = ready.design.lines[line].stops.split('\n').list().map(it => "{it}")
  name = copy rows[row]
  if name.is_empty() { return }
  years: List<Text> = ["", " (1998)", "(2001-2004)", ""]
  for i, manner in manners {
    for spelling in spellings(years[i], years[i + 1], manner) {
      rows[row] = name + spelling
      desk.enter(line, rows)
      desk.redraw()
    }

    expect Design { ..desk.design, lines: ready.design.lines } == ready.design
    expect desk.design.grow() == ready.design.grow()
  }
}

type Interruption = nothing | redraw | enter_and_backspace | reload | year_elsewhere

// Undo and Redo go back to a design that's been seen, and end the run, as a reload does.
fn Desk.interrupt(edit self, how: Interruption, line: Int, rows: [Text], row: Int) {
  match how {
    :nothing => {}
    :redraw => @redraw()
    :enter_and_backspace => {
      @enter(line, rows[..row + 1] + [""] + rows[row + 1..])
      @redraw()
      @enter(line, rows)
    }
    :reload => @change((edit it) => it = from_saved(to_saved(it)) else panic("it reads"))
    :year_elsewhere => {
      other = copy @design.lines[1 - line].stops
      if other.ends_with("\n") or other.is_empty() { return }
      for text in [other + " (19", other + " (1995)", other] { @enter(1 - line, [text]) }
    }
  }
}

test "however it's interrupted, no key of a year moves anything, going in or coming out" (
  steps: Steps,
  interruptions: [Interruption; 7],
  is_span: Bool,
) {
  set_time_limit(120s)
  (ready, line, row) = compare_with_model(steps + [Step.redraw])
  var desk = copy ready, rows = ready.design.lines[line].stops.split('\n').list().map(it => "{it}")
  name = copy rows[row]
  if name.is_empty() { return }
  year = if is_span { "( 2001-2004)" } else { " (1998)" }
  for i, spelling in spellings("", year, :rubbed_out) + spellings(year, "", :rubbed_out) {
    rows[row] = name + spelling
    desk.enter(line, rows)
    desk.interrupt(interruptions[i % 7], line, rows, row)
    expect Design { ..desk.design, lines: ready.design.lines } == ready.design
    expect desk.design.network() == ready.design.network()
  }
}

// Generated steps seldom stay on one pinned row for this long.
test "the pins and moved names follow the rule through every pair of edits at one row" {
  set_time_limit(120s)
  retypings = Name.all.flat_map(name => Manner.all.map(manner => Step.retype(name, manner, false)))
  start = Step.go_to(0, each(0, 1, 2))
  for first in retypings {
    for second in retypings + Name.all.map(name => Step.add_row(name)) {
      _ = compare_with_model([start, first, second, :remove_row])
    }
  }
}

test "a new stop is placed at its first letter, and stays there as the rest are typed" {
  var desk = Desk { design: Design { lines: [samples.line("", :red, "A, B, ")] } }
  desk.enter(0, ["A", "B", "C"])
  desk.redraw()
  point = desk.design.spot("c")?.point else panic("C has been placed")
  desk.enter(0, ["A", "B", "Co"])
  expect desk.design.is_settled and desk.design.spot("co")?.point == point
}

// The names that are pinned or waited for, after a line of Hull and York has gone through these
// texts. Hull is pinned at first.
fn pinned_after(texts: [Text]) -> List<Text> {
  var desk = Desk { design: Design { lines: [samples.line("", :red, "Hull, York")] } }
  desk.design.pin("hull", Point(0, 0))
  for text in texts { desk.enter(0, [text]) }

  desk.design.spots.list().filter(spot => spot.is_pinned).map(spot => spot.key)
}

test "a key that changes nothing doesn't end the run" {
  expect pinned_after(["B\nYork", "B\nYork", "\nYork"]) == ["hull"]
}

test "a row that's pasted beside one that was rubbed out doesn't get its pin" {
  expect pinned_after(["\nYork", "Bath\n\nYork"]) == ["hull"]
}

test "a paste over several rows passes no pin" { expect pinned_after(["Bath\nEly"]) == ["hull"] }

// The names are each pinned in a place of their own.
fn all_pinned(stops: Str) -> Desk {
  var design = Design { lines: [samples.line("", :red, stops)] }
  for i, station in design.network().stations { design.pin(station.key, Point(2 * i, 0)) }

  Desk { design }
}

test "whatever is selected, typing a name over it leaves the same pins as pasting it" {
  set_time_limit(120s)
  stops = "A\nAb c\n\nBa\nB"
  name = each("A", "Ab", "Ab cd", "Bat", "Cork") + each("", "\n")
  for from in 0..=stops.size {
    for to in from..=stops.size {
      var typed = all_pinned(stops), pasted = all_pinned(stops)
      pasted.enter(0, [stops[..from] + name + stops[to..]])
      row = stops.bytes[..from].count(byte => byte == '\n')
      for size in 1..=name.size {
        text = stops[..from] + name[..size] + stops[to..]
        typed.enter(0, [text], letter_row: if name[size - 1] == '\n' { none } else { row })
      }

      expect Set.of(typed.design.pins()) == Set.of(pasted.design.pins())
    }
  }
}
