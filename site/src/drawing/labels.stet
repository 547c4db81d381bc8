// Finds a place for each station's name that's clear of track, markers and other names.
import unicode
import ./lettering
import ./strokes { Stroke }
import ../rules/grid { Bounds, Point }

pub const font_size = 160
pub const row_height = 170

// A longer name is cut short on the map, and given in full in the index.
const longest_name = 48
const clash_cost = 100

// These are SVG's names for the ways to align text.
pub type Anchor = start | middle | end

// A row is drawn to the width of its box, so that what's measured is what's seen.
pub data Row { text: Text, box: Bounds }

pub data Label { rows: List<Row>, box: Bounds, anchor: Anchor }

// What a label is for: a station's name, and its marker.
pub data Sign { name: Text, is_bold: Bool, marker: Bounds }

pub fn Label.x(self) -> Int {
  match @anchor {
    :start => @box.low.x
    :middle => @box.middle().x
    :end => @box.high.x
  }
}

pub fn Row.baseline(self) -> Int { @box.low.y + 140 }

data Choice { label: Label, cost: Int }

// The sides of a marker that a name can go on, from best to worst.
const sides: List<Point> = [
  Point(0, -1), Point(1, 0), Point(0, 1), Point(-1, 0),
  Point(1, -1), Point(1, 1), Point(-1, -1), Point(-1, 1),
]

pub fn place(signs: [Sign], strokes: [Stroke]) -> List<Label> {
  markers = signs.map(sign => sign.marker)
  choices = signs.map(sign => choices_for(sign, markers, strokes))
  var chosen = choices.map(own => own[0])
  for _ in 0..4 {
    for i, own in choices { chosen[i] = best(own, i, chosen) }
  }

  for i in 0..chosen.size { make_room(i, choices, edit chosen) }

  chosen.map(choice => choice.label)
}

fn clashes(a: Choice, b: Choice) -> Bool { a.label.box.grown(40).overlaps(b.label.box) }

fn cost_among(choice: Choice, station: Int, chosen: [Choice]) -> Int {
  var cost = copy choice.cost
  for i, other in chosen {
    if i != station and clashes(choice, other) { cost += 4 * clash_cost }
  }

  cost
}

fn best(choices: [Choice], station: Int, chosen: [Choice]) -> Choice {
  choices.min_by(choice => cost_among(choice, station, chosen)) else panic("a name has choices")
}

// A name that's boxed in may fit if a neighbor's moves too.
fn make_room(station: Int, choices: [List<Choice>], edit chosen: List<Choice>) {
  for choice in choices[station] {
    own_cost = cost_among(chosen[station], station, chosen)
    if own_cost < clash_cost { return }
    own = replace(edit chosen[station], choice)
    if chosen.find_where(other => other != choice and clashes(choice, other)) is some(neighbor) {
      moved = best(choices[neighbor], neighbor, chosen)
      before = replace(edit chosen[neighbor], moved)
      after = cost_among(choice, station, chosen) + cost_among(moved, neighbor, chosen)
      if after < own_cost + before.cost { continue }
      chosen[neighbor] = before
    }

    chosen[station] = own
  }
}

// Every side and way of wrapping, with the cheapest first.
fn choices_for(sign: Sign, markers: [Bounds], strokes: [Stroke]) -> List<Choice> {
  (shown, marker) = (unicode.truncate(sign.name, longest_name), sign.marker)
  var choices = List<Choice>()
  for rows in Set.of([1600, 950, 550].map(width => lettering.wrap(shown, font_size, width))) {
    for rank, side in sides {
      // Standing further off lets a name fit in the wedge between two diagonals.
      for distance in [0, 80] {
        label = label_beside(marker.grown(distance), side, rows, sign.is_bold)
        awkwardness = rank + 3 * rows.size + distance / 4
        choices.push(Choice {
          cost: awkwardness + obstacle_cost(label.box, marker, markers, strokes),
          label,
        })
      }
    }
  }

  choices.sorted_by(choice => choice.cost)
}

fn label_beside(marker: Bounds, side: Point, texts: [Text], is_bold: Bool) -> Label {
  widths = texts.map(text => lettering.name_width(text, font_size, is_bold))
  size = Point(widths.max() else 0, texts.size * row_height)

  // A marker's corners are round, so a name there needs less of a gap.
  around = marker.grown(if side.x != 0 and side.y != 0 { 0 } else { 35 })
  low = Point(
    start_beside(around.low.x, around.high.x, side.x, size.x),
    start_beside(around.low.y, around.high.y, side.y, size.y),
  )
  anchor = [Anchor.end, Anchor.middle, Anchor.start][side.x + 1]
  rows = List.filled_by(texts.size, i => {
    start = low.plus(Point((size.x - widths[i]) * Int(anchor) / 2, i * row_height))
    Row {
      text: texts[i],
      box: Bounds { low: start, high: start.plus(Point(widths[i], row_height)) },
    }
  })

  Label { rows, box: Bounds { low, high: low.plus(size) }, anchor }
}

fn start_beside(low: Int, high: Int, side: Int, size: Int) -> Int {
  if side < 0 { low - size } else if side > 0 { high } else { (low + high - size) / 2 }
}

fn obstacle_cost(box: Bounds, own: Bounds, markers: [Bounds], strokes: [Stroke]) -> Int {
  (close, near) = (box.grown(36), box.grown(170))
  var cost = 0
  for marker in markers {
    // A name that's near another station could be taken for that one's.
    if marker != own and marker.overlaps(near) {
      cost += if marker.overlaps(close) { 5 * clash_cost } else { 20 }
    }
  }

  cost + clash_cost * strokes.count(stroke => stroke.meets(close))
}
