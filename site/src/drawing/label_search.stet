// Finds a place for each station's name that's clear of track, markers and other names.
import ./labels { Label, Layout, Sign }
import ./shapes { Shape }
import ../rules/grid { Bounds, Point }
import ../rules/name_places { Anchor, Wrap }

// A leader costs more than any awkwardness, and a clash more than any leader.
const leader_cost = 1000
const clash_cost = 10_000

// Names that are any closer could be read as one.
const elbow_room = 70

// A name that's this near another station could be taken for that one's.
const doubtful_gap = 170

// The sides of a marker that a name can go on, from best to worst.
const sides: List<Point> = [
  Point(0, -1), Point(1, 0), Point(0, 1), Point(-1, 0),
  Point(1, -1), Point(1, 1), Point(-1, -1), Point(-1, 1),
]

// The cost leaves out the other names. Anything that the label affects overlaps `extent`.
data Choice { label: Label, cost: Int, extent: Bounds }

// Each line is given as the pieces of its ink.
pub fn place(signs: [Sign], lines: [List<Shape>]) -> List<Label> {
  choices = List.filled_by(signs.size, i => Scene(i, 80, signs, lines).choices_beside([0, 80]))
  var chosen = choices.map(own => own[0])
  for _ in 0..4 {
    for i, own in choices { chosen[i] = best(own, i, chosen) }
  }

  for i in 0..chosen.size { make_room(i, choices, edit chosen) }

  chosen.map(choice => choice.label)
}

// It's the same either way round.
fn cost_between(a: Choice, b: Choice) -> Int {
  if not a.extent.overlaps(b.extent) { return 0 }
  if a.label.touches_name(b.label) { return 6 * clash_cost }
  if a.label.crosses(b.label) { return 3 * clash_cost }
  if a.label.box.grown(elbow_room).overlaps(b.label.box) { 30 } else { 0 }
}

fn cost_among(choice: Choice, station: Int, chosen: [Choice]) -> Int {
  var cost = copy choice.cost
  for i, other in chosen {
    if i != station { cost += cost_between(choice, other) }
  }

  cost
}

fn best(choices: [Choice], station: Int, chosen: [Choice]) -> Choice {
  choices.min_by(choice => cost_among(choice, station, chosen)) else panic("a name has choices")
}

// A name that's boxed in may fit if a neighbor's moves too.
fn make_room(station: Int, choices: [List<Choice>], edit chosen: List<Choice>) {
  for choice in choices[station] {
    own_cost = cost_among(chosen[station], station, chosen)
    if own_cost < leader_cost or own_cost <= choice.cost { return }
    own = replace(edit chosen[station], choice)
    if chosen.find_where(other => other != choice and cost_between(choice, other) >= clash_cost)
        is some(neighbor) {
      moved = best(choices[neighbor], neighbor, chosen)
      before = replace(edit chosen[neighbor], moved)
      after = cost_among(choice, station, chosen) + cost_among(moved, neighbor, chosen)
      if after < own_cost + before.cost { continue }
      chosen[neighbor] = before
    }

    chosen[station] = own
  }
}

// One station's name, and what matters to it while it stays within some distance of its marker.
data Scene { sign: Sign, layouts: List<Layout>, markers: List<Shape>, lines: List<List<Shape>> }

fn Scene.new(station: Int, distance: Int, signs: [Sign], lines: [List<Shape>]) -> Scene {
  sign = signs[station]
  layouts = layouts_of(sign)
  size = Bounds.around(layouts.flat_map(it => it.box.corners())).high.times(2)
  around = sign.marker.bounds.grown(distance + elbow_room)
  area = Bounds { low: around.low.minus(size), high: around.high.plus(size) }

  // The name is within this of its own marker, so one that's further off can't be as near.
  further = area.grown(max(area.width(), area.height()))
  Scene {
    sign,
    layouts,
    markers: signs
      .filter(it => it.site != sign.site and it.marker.bounds.overlaps(further))
      .map(it => it.marker),
    lines: lines.map(pieces => pieces.filter(piece => piece.bounds.overlaps(area))),
  }
}

// Every way of wrapping and aligning the name, with the widest first.
fn layouts_of(sign: Sign) -> List<Layout> {
  var layouts = List<Layout>()
  for wrap in Wrap.all {
    centered = Layout(sign, wrap, :middle)
    if layouts.any(wider => wider.rows == centered.rows) { continue }
    layouts.append(Anchor.all.map(anchor => Layout(sign, wrap, anchor)))
  }

  layouts
}

// Every side and way of wrapping, with the cheapest first. Standing further off lets a name fit in
// the wedge between two diagonals.
fn Scene.choices_beside(self, distances: [Int]) -> List<Choice> {
  var choices = List<Choice>()
  for layout in @layouts {
    for rank, side in sides {
      if layout.anchor != [Anchor.end, Anchor.middle, Anchor.start][side.x + 1] { continue }
      for distance in distances {
        // A marker's corners are round, so a name there needs less of a gap.
        around =
          @sign.marker.bounds.grown(distance + if side.x != 0 and side.y != 0 { 0 } else { 35 })
        middle = Point(
          middle_beside(around.low.x, around.high.x, side.x, layout.box.high.x),
          middle_beside(around.low.y, around.high.y, side.y, layout.box.high.y),
        )
        choices.push(@choice(layout, middle, rank + distance / 4))
      }
    }
  }

  choices.sorted_by(choice => choice.cost)
}

fn middle_beside(low: Int, high: Int, side: Int, half: Int) -> Int {
  if side < 0 { low - half } else if side > 0 { high + half } else { (low + high) / 2 }
}

fn Scene.choice(self, layout: Layout, middle: Point, awkwardness: Int) -> Choice {
  label = Label(@sign, layout, middle.minus(@sign.site), @markers)
  extent = Bounds.around(label.box.corners() + (label.leader?.corners else [])).grown(elbow_room)
  near = label.box.grown(doubtful_gap)
  var cost = 3 * layout.rows.size
    + if label.leader is none { awkwardness } else { leader_cost + label.gap }
  if label.touches(@sign.marker) { cost += 8 * clash_cost }
  for marker in @markers {
    if label.leader_touches(marker) { cost += 3 * clash_cost }
    if marker.bounds.overlaps(near) {
      cost += if label.touches(marker) { 8 * clash_cost } else { 20 }
    }
  }

  for pieces in @lines {
    if pieces.any(piece => piece.bounds.overlaps(near) and label.touches(piece)) {
      cost += clash_cost
    }
  }

  Choice { label, cost, extent }
}
