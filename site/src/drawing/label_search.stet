// Finds a place for each station's name that's clear of track, markers and other names. It tries
// the usual places beside the marker first, and looks further only for the names that need it.
import ./labels { Label, Layout, Sign, close_gap }
import ./openings { Band, Ground }
import ./shapes { Shape }
import ../rules/grid { Bounds, Point }
import ../rules/name_places { Anchor, NamePlace, Wrap, name_reach }

// A leader costs more than any awkwardness, and a clash more than any leader.
const leader_cost = 1000
const clash_cost = 10_000

// Names that are any closer could be read as one.
const elbow_room = 70

// A name that's this near another station could be taken for that one's.
const doubtful_gap = 170

// The sides of a marker that a name can go on, from best to worst.
const sides: List<Point> = [
  Point(0, -1), Point(1, 0), Point(0, 1), Point(-1, 0),
  Point(1, -1), Point(1, 1), Point(-1, -1), Point(-1, 1),
]

// The wider search goes outward from the marker.
const bands: List<Band> = [
  Band { from: 0, to: close_gap, spacing: 25 },
  Band { from: close_gap, to: 700, spacing: 40 },
  Band { from: 700, to: 2 * name_reach, spacing: 50 },
]

// The cost leaves out the other names. Anything that the label affects overlaps `extent`.
data Choice { label: Label, cost: Int, extent: Bounds, is_moved: Bool = false }

// `moved` has the place of each name that someone has moved. Each line is given as the pieces of
// its ink.
pub fn suggest_places(signs: [Sign], moved: [NamePlace?], lines: [List<Shape>]) -> List<NamePlace> {
  layouts = List.filled_by(signs.size, i => match moved[i] {
    some(place) => [Layout(signs[i], place.wrap, place.anchor)].list()
    none => layouts_of(signs[i])
  })

  search(signs, layouts, moved.map(place => place?.offset), lines)
}

// This part runs as Wasm. It's given the layouts, which keeps Unicode's tables out of its download.
export fn search(
  signs: [Sign],
  layouts: [List<Layout>],
  offsets: [Point?],
  lines: [List<Shape>],
) -> List<NamePlace> {
  paper = Paper { signs, lines, layouts }
  choices = List.filled_by(signs.size, i => match offsets[i] {
    some(offset) => [paper.scene(i, name_reach).choice_as_moved(offset)].list()
    none => paper.scene(i, 80).choices_beside([0, 80])
  })

  var chosen = choices.map(own => own[0])
  for _ in 0..4 {
    for i, own in choices { chosen[i] = best(own, i, chosen) }
  }

  for i in 0..chosen.size { make_room(i, choices, edit chosen) }

  paper.look_further(edit chosen)
  chosen.map(choice => choice.label.place)
}

data Paper { signs: [Sign], lines: [List<Shape>], layouts: [List<Layout>] }

// Every way of wrapping and aligning the name, with the widest first.
fn layouts_of(sign: Sign) -> List<Layout> {
  var layouts = List<Layout>()
  for wrap in Wrap.all {
    centered = Layout(sign, wrap, :middle)
    if layouts.any(wider => wider.rows == centered.rows) { continue }
    layouts.append(Anchor.all.map(anchor => Layout(sign, wrap, anchor)))
  }

  layouts
}

// A name that has a leader or a clash takes the best place in its reach, and looks again whenever a
// neighbor's moves. Each move lowers the cost of the whole map, so this ends.
fn Paper.look_further(self, edit chosen: List<Choice>) {
  var ground = Ground(@signs.map(sign => sign.marker) + @lines.flat_map(pieces => pieces))
  var should_look = List.filled(chosen.size, true)
  areas = List.filled_by(chosen.size, i => @area(i, name_reach))
  while should_look.has(true) {
    for station in 0..chosen.size {
      if not replace(edit should_look[station], false) { continue }
      better = @better_place(station, chosen, edit ground) else continue
      before = replace(edit chosen[station], better)
      for i, area in areas {
        if i != station
            and (area.overlaps(before.extent) or chosen[i].extent.overlaps(better.extent)) {
          should_look[i] = true
        }
      }
    }
  }
}

fn Paper.better_place(self, station: Int, chosen: [Choice], edit ground: Ground) -> Choice? {
  var found: Choice? = none, least = cost_among(chosen[station], station, chosen)
  if least < leader_cost or chosen[station].is_moved { return none }
  for band in bands {
    if least <= least_cost(band.from) { break }
    (scene, area) = (@scene(station, band.to), @area(station, band.to))
    var neighbors = List<Choice>()
    for i, other in chosen {
      if i != station and other.extent.overlaps(area) { neighbors.push(other) }
    }

    names = neighbors.flat_map(it => it.label.shapes) + neighbors.filter_map(it => it.label.leader)
    for opening in ground.openings(scene.sign, scene.layouts, band, names) {
      if least <= least_cost(opening.distance) { break }
      choice = scene.choice(scene.layouts[opening.layout], opening.middle, opening.distance / 4)
      cost = choice.cost + neighbors.sum(other => cost_between(choice, other))
      if cost < least { (found, least) = (choice, cost) }
    }

    // With nowhere clear, it can at least keep off the other names.
    if band.to > name_reach and least >= clash_cost {
      for choice in scene.choices_beside([0, 80, 300, 600, 1200]) {
        cost = choice.cost + neighbors.sum(other => cost_between(choice, other))
        if cost < least { (found, least) = (choice, cost) }
      }
    }
  }

  found
}

// No name costs less than this, if its box is this far from the marker's.
fn least_cost(distance: Int) -> Int {
  if distance > close_gap { leader_cost + distance } else { distance / 4 }
}

// It's the same either way round.
fn cost_between(a: Choice, b: Choice) -> Int {
  if not a.extent.overlaps(b.extent) { return 0 }

  // The page's own names would rather spoil each other than one that someone has moved.
  weight = if a.is_moved or b.is_moved { 20 * clash_cost } else { clash_cost }
  if a.label.touches_name(b.label) { return 6 * weight }
  if a.label.crosses(b.label) { return 3 * weight }
  if a.label.box.grown(elbow_room).overlaps(b.label.box) { 30 } else { 0 }
}

fn cost_among(choice: Choice, station: Int, chosen: [Choice]) -> Int {
  var cost = copy choice.cost
  for i, other in chosen {
    if i != station { cost += cost_between(choice, other) }
  }

  cost
}

// The choices are in order of their own costs.
fn best(choices: [Choice], station: Int, chosen: [Choice]) -> Choice {
  var found = 0, least = Int.max_value()
  for i, choice in choices {
    if choice.cost >= least { break }
    cost = cost_among(choice, station, chosen)
    if cost < least { (found, least) = (i, cost) }
  }

  choices[found]
}

// A name that's boxed in may fit if a neighbor's moves too.
fn make_room(station: Int, choices: [List<Choice>], edit chosen: List<Choice>) {
  for choice in choices[station] {
    own_cost = cost_among(chosen[station], station, chosen)
    if own_cost < leader_cost or own_cost <= choice.cost { return }
    own = replace(edit chosen[station], choice)
    if chosen.find_where(other => other != choice and cost_between(choice, other) >= clash_cost)
        is some(neighbor) {
      moved = best(choices[neighbor], neighbor, chosen)
      before = replace(edit chosen[neighbor], moved)
      after = cost_among(choice, station, chosen) + cost_among(moved, neighbor, chosen)
      if after < own_cost + before.cost { continue }
      chosen[neighbor] = before
    }

    chosen[station] = own
  }
}

// All that can matter to a station's name, while it stays within this distance of its marker.
fn Paper.area(self, station: Int, distance: Int) -> Bounds {
  half = Bounds.around(@layouts[station].flat_map(it => [it.box.high, it.box.low.times(-1)])).high
  far = Point(
    min(distance + half.x, name_reach) + half.x,
    min(distance + half.y, name_reach) + half.y,
  )
  around = @signs[station].marker.bounds.grown(close_gap + elbow_room)
  Bounds { low: around.low.minus(far), high: around.high.plus(far) }
}

// One station's name, and the other markers and the track in its area.
data Scene { sign: Sign, layouts: List<Layout>, markers: List<Shape>, lines: List<List<Shape>> }

fn Paper.scene(self, station: Int, distance: Int) -> Scene {
  (sign, area) = (@signs[station], @area(station, distance))
  others = @signs.filter(it => it.site != sign.site and it.marker.bounds.overlaps(area))
  Scene {
    sign,
    layouts: @layouts[station],
    markers: others.map(it => it.marker),
    lines: @lines.map(pieces => pieces.filter(piece => piece.bounds.overlaps(area))),
  }
}

// Every side and way of wrapping, with the cheapest first. Standing further off lets a name fit in
// the wedge between two diagonals.
fn Scene.choices_beside(self, distances: [Int]) -> List<Choice> {
  var choices = List<Choice>()
  for layout in @layouts {
    for rank, side in sides {
      if layout.anchor != [Anchor.end, Anchor.middle, Anchor.start][side.x + 1] { continue }
      for distance in distances {
        // A marker's corners are round, so a name there needs less of a gap.
        around =
          @sign.marker.bounds.grown(distance + if side.x != 0 and side.y != 0 { 0 } else { 35 })
        (low, high) = (around.low.minus(layout.box.high), around.high.minus(layout.box.low))
        middle = Point(middle_beside(low.x, high.x, side.x), middle_beside(low.y, high.y, side.y))
        choices.push(@choice(layout, middle, rank + distance / 4))
      }
    }
  }

  choices.sorted_by(choice => choice.cost)
}

fn middle_beside(low: Int, high: Int, side: Int) -> Int {
  if side < 0 { low } else if side > 0 { high } else { (low + high) / 2 }
}

fn Scene.choice_as_moved(self, offset: Point) -> Choice {
  Choice { ..@choice(@layouts[0], @sign.site.plus(offset), 0), is_moved: true }
}

fn Scene.choice(self, layout: Layout, middle: Point, awkwardness: Int) -> Choice {
  label = Label(@sign, layout, middle.minus(@sign.site), @markers)
  extent = Bounds.around(label.box.corners() + (label.leader?.corners else [])).grown(elbow_room)
  near = label.box.grown(doubtful_gap)

  var cost = 3 * layout.rows.size + match label.leader {
    none => awkwardness

    // Of two leaders that are as long, the better starts nearer the middle of the name.
    some(leader) => leader_cost + label.gap + leader.corners[0].minus(middle).length() / 25
  }

  if label.touches(@sign.marker) { cost += 8 * clash_cost }
  for marker in @markers {
    if label.leader_touches(marker) { cost += 3 * clash_cost }
    if marker.bounds.overlaps(near) {
      cost += if label.touches(marker) { 8 * clash_cost } else { 20 }
    }
  }

  for pieces in @lines {
    if pieces.any(piece => piece.bounds.overlaps(near) and label.touches(piece)) {
      cost += clash_cost
    }
  }

  Choice { label, cost, extent }
}
