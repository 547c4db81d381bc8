// Checks the brief's rules against the paths that go into the SVG, with their curves and their
// width. It shares no geometry with the code that drew them.
import random { Rng }
import test_tabs { BrowserTab, css, wait }
import ./chart { Chart, bend_radius }
import ./markers { Marker }
import ./paths
import ./stretches { clearance, platform_reach }
import ../design { Design, Line }
import ../layout/dials { Dials }
import ../rules/grid { Bounds, Point }
import ../testing/opening { open_design }
import ../testing/reading { Place, corners_of, drawn_marker, number_of, path_of, place_of }

// The path as short straight pieces. Those that aren't part of a curve have to be at a fair angle.
pub fn flattened(path: Str) -> List<Place> {
  var places = List<Place>(), corner: Place? = none
  for word in path.words() {
    to = place_of(word)
    from = copy (places.last() else to)
    if word.starts_with("Q") {
      corner = to
    } else if corner.take() is some(pull) {
      for eighths in 1..=8 {
        share = F64(eighths) / 8.0
        places.push(from.part_way(pull, share).part_way(pull.part_way(to, share), share))
      }
    } else {
      (across, down) = ((to.x - from.x).abs(), (to.y - from.y).abs())
      expect across == 0.0 or down == 0.0 or across == down
      expect word.starts_with("M") == places.is_empty()
      places.push(to)
    }
  }

  places
}

// A marker's ink is all that's within `radius` of the box.
pub data Blot { name: Text, box: List<Place>, radius: F64 }

// The distance to the nearest side of the box, or 0 from inside it.
pub fn Blot.distance(self, place: Place) -> F64 {
  var nearest = place.distance(@box[0]), sides_to_the_left = 0
  for i, a in @box {
    b = @box[(i + 1) % @box.size]
    (dx, dy) = (b.x - a.x, b.y - a.y)
    share = ((place.x - a.x) * dx + (place.y - a.y) * dy) / max(1.0, dx * dx + dy * dy)
    nearest = min(nearest, place.distance(a.part_way(b, share.clamp(0.0, 1.0))))
    if dx * (place.y - a.y) > dy * (place.x - a.x) { sides_to_the_left += 1 }
  }

  if sides_to_the_left == @box.size { 0.0 } else { nearest }
}

// Names each marker that the line's ink touches, in order. One that doesn't hide the line's whole
// width is only grazed.
fn ride(path: Str, width: F64, blots: [Blot]) -> List<Text> {
  places = flattened(path)
  var met = List<Text>(), touching = Map<Text, Int>()
  for i in 1..places.size {
    (from, to) = (places[i - 1], places[i])
    ticks = (from.distance(to) / 10.0).ceil().to_int_clamped(1, 100_000)
    near = blots.filter(blot => blot.distance(from) < from.distance(to) + blot.radius + width)
    for tick in 0..=ticks {
      for blot in near {
        gap = blot.distance(from.part_way(to, F64(tick) / F64(ticks))) - blot.radius
        if gap > width / 2.0 {
          _ = touching.swap_remove(blot.name)
          continue
        }

        visit = copy touching.get_or_insert(blot.name, met.size)
        if visit == met.size { met.push("grazes {blot.name}") }
        if gap <= -width / 2.0 { met[visit] = blot.name }
      }
    }
  }

  met
}

pub data Picture { tracks: List<Text>, width: F64, blots: List<Blot> }

pub fn Picture.of(chart: Chart) -> Picture {
  blots = chart.stations.map(station => Blot {
    name: station.name,
    box: station.marker.corners.map(it => Place { x: F64(it.x), y: F64(it.y) }),
    radius: F64(station.marker.radius),
  })

  Picture { tracks: chart.tracks, width: F64(chart.track_width), blots }
}

// Reads the picture back from the page. `svg` is "#map" or "#poster".
pub fn Picture.read(tab: BrowserTab, svg: Str) -> Picture {
  var blots = List<Blot>(), tracks = List<Text>()
  for i, name in tab.texts(css("{svg} .name")) {
    station = if svg == "#map" { "#station-{i} .marker" } else { ":nth-child({i + 1} of .marker)" }
    (box, radius) = drawn_marker(tab, "{svg} {station}")
    rim = number_of(tab, "{svg} {station}", "stroke-width")
    blots.push(Blot { name, box, radius: radius + rim / 2.0 })
  }

  for line in 1..=tab.count(css("{svg} .track")) {
    tracks.push(path_of(tab, "{svg} .track:nth-child({line})"))
  }

  Picture { tracks, width: number_of(tab, "{svg} g:has(> .track)", "stroke-width"), blots }
}

// The stops are named by numbers, and `pins` has the column and row of some of them.
fn Picture.expect_to_show(self, lines: [List<Int>], pins: [(Int, Int, Int)]) {
  listed = Set.of(lines.flat_map(stops => stops))
  expect @width > 0.0 and @tracks.size == lines.size and @blots.size == listed.size
  for i, stops in lines {
    expect ride(@tracks[i], @width, @blots) == stops.map(it => "{it}")
  }

  for (stop, x, y) in pins.filter(pin => listed.has(pin.0)) {
    blot = @blots.first_where(it => it.name == "{stop}") else panic("{stop} has no marker")
    pin = Place { x: F64(800 * x), y: F64(800 * y) }
    expect blot.box.all(corner => corner.distance(pin) < 400.0)
  }
}

// A straight stretch of a line, from corner to corner.
data Piece { from: Place, to: Place }

// These leave out the sidestep at a sharp bend, where a line crosses its bundle to another lane. No
// bundle is over 216 wide.
fn pieces_of(path: Str) -> List<Piece> {
  corners = corners_of(path)
  List
    .filled_by(corners.size - 1, i => Piece { from: corners[i], to: corners[i + 1] })
    .filter(it => max((it.to.x - it.from.x).abs(), (it.to.y - it.from.y).abs()) > 216.0)
}

// How far along the piece a place is, and how far to its side.
fn Piece.bearings(self, place: Place) -> (F64, F64) {
  (dx, dy, length) = (@to.x - @from.x, @to.y - @from.y, @from.distance(@to))
  (x, y) = (place.x - @from.x, place.y - @from.y)
  ((x * dx + y * dy) / length, (y * dx - x * dy) / length)
}

// If the two are in one lane, this is where they start and stop overlapping, or else the ends of
// the small gap between them.
fn Piece.shared_with(self, other: Piece, width: F64) -> List<Place>? {
  ((a, a_side), (b, b_side)) = (@bearings(other.from), @bearings(other.to))

  // A diagonal's lane is rounded to whole units.
  if a_side != b_side or a_side.abs() > width - 1.0 { return none }
  length = @from.distance(@to)
  (start, end) = (max(0.0, min(a, b)), min(length, max(a, b)))
  if start - end > 150.0 { return none }
  [start, end].map(along => @from.part_way(@to, along / length))
}

fn Picture.expect_own_lanes(self) {
  lines = @tracks.map(path => pieces_of(path))
  for i, line in lines {
    earlier = lines[..i].flat_map(pieces => pieces)
    for piece in line {
      for ends in earlier.filter_map(other => piece.shared_with(other, @width)) {
        expect @blots.any(blot => ends.all(end => blot.distance(end) <= blot.radius))
      }
    }
  }
}

fn design_of(lines: [List<Int>], pins: [(Int, Int, Int)], dials: Dials) -> Design {
  var design = Design { dials, is_settled: true }
  for stops in lines {
    design.lines.push(Line { name: "", ink: :red, stops: stops.map(it => "{it}").join("\n") })
  }

  for (stop, x, y) in pins { design.pin("{stop}", Point(2 * x, 2 * y)) }

  design
}

fn expect_inked(lines: [List<Int>], pins: [(Int, Int, Int)], dials: Dials) {
  picture = Picture.of(Chart(design_of(lines, pins, dials)))
  picture.expect_to_show(lines, pins)

  // With lines this thin, a bundle may have over 55 lanes. That limit has a test of its own.
  if picture.width > 3.0 { picture.expect_own_lanes() }
}

// Lines of up to 12 stops. Many follow an earlier one for a while, which makes bundles.
pub fn tangle(line_count: Int, stop_count: Int, edit rng: Rng) -> List<List<Int>> {
  var lines = List<List<Int>>()
  for _ in 0..line_count {
    var stops = List<Int>()
    size = rng.between(2, 12)
    while stops.size < size {
      earlier = rng.choice(lines) else [0]
      shared = earlier[rng.below(earlier.size)..]
      next: List<Int> = if rng.chance(0.4) { shared } else { [rng.below(stop_count)] }
      if stops.last() != next[0] { stops.extend(next) }
    }

    lines.push(stops[..size])
  }

  lines
}

// Pins the first stops to neighboring sites, in any order.
pub fn crowded_pins(count: Int, edit rng: Rng) -> List<(Int, Int, Int)> {
  var sites = List.filled_by(20, i => (i % 5 - 2, i / 5 - 2))[..min(20, count + 3)].list()
  rng.shuffle(edit sites)
  List.filled_by(count, i => (i, sites[i].0, sites[i].1))
}

test "on a crowded map, each line has its own lane, and its ink meets just its own stops, in order" (
  seed: u32,
  dials: Dials,
) {
  set_time_limit(120s)
  var rng = random.new(seed)
  count = rng.between(3, 20)
  expect_inked(tangle(rng.between(2, 16), count, edit rng), crowded_pins(count, edit rng), dials)
}

test "a very wide bundle keeps clear of the station that it goes round" {
  set_time_limit(120s)
  expect_inked(
    List.filled(200, [0, 2].list()) + [[1, 3].list()],
    [(0, 0, 0), (1, 1, 0), (2, 2, 0), (3, 1, 1)],
    Dials { bundling: 10 },
  )
}

test "up to 55 lines that share the way have a lane each, whichever way they run" {
  set_time_limit(120s)
  (x, y) = each((1, 0), (1, 1), (0, 1), (-1, 1))
  for count in [2, 4, 5, 12, 37, 38, 55] {
    lines = List.filled_by(count, i => [i % 2, 1 - i % 2].list())
    design = design_of(lines, [(0, 0, 0), (1, x, y)], Dials { bundling: 10 })
    picture = Picture.of(Chart(design))
    expect picture.tracks.all(path => pieces_of(path).size == 1)
    picture.expect_own_lanes()
  }
}

// Stops 0 to 3 are York, Leeds, Peterborough and Bath.
test "two lines that bend at one place don't seem to turn into each other" {
  lines: List<List<Int>> = [[3, 0], [1, 3], [0, 2, 1]]
  pins = [(0, 0, 0), (1, 1, 0), (2, 0, 1), (3, 1, 2)]
  dials = Dials { compactness: 5, straightness: 5, bundling: 7 }
  expect_inked(lines, pins, dials)

  chart = Chart(design_of(lines, pins, dials))
  for line in [0, 2] { expect chart.diagram.tracks[line].has(Point(2, 2)) }

  upright = chart.tracks
    .flat_map(path => pieces_of(path))
    .filter(piece => piece.from.x == piece.to.x and piece.from.x > 400.0)
  expect upright.map(piece => piece.from.x).sorted() == [728.0, 800.0, 872.0]
}

// The marker of stop 8 used to reach the last line.
test "a marker keeps clear of a passing line, though a bundle turns at its station" {
  lines: List<List<Int>> = [[0, 8], [0, 8, 0], [7, 8, 2, 1, 8], [0, 8, 1, 9, 8, 9], [3, 6, 2]]
  pins = [
    (0, 2, -2), (1, 1, -1), (2, -1, -1), (3, -2, 0), (6, 1, -2), (7, -1, 0), (8, 0, -2), (9, 0, 0),
  ]
  expect_inked(lines, pins, Dials {})
}

test "on a map that's grown round a few pins, each line's ink meets just its own stops" (
  seed: u32,
  dials: Dials,
) {
  set_time_limit(120s)
  var rng = random.new(seed)
  count = rng.between(6, 30)
  expect_inked(
    tangle(rng.between(2, 12), count, edit rng),
    crowded_pins(rng.below(6), edit rng),
    dials,
  )
}

test "the page and the poster show a generated map, through every dial and Regrow" with test_tabs {
  set_time_limit(300s)
  var rng = random.new(each(1, 2, 3))
  (lines, pins) = (tangle(8, 14, edit rng), crowded_pins(5, edit rng))
  tab = open_design(design_of(lines, pins, Dials {}))
  for dial in ["Compact", "Straight", "Bundled"] {
    tab.type(dial, "{rng.between(0, 10)}")
    wait(1s)
    Picture.read(tab, "#map").expect_to_show(lines, pins)
  }

  tab.click("Regrow")
  wait(1s)
  tab.click("Poster")
  for svg in ["#map", "#poster"] {
    picture = Picture.read(tab, svg)
    picture.expect_to_show(lines, pins)
    picture.expect_own_lanes()
  }
}

// The proofs are about sharp corners. This is the nearest that they let a bend come to a marker.
test "a rounded corner clears the largest marker" {
  (near, reach) = (clearance + 1, F64(platform_reach))
  corner = Place { x: reach, y: reach }
  path = paths.rounded([Point(near, -800), Point(near, near), Point(-800, near)], _ => bend_radius)
  marker = Marker([Point(0, 0)], Bounds.around([]), true)
  expect ride(path, 60.0, [Blot { name: "", box: [corner], radius: F64(marker.radius) }]) == []
}
