// Reads the map back from its SVG, for the tests. It shares no code with what drew it.
import test_tabs { BrowserTab, css }

// A point on the paper, or on the screen.
pub data Place { x: F64, y: F64 }

pub fn Place.part_way(self, to: Place, share: F64) -> Place {
  Place { x: @x + (to.x - @x) * share, y: @y + (to.y - @y) * share }
}

pub fn Place.distance(self, to: Place) -> F64 { (to.x - @x).hypot(to.y - @y) }

// Reads one point of a path, such as "L800,0".
pub fn place_of(word: Str) -> Place {
  (x, y) = word.trim_chars(ascii_set("MLQA")).cut(',')
  Place {
    x: x.to_float() else panic("no x in {word}"),
    y: y?.to_float() else panic("no y in {word}"),
  }
}

pub fn path_of(tab: BrowserTab, selector: Str) -> Text {
  tab.attribute(css(selector), "d") else panic("{selector} has no path")
}

pub fn number_of(tab: BrowserTab, selector: Str, attribute: Str) -> F64 {
  tab.attribute(css(selector), attribute)?.to_float() else panic("{selector} has no {attribute}")
}

// A track's ends, and the corners that its curves go round.
pub fn corners_of(path: Str) -> List<Place> {
  words = path.words().list()
  turns = words.filter(word => word.starts_with("Q"))
  ([words[0]] + turns + [words[words.size - 1]]).map(place_of)
}

// Lines are counted from 1.
pub fn drawn_track(tab: BrowserTab, line: Int) -> List<Place> {
  corners_of(path_of(tab, "#map .track:nth-child({line})"))
}

// The box that a marker's outline goes round, and how far off it keeps. The outline is eight arcs,
// which run clockwise from the right.
pub fn drawn_marker(tab: BrowserTab, marker: Str) -> (List<Place>, F64) {
  path = path_of(tab, marker)
  arcs =
    path.split('L').list().map(arc => arc.words().list().filter(it => it.has(',')).map(place_of))
  radius = arcs[0][1].x
  corners = [(0, 1.0, 0.0), (2, 0.0, 1.0), (4, -1.0, 0.0), (6, 0.0, -1.0)].map(
    ((i, x, y)) => Place { x: arcs[i][0].x - radius * x, y: arcs[i][0].y - radius * y }
  )
  (corners, radius)
}

// The middle of a station's marker.
pub fn drawn_station(tab: BrowserTab, name: Str) -> Place {
  (corners, _) = drawn_marker(tab, "#map [aria-label=\"{name}\"] .marker")
  Place { x: corners.sum(it => it.x) / 4.0, y: corners.sum(it => it.y) / 4.0 }
}

// The column and row that a station is drawn in.
pub fn site_of(tab: BrowserTab, name: Str) -> (Int, Int) {
  at = drawn_station(tab, name)
  ((at.x / 800.0).round().to_int_clamped(-99, 99), (at.y / 800.0).round().to_int_clamped(-99, 99))
}

// Rides along a track, and names each station that it comes close to.
fn ride(track: [Place], stations: Map<Text, Place>) -> List<Text> {
  var passed = List<Text>()
  for i in 1..track.size {
    (from, to) = (track[i - 1], track[i])
    for tick in 0..=100 {
      x = from.x + (to.x - from.x) * F64(tick) / 100.0
      y = from.y + (to.y - from.y) * F64(tick) / 100.0
      for name, at in stations {
        if max((at.x - x).abs(), (at.y - y).abs()) < 180.0 and passed.last() != name {
          passed.push(name)
        }
      }
    }
  }

  passed
}

// The brief's three rules, checked against the picture. Each line is written as "A, B, C".
pub fn expect_drawn(tab: BrowserTab, lines: [Text]) {
  names = Set.of(lines.flat_map(line => line.split_text(", ").list().map(name => "{name}")))
  var stations = Map<Text, Place>()
  for name in names { stations[name] = drawn_station(tab, name) }

  expect tab.count(css("#map .marker")) == names.size
  for i, line in lines {
    track = drawn_track(tab, i + 1)
    expect ride(track, stations).join(", ") == line
    for j in 1..track.size {
      (across, down) = ((track[j].x - track[j - 1].x).abs(), (track[j].y - track[j - 1].y).abs())
      expect across == 0.0 or down == 0.0 or across == down
    }
  }
}

// The middle of a name, in blocks. A row is 170 high, and its baseline is 140 down.
pub fn name_middle(tab: BrowserTab, name: Str) -> (F64, F64) {
  text = "#map [aria-label=\"{name}\"] .name"
  rows = List.filled_by(tab.count(css("{text} tspan")), i => "{text} :nth-child({i + 1})")
  width = rows.map(row => number_of(tab, row, "textLength")).max() else panic("a name has a row")
  share = match tab.attribute(css(text), "text-anchor") else "" {
    "start" => 0.5
    "end" => -0.5
    else => 0.0
  }

  top = number_of(tab, rows[0], "y") - 140.0
  ((number_of(tab, rows[0], "x") + share * width) / 800.0, (top + 85.0 * F64(rows.size)) / 800.0)
}

// A station's years, each of which has to be on a row of its own under the name.
pub fn years_under(tab: BrowserTab, name: Str) -> List<Text> {
  station = "#map [aria-label=\"{name}\"]"
  years = tab.texts(css("{station} .years tspan"))
  var above = "{station} .name :last-child"
  for i in 1..=years.size {
    row = "{station} .years :nth-child({i})"
    expect 100.0 < number_of(tab, row, "y") - number_of(tab, above, "y") < 170.0
    expect number_of(tab, row, "x") == number_of(tab, above, "x")
    above = row
  }

  years
}

pub fn pinned_names(tab: BrowserTab) -> List<Text> { tab.texts(css(".station:has(.pin) .name")) }

// The names that have leaders.
pub fn led_names(tab: BrowserTab) -> List<Text> { tab.texts(css(".station:has(.leader) .name")) }

// The paths of all the track and markers.
pub fn drawn_network(tab: BrowserTab) -> List<Text?> {
  tracks = List.filled_by(tab.count(css("#map .track")), i => "#map .track:nth-child({i + 1})")
  markers = List.filled_by(tab.count(css(".station")), i => "#station-{i} .marker")
  (tracks + markers).map(selector => tab.attribute(css(selector), "d"))
}

// A pointer is good to about a pixel, and a block has some 50 at least.
pub fn expect_name_at(tab: BrowserTab, name: Str, at: (F64, F64)) {
  (x, y) = name_middle(tab, name)
  expect (x - at.0).abs() < 0.02 and (y - at.1).abs() < 0.02
}
