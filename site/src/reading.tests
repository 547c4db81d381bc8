// Helpers for the page tests. They read the map back from its SVG, and share no code with the page.
import test_tabs { BrowserTab, css, open_blank_tab, open_tab, wait }

pub data Place { x: F64, y: F64 }

pub fn open_studio() -> BrowserTab {
  tab = open_tab("/")
  wait(1s)
  tab
}

pub fn type_stops(tab: BrowserTab, stops: Str) {
  tab.type("Stops, one on each row", stops.replace(", ", "\n"))
  wait(1s)
}

// A map whose one line is Homes.
pub fn open_homes(stops: Str) -> BrowserTab {
  tab = open_blank_tab()
  tab.store(:local, "design", `{"lines": [{"name": "Homes", "ink": "red", "stops": ""}]}`)
  tab.visit("/")
  tab.set_frame_rate(4)
  type_stops(tab, stops)
  tab
}

fn place_of(word: Str) -> Place? {
  (x, y) = word.replace("M", "").replace("L", "").replace("Q", "").cut(',')
  Place { x: try x.to_float(), y: try (try y).to_float() }
}

// The ends and corners of a line's track. Lines are counted from 1.
pub fn drawn_track(tab: BrowserTab, line: Int) -> List<Place> {
  path = tab.attribute(css("#map .track:nth-child({line})"), "d") else panic("a track has a path")
  words = path.words().list()
  ([words[0]] + words.filter(word => word.starts_with("Q")) + [words[words.size - 1]]).filter_map(
    place_of
  )
}

// The box that a marker's outline goes round, and how far off it keeps. The outline is eight arcs,
// which run clockwise from the right.
pub fn drawn_marker(tab: BrowserTab, marker: Str) -> (List<Place>, F64) {
  path = tab.attribute(css(marker), "d") else panic("a marker has a path")
  arcs = path.split('L').list().map(arc => arc.replace("A", "").words().list().filter_map(place_of))
  radius = arcs[0][1].x
  corners = [(0, 1.0, 0.0), (2, 0.0, 1.0), (4, -1.0, 0.0), (6, 0.0, -1.0)].map(
    ((i, x, y)) => Place { x: arcs[i][0].x - radius * x, y: arcs[i][0].y - radius * y }
  )
  (corners, radius)
}

// The middle of a station's marker.
pub fn drawn_station(tab: BrowserTab, name: Str) -> Place {
  (corners, _) = drawn_marker(tab, "#map [aria-label=\"{name}\"] .marker")
  Place { x: corners.sum(it => it.x) / 4.0, y: corners.sum(it => it.y) / 4.0 }
}

// The column and row that a station is drawn in.
pub fn site_of(tab: BrowserTab, name: Str) -> (Int, Int) {
  at = drawn_station(tab, name)
  ((at.x / 800.0).round().to_int_clamped(-99, 99), (at.y / 800.0).round().to_int_clamped(-99, 99))
}

fn point_at_site(tab: BrowserTab, site: (Int, Int)) {
  tab.point_at(css("#map"), F64(800 * site.0), F64(800 * site.1))
}

pub fn lift(tab: BrowserTab, name: Str, to: (Int, Int)) {
  point_at_site(tab, site_of(tab, name))
  tab.pointer_down()
  point_at_site(tab, to)
}

// Rides along a track, and names each station that it comes close to.
pub fn ride(track: [Place], stations: Map<Text, Place>) -> List<Text> {
  var passed = List<Text>()
  for i in 1..track.size {
    (from, to) = (track[i - 1], track[i])
    for tick in 0..=100 {
      x = from.x + (to.x - from.x) * F64(tick) / 100.0
      y = from.y + (to.y - from.y) * F64(tick) / 100.0
      for name, at in stations {
        if max((at.x - x).abs(), (at.y - y).abs()) < 180.0 and passed.last() != name {
          passed.push(name)
        }
      }
    }
  }

  passed
}

// The brief's three rules, checked against the picture. Each line is written as "A, B, C".
pub fn expect_drawn(tab: BrowserTab, lines: [Text]) {
  names = Set.of(lines.flat_map(line => line.split_text(", ").list().map(name => "{name}")))
  var stations = Map<Text, Place>()
  for name in names { stations[name] = drawn_station(tab, name) }

  expect tab.count(css("#map .marker")) == names.size
  for i, line in lines {
    track = drawn_track(tab, i + 1)
    expect ride(track, stations).join(", ") == line
    for j in 1..track.size {
      (across, down) = ((track[j].x - track[j - 1].x).abs(), (track[j].y - track[j - 1].y).abs())
      expect across == 0.0 or down == 0.0 or across == down
    }
  }
}

pub const maya_lines: List<Text> = [
  "Day One, Elm Road, Nan’s Attic, Leeds, The Damp Flat, London, Lisbon, Hackney, Number 42",
  "Paper Round, Chip Shop, Leeds, The Damp Flat, London, The Startup, Burnout, Freelance, Own Studio",
  "Recorder, Elm Road, Choir, The Band, Glastonbury, Met Sam, Karaoke, Lullabies",
  "First Crush, The Band, The Damp Flat, London, Met Sam, Lisbon, Hackney, I Do, Baby Ida, Lullabies",
  "Brownie Camp, Interrail, Glastonbury, Lost in Peru, Lisbon, Surf School, Marathon",
]

// A map whose stations are in known places, two steps to a column or a row.
//
//             École
//     Attic    Hub     bus     Pier     .     Zoo
//               .
//              Eden
pub fn open_crossroads() -> BrowserTab {
  places = [
    ("attic", -2, 0), ("hub", 0, 0), ("bus", 2, 0), ("pier", 4, 0), ("zoo", 8, 0), ("école", 0, -2),
    ("eden", 0, 4),
  ]
  spots = places.map(((key, x, y)) => "\{\"key\": \"{key}\", \"point\": \{\"x\": {x}, \"y\": {y}}}")
  lines = [
    `{"name": "Homes", "ink": "red", "stops": "Attic\nHub\nbus\nPier\nZoo"}`,
    `{"name": "Unused", "ink": "green", "stops": ""}`,
    `{"name": "Jobs", "ink": "blue", "stops": "École\nhub\nEden"}`,
  ]
  tab = open_tab("/")
  tab.store(
    :local,
    "design",
    "\{\"is_settled\": true, \"lines\": [{lines.join(",")}], \"spots\": [{spots.join(",")}]}",
  )
  wait(1s)
  tab
}

// Leeds, York and Bath are pinned in a row, at 0, 1 and 3 blocks across.
pub fn open_three_homes() -> BrowserTab {
  spots = [("leeds", 0), ("york", 2), ("bath", 6)].map(
    ((key, x)) => "\{\"key\": \"{key}\", \"point\": \{\"x\": {x}, \"y\": 0}, \"is_pinned\": true}"
  )
  line = `{"name": "Homes", "ink": "red", "stops": "Leeds\nYork\nBath"}`
  tab = open_blank_tab()
  tab.store(:local, "design", "\{\"lines\": [{line}], \"spots\": [{spots.join(",")}]}")
  tab.visit("/")
  tab.set_frame_rate(4)
  wait(1s)
  tab
}

pub fn number_of(tab: BrowserTab, selector: Str, attribute: Str) -> F64 {
  tab.attribute(css(selector), attribute)?.to_float() else panic("{selector} has no {attribute}")
}

// The middle of a name, in blocks. A row is 170 high, and its baseline is 140 down.
pub fn name_middle(tab: BrowserTab, name: Str) -> (F64, F64) {
  text = "#map [aria-label=\"{name}\"] .name"
  rows = List.filled_by(tab.count(css("{text} tspan")), i => "{text} :nth-child({i + 1})")
  width = rows.map(row => number_of(tab, row, "textLength")).max() else panic("a name has a row")
  share = match tab.attribute(css(text), "text-anchor") else "" {
    "start" => 0.5
    "end" => -0.5
    else => 0.0
  }

  top = number_of(tab, rows[0], "y") - 140.0
  ((number_of(tab, rows[0], "x") + share * width) / 800.0, (top + 85.0 * F64(rows.size)) / 800.0)
}

// A station's years, each of which has to be on a row of its own under the name.
pub fn years_under(tab: BrowserTab, name: Str) -> List<Text> {
  station = "#map [aria-label=\"{name}\"]"
  years = tab.texts(css("{station} .years tspan"))
  var above = "{station} .name :last-child"
  for i in 1..=years.size {
    row = "{station} .years :nth-child({i})"
    expect 100.0 < number_of(tab, row, "y") - number_of(tab, above, "y") < 170.0
    expect number_of(tab, row, "x") == number_of(tab, above, "x")
    above = row
  }

  years
}

// The names that have leaders.
pub fn led_names(tab: BrowserTab) -> List<Text> { tab.texts(css(".station:has(.leader) .name")) }

// The paths of all the track and markers.
pub fn drawn_network(tab: BrowserTab) -> List<Text?> {
  tracks = List.filled_by(tab.count(css("#map .track")), i => "#map .track:nth-child({i + 1})")
  markers = List.filled_by(tab.count(css(".station")), i => "#station-{i} .marker")
  (tracks + markers).map(selector => tab.attribute(css(selector), "d"))
}

fn point_at_block(tab: BrowserTab, at: (F64, F64)) {
  tab.point_at(css("#map"), 800.0 * at.0, 800.0 * at.1)
}

// Takes a name by its middle, and holds it there. The place is in blocks.
pub fn lift_name(tab: BrowserTab, name: Str, to: (F64, F64)) {
  point_at_block(tab, name_middle(tab, name))
  tab.pointer_down()
  point_at_block(tab, to)
}

pub fn drag_name(tab: BrowserTab, name: Str, to: (F64, F64)) {
  lift_name(tab, name, to)
  tab.pointer_up()
  wait(1s)
}

// A pointer is good to about a pixel, and a block has some 50 at least.
pub fn expect_name_at(tab: BrowserTab, name: Str, at: (F64, F64)) {
  (x, y) = name_middle(tab, name)
  expect (x - at.0).abs() < 0.02 and (y - at.1).abs() < 0.02
}
