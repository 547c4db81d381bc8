// Where things go on the poster. From the top, it has a banner, the map, the key and the index.
import ./chart { Chart, Station }
import ./index_rows { EntryRow, wrap_entry }
import ./squares { index_of }
import ../design { Line }
import ../rules/grid { Point }

pub const width = 14_000
pub const margin = 600
pub const banner_height = 1700
pub const column_width = 2900

const column_count = 4
const gutter = 400
const heading_height = 750
const key_row_height = 520
pub const index_row_height = 260
pub const name_row_height = 200

pub data KeyEntry { line: Line, ends: Text }

// The lines that have stops, and where each runs.
pub fn key_of(chart: Chart) -> List<KeyEntry> {
  var entries = List<KeyEntry>()
  for i, route in chart.diagram.network.routes {
    first = chart.stations[route.first() else continue].name
    last = chart.stations[route[route.size - 1]].name
    ends = if route.size == 1 {
      "{first} only"
    } else if first == last {
      "{first} and back"
    } else {
      "{first} to {last}"
    }

    entries.push(KeyEntry { line: chart.lines[i], ends })
  }

  entries
}

// In the index, a dot for each line stands before the entry's zone and square. Any more dots than
// `most_spaced_dots` close up, and take the same room.
const dots_end = column_width - 780
const dot_spacing = 110
const most_spaced_dots = 8

// An entry of the index. Its name ends short of its first dot, and its years are under its name.
// `dots` has how far across each of them is.
pub data EntryLayout { name: List<EntryRow>, years: List<Text>, dots: List<Int> }

// One year goes beside its name, and several go on rows of their own.
pub fn EntryLayout.new(station: Station) -> EntryLayout {
  dot_count = station.lines.size
  dot_room = dot_spacing * min(dot_count, most_spaced_dots)
  first_dot = dots_end - dot_room
  beside = if station.years.size == 1 { station.years.first() } else { none }
  under = if beside is none { station.years } else { [] }
  EntryLayout {
    name: wrap_entry(station.name, beside, station.is_interchange, first_dot - 100),
    years: under.chunks(3).map(years => years.join(", ")),
    dots: List.filled_by(dot_count, i => first_dot + i * (dot_room / dot_count)),
  }
}

// The baseline of the name's last row.
pub fn EntryLayout.name_end(self) -> Int { (@name.size - 1) * name_row_height }

pub fn EntryLayout.height(self) -> Int { @name_end() + (1 + @years.size) * index_row_height }

// A list in columns, under a heading. `places` has the start of each item's first baseline.
pub data Listing { top: Int, bottom: Int, places: List<Point> }

// Items run down each column in turn, and none is split between two.
fn Listing.new(top: Int, heights: [Int]) -> Listing {
  share = heights.sum().ceil_div(column_count)
  var places = List<Point>(), column = 0, down = 0, longest = 0
  for height in heights {
    if down >= share { (column, down) = (column + 1, 0) }
    places.push(Point(margin + column * (column_width + gutter), top + heading_height + down))
    down += height
    longest = max(longest, down)
  }

  Listing { top, bottom: top + heading_height + longest, places }
}

pub data PosterLayout { map_height: Int, lines: Listing, stops: Listing, height: Int }

pub fn PosterLayout.new(chart: Chart) -> PosterLayout {
  sheet = chart.sheet()
  map_height = min(width, (width - margin) * sheet.height() / sheet.width())
  lines = Listing(banner_height + margin + map_height, key_of(chart).map(_ => key_row_height))
  stops = Listing(lines.bottom, index_of(chart).map(entry => EntryLayout(entry.station).height()))
  PosterLayout { map_height, lines, stops, height: stops.bottom + margin / 2 }
}
