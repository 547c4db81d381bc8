// Where things go on the poster. From the top, it has a banner, the map, the key and the index.
import ./chart { Chart, Station }
import ./squares { index_of }
import ../design { Line }
import ../rules/grid { Point }

pub const width = 14_000
pub const margin = 600
pub const banner_height = 1700
pub const column_width = 2900

const column_count = 4
const gutter = 400
const heading_height = 750
const key_row_height = 520
pub const index_row_height = 260

pub data KeyEntry { line: Line, ends: Text }

// The lines that have stops, and where each runs.
pub fn key_of(chart: Chart) -> List<KeyEntry> {
  var entries = List<KeyEntry>()
  for i, route in chart.diagram.network.routes {
    first = chart.stations[route.first() else continue].name
    last = chart.stations[route[route.size - 1]].name
    ends = if route.size == 1 {
      "{first} only"
    } else if first == last {
      "{first} and back"
    } else {
      "{first} to {last}"
    }

    entries.push(KeyEntry { line: chart.lines[i], ends })
  }

  entries
}

// In the index, one year goes beside its name. Several would shrink it, so they go on these rows
// under it.
pub fn year_rows(station: Station) -> List<Text> {
  if station.years.size < 2 { [] } else { station.years.chunks(3).map(years => years.join(", ")) }
}

// A list in columns, under a heading. `places` has the start of each item's first baseline.
pub data Listing { top: Int, bottom: Int, places: List<Point> }

// Items run down each column in turn, and none is split between two.
fn Listing.new(top: Int, row_height: Int, row_counts: [Int]) -> Listing {
  share = row_counts.sum().ceil_div(column_count)
  var places = List<Point>(), column = 0, row = 0, longest = 0
  for count in row_counts {
    if row >= share { (column, row) = (column + 1, 0) }
    places.push(
      Point(margin + column * (column_width + gutter), top + heading_height + row * row_height)
    )
    row += count
    longest = max(longest, row)
  }

  Listing { top, bottom: top + heading_height + longest * row_height, places }
}

pub data PosterLayout { map_height: Int, lines: Listing, stops: Listing, height: Int }

pub fn PosterLayout.new(chart: Chart) -> PosterLayout {
  sheet = chart.sheet()
  map_height = min(width, (width - margin) * sheet.height() / sheet.width())
  lines = Listing(banner_height + margin + map_height, key_row_height, key_of(chart).map(_ => 1))
  row_counts = index_of(chart).map(entry => 1 + year_rows(entry.station).size)
  stops = Listing(lines.bottom, index_row_height, row_counts)
  PosterLayout { map_height, lines, stops, height: stops.bottom + margin / 2 }
}
