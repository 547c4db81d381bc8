// Where things go on the poster. From the top, it has a banner, the map, the key and the index.
import ./chart { Chart }
import ../design { Line }
import ../rules/grid { Point }

pub const width = 14_000
pub const margin = 600
pub const banner_height = 1700
pub const column_width = 2900

const column_count = 4
const gutter = 400
const heading_height = 750
const key_row_height = 520
const index_row_height = 260

pub data KeyEntry { line: Line, ends: Text }

// The lines that have stops, and where each runs.
pub fn key_of(chart: Chart) -> List<KeyEntry> {
  var entries = List<KeyEntry>()
  for i, route in chart.diagram.network.routes {
    first = chart.stations[route.first() else continue].name
    last = chart.stations[route[route.size - 1]].name
    ends = if route.size == 1 {
      "{first} only"
    } else if first == last {
      "{first} and back"
    } else {
      "{first} to {last}"
    }

    entries.push(KeyEntry { line: chart.lines[i], ends })
  }

  entries
}

// A list in columns, under a heading.
pub data Listing { top: Int, rows: Int, row_height: Int }

fn Listing.bottom(self) -> Int { @top + heading_height + @rows * @row_height }

// The start of an item's baseline. Items run down each column in turn.
pub fn Listing.place(self, item: Int) -> Point {
  Point(
    margin + item / @rows * (column_width + gutter),
    @top + heading_height + item % @rows * @row_height,
  )
}

pub data PosterLayout { map_height: Int, lines: Listing, stops: Listing, height: Int }

pub fn PosterLayout.new(chart: Chart) -> PosterLayout {
  sheet = chart.sheet()
  map_height = min(width, (width - margin) * sheet.height() / sheet.width())
  lines = Listing {
    top: banner_height + margin + map_height,
    rows: key_of(chart).size.ceil_div(column_count),
    row_height: key_row_height,
  }

  stops = Listing {
    top: lines.bottom(),
    rows: chart.stations.size.ceil_div(column_count),
    row_height: index_row_height,
  }

  PosterLayout { map_height, lines, stops, height: stops.bottom() + margin / 2 }
}
