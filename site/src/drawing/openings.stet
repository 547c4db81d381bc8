// Finds the gaps that a name might fit in. There are tens of thousands of places in its reach, so
// this rules out whole spans of them at a time, and leaves the few that remain to be measured.
import ./labels { Layout, Sign }
import ./shapes { Shape }
import ../rules/grid { Bounds, Point }
import ../rules/name_places { name_reach }

// The places where a name's box is this far from its marker's, tried `spacing` apart.
pub data Band { from: Int, to: Int, spacing: Int }

// A place for one of a name's layouts.
pub data Opening { layout: Int, middle: Point, distance: Int }

// Some obstacles, and for each top and bottom that a row has been tried at, the spans that they
// block.
pub type Ground { obstacles: List<Shape>, spans: Map<(Int, Int), List<(Int, Int)>> = Map() }

pub fn Ground.new(take obstacles: List<Shape>) -> Ground { Ground { obstacles } }

// Adds the spans of x, as far as they're `wanted`, where a name's middle would have this row
// blocked.
fn Ground.block(edit self, row: Bounds, wanted: (Int, Int), edit blocked: List<(Int, Int)>) {
  level = (row.low.y, row.high.y)
  if not @spans.has(level) {
    @spans[level] = joined(@obstacles.filter_map(it => it.span_between(level.0, level.1)))
  }

  for (left, right) in @spans[level] {
    (from, to) = (left - row.high.x, right - row.low.x)
    if from <= wanted.1 and to >= wanted.0 { blocked.push((from, to)) }
  }
}

// From left to right, with those that overlap made into one.
fn joined(spans: [(Int, Int)]) -> List<(Int, Int)> {
  var whole = List<(Int, Int)>()
  for (left, right) in spans.sorted_by(span => span.0) {
    if edit whole.last() is some(last) and left <= last.1 {
      last.1 = max(last.1, right)
    } else {
      whole.push((left, right))
    }
  }

  whole
}

// The places in the band, nearest first, less most of those where the name would touch the ground's
// obstacles or these others.
pub fn Ground.openings(
  edit self,
  sign: Sign,
  layouts: [Layout],
  band: Band,
  others: [Shape],
) -> List<Opening> {
  (site, marker) = (sign.site, sign.marker.bounds)
  var openings = List<Opening>(), passing = Ground(others)
  for i, layout in layouts {
    // A name of one row looks the same however it's aligned.
    if layout.rows.size == 1 and layout.anchor != :middle { continue }
    beside = Bounds {
      low: marker.low.minus(layout.box.high),
      high: marker.high.minus(layout.box.low),
    }

    wanted = (
      max(site.x - name_reach, beside.low.x - band.to),
      min(site.x + name_reach, beside.high.x + band.to),
    )
    for y in site.y - name_reach..=site.y + name_reach by band.spacing {
      down = max(0, max(beside.low.y - y, y - beside.high.y))
      if down > band.to { continue }
      rows = layout.rows.map(row => row.box.shifted(Point(0, y)))
      var blocked = List<(Int, Int)>()
      for row in rows { @block(row, wanted, edit blocked) }

      if open_columns(wanted, blocked, band.spacing).is_empty() { continue }
      for row in rows { passing.block(row, wanted, edit blocked) }

      for x in open_columns(wanted, blocked, band.spacing) {
        distance = Point(max(0, max(beside.low.x - x, x - beside.high.x)), down).length()
        if band.from <= distance <= band.to {
          openings.push(Opening { layout: i, middle: Point(x, y), distance })
        }
      }
    }
  }

  openings.sorted_by(opening => opening.distance)
}

// The multiples of `spacing` that are wanted and not blocked.
fn open_columns(wanted: (Int, Int), blocked: [(Int, Int)], spacing: Int) -> List<Int> {
  var columns = List<Int>(), from = wanted.0
  for (left, right) in joined(blocked) + [(wanted.1 + 1, 0)] {
    for column in from.ceil_div(spacing)..left.ceil_div(spacing) { columns.push(column * spacing) }

    from = right + 1
  }

  columns
}

expect open_columns((-30, 90), [(40, 60), (-50, -20), (15, 45)], 10) == [-10, 0, 10, 70, 80, 90]
