// A station's name as it's drawn, and the rules that say whether it needs a leader and is clear.
import unicode
import ./lettering
import ./shapes { Shape }
import ../rules/grid { Bounds, Point }
import ../rules/name_places { Anchor, NamePlace, Wrap }

pub const font_size = 160
pub const row_height = 170
pub const year_font_size = 120
const year_row_height = 130
pub const leader_width = 14

// A quarter of a block. A name that's any further from its marker has a leader.
pub const close_gap = 200

// A longer name is cut short on the map, and given in full in the index.
const longest_name = 48

// What a station's label has to show, and the marker that it's for. `site` is on the paper.
pub data Sign { name: Text, years: List<Text> = [], is_bold: Bool, site: Point, marker: Shape }

// A row is drawn to the width of its box, so that what's measured is what's seen.
pub data LabelRow { text: Text, box: Bounds, is_year: Bool = false }

pub fn LabelRow.baseline(self) -> Int {
  @box.low.y + if @is_year { 106 } else { 140 }
}

// The last rows are these years, each under the name, and no other row is a year.
pub spec fn give_years(rows: [LabelRow], years: [Text], name_box: Bounds) -> Bool {
  opaque

  first = rows.size - years.size
  first >= 0 and every i, row in rows {
    row.is_year == (i >= first)
      and if row.is_year {
        row.text == years[i - first] and row.box.low.y >= name_box.high.y
      }
  }
}

// A name in its rows, with its middle at the origin. Its years hang under it, so they don't move
// it. They're in `box`, and not in `name_box`.
pub data Layout { wrap: Wrap, anchor: Anchor, rows: List<LabelRow>, box: Bounds, name_box: Bounds }

pub fn Layout.new(sign: Sign, wrap: Wrap, anchor: Anchor) -> Layout {
  claim result.wrap == wrap and result.anchor == anchor
  claim result.name_box.low == result.name_box.high.times(-1)
  claim give_years(result.rows, sign.years, result.name_box)

  texts = lettering.wrap(unicode.truncate(sign.name, longest_name), font_size, wrap.width)
  halves = texts.map(text => lettering.drawn_width(text, font_size, sign.is_bold) / 2)
  high = Point(halves.max() else 0, texts.size * row_height / 2)
  name_box = Bounds { low: high.times(-1), high }
  var rows = List.filled_by(texts.size, i => LabelRow {
    text: texts[i],
    box: aligned(name_box, anchor, halves[i], i * row_height - high.y, row_height),
  })

  for i, year in sign.years {
    half = lettering.drawn_width(year, year_font_size, false) / 2
    box = aligned(name_box, anchor, half, high.y + i * year_row_height, year_row_height)
    rows.push(LabelRow { text: year, box, is_year: true })
  }

  Layout {
    wrap,
    anchor,
    box: Bounds.around(rows.flat_map(row => row.box.corners())),
    rows,
    name_box,
  }
}

fn aligned(name_box: Bounds, anchor: Anchor, half_width: Int, top: Int, height: Int) -> Bounds {
  low = Point(name_box.low.x + (name_box.high.x - half_width) * Int(anchor), top)
  Bounds { low, high: low.plus(Point(2 * half_width, height)) }
}

pub data Label {
  place: NamePlace,
  rows: List<LabelRow>,
  box: Bounds,
  name_box: Bounds,
  // The box round each row.
  shapes: List<Shape>,
  // How far the nearest row is from the station's marker.
  gap: Int,
  leader: Shape?,
}

// The name's middle is at its place, and that's within three blocks of the site.
pub spec fn Label.stands_off(self, site: Point) -> Bool {
  @place.is_in_reach()
    and @name_box.low.x + @name_box.high.x == 2 * (site.x + @place.offset.x)
    and @name_box.low.y + @name_box.high.y == 2 * (site.y + @place.offset.y)
}

// Anyone can tell whose name it is. Either it's within a quarter of a block of its marker, and no
// other is as near, or else it has a leader from one of its rows to its marker. It's never both.
pub spec fn Label.belongs_to(self, marker: Shape, others: [Shape]) -> Bool {
  opaque

  is_beside = @gap <= 200 and every other in others {
    every row in @shapes { not row.is_within(@gap, other) }
  }

  @shapes == @rows.map(row => Shape.of(row.box))
    and (any row in @shapes { row.gap_to(marker) == @gap })
    and (every row in @shapes { row.gap_to(marker) >= @gap })
    and match @leader {
      none => is_beside
      some(leader) => not is_beside
        and leader.corners.size == 2
        and any row in @shapes { row.way_to(marker) == (leader.corners[0], leader.corners[1]) }
    }
}

// `others` has every other station's marker that could be as near as its own.
pub fn Label.new(sign: Sign, layout: Layout, offset: Point, others: [Shape]) -> Label {
  claim result.belongs_to(sign.marker, others)
  claim result.place == NamePlace { wrap: layout.wrap, anchor: layout.anchor }.moved_to(offset)
  claim result.box == layout.box.shifted(sign.site.plus(result.place.offset))
  claim result.name_box == layout.name_box.shifted(sign.site.plus(result.place.offset))

  place = NamePlace { wrap: layout.wrap, anchor: layout.anchor }.moved_to(offset)
  middle = sign.site.plus(place.offset)
  rows = layout.rows.map(row => LabelRow { ..row, box: row.box.shifted(middle) })
  shapes = rows.map(row => Shape.of(row.box))
  nearest = shapes.min_by(shape => shape.gap_to(sign.marker)) else panic("a name has a row")
  gap = nearest.gap_to(sign.marker)
  var leader: Shape? = none
  if gap > close_gap or others.any(other => shapes.any(shape => shape.is_within(gap, other))) {
    (from, to) = nearest.way_to(sign.marker)
    leader = Shape([from, to], leader_width / 2)
  }

  (box, name_box) = (layout.box.shifted(middle), layout.name_box.shifted(middle))
  Label { place, rows, box, name_box, shapes, gap, leader }
}

pub fn Label.at(place: NamePlace, station: Int, signs: [Sign]) -> Label {
  require 0 <= station < signs.size
  claim result.belongs_to(signs[station].marker, signs.without(station).map(other => other.marker))
  claim result.stands_off(signs[station].site)
  claim give_years(result.rows, signs[station].years, result.name_box)
  claim if place.is_in_reach() { result.place == place }

  sign = signs[station]
  others = (signs[..station] + signs[station + 1..]).map(other => other.marker)
  Label(sign, Layout(sign, place.wrap, place.anchor), place.offset, others)
}

pub fn Label.x(self) -> Int {
  match @place.anchor {
    :start => @name_box.low.x
    :middle => @name_box.middle().x
    :end => @name_box.high.x
  }
}

// Whether a name that's held at `grip` would be dropped on the marker: either it's held over the
// marker, or its middle is so near that a row would cover some of it.
pub fn Label.is_dropped_on(self, marker: Shape, grip: Point) -> Bool {
  marker.touches(Shape([grip], 0))
    or marker.is_within(row_height / 2, Shape([@name_box.middle()], 0))
}

pub fn Label.touches(self, shape: Shape) -> Bool { @shapes.any(row => row.touches(shape)) }

pub fn Label.leader_touches(self, shape: Shape) -> Bool {
  (@leader else return false).touches(shape)
}

pub fn Label.touches_name(self, other: Label) -> Bool { other.shapes.any(row => @touches(row)) }

// Whether either one's leader touches the other's name. Two leaders may cross.
pub fn Label.crosses(self, other: Label) -> Bool {
  other.shapes.any(row => @leader_touches(row)) or @shapes.any(row => other.leader_touches(row))
}

// The name touches no track, marker, other name or other leader, and its own leader touches no
// other marker or name.
pub spec fn touches_nothing(
  station: Int,
  labels: [Label],
  markers: [Shape],
  lines: [List<Shape>],
) -> Bool {
  opaque

  own = labels[station]
  (every row in own.shapes {
    (every pieces in lines {
      every piece in pieces { not row.touches(piece) }
    }) and every marker in markers { not row.touches(marker) }
  })
    and every i, other in labels {
      i == station
        or ((every row in own.shapes {
          every theirs in other.shapes { not row.touches(theirs) }
        })
          and (if other.leader is some(leader) {
            every row in own.shapes { not leader.touches(row) }
          })
          and if own.leader is some(leader) {
            not leader.touches(markers[i])
              and every theirs in other.shapes { not leader.touches(theirs) }
          })
    }
}

// Each line is given as the pieces of its ink.
pub fn is_clear(station: Int, labels: [Label], markers: [Shape], lines: [List<Shape>]) -> Bool {
  require 0 <= station < labels.size and markers.size == labels.size
  claim result == touches_nothing(station, labels, markers, lines)

  label = labels[station]
  for i, marker in markers {
    if label.touches(marker) { return false }
    if i == station { continue }
    if label.leader_touches(marker) or label.touches_name(labels[i]) or label.crosses(labels[i]) {
      return false
    }
  }

  not lines.any(pieces => pieces.any(piece => label.touches(piece)))
}
