// Where the stations stand. A search suggests places, and this has the last word.
import ./grid { Point }

// Every station has a site of its own.
pub type Sites { pub readonly points: List<Point> }
  claim every point in @points { point.is_site() }
  claim every later in 0..@points.size {
    every earlier in 0..later { @points[earlier] != @points[later] }
  }

// A station that has a pin stands on it, whatever was suggested for it or for any other. The rest
// go where they're suggested if that's a free site, and otherwise off to the right.
pub fn Sites.new(pins: [Point?], suggested: [Point]) -> Sites {
  require suggested.size == pins.size
  proved require every i, pin in pins {
    if pin is some(point) {
      point.is_site() and every j in 0..i { pins[j] != pin }
    }
  }

  claim result.points.size == pins.size
  claim every i, pin in pins {
    if pin is some(point) { result.points[i] == point }
  }

  wanted = List.filled_by(pins.size, i => pins[i] else suggested[i])
  var points = List<Point>()
  var spare_column = column_beyond(wanted)
  for i, point in wanted {
    invariant every j in i..pins.size {
      if pins[j] is some(pin) { not points.has(pin) }
    }

    invariant spare_column % 2 == 0 and every other in wanted { other.x < spare_column }
    invariant every placed in points { placed.x < spare_column }

    if pins[i] is not none or (point.is_site() and not pins.has(point) and not points.has(point)) {
      points.push(point)
    } else {
      points.push(Point(spare_column, point.y / 2 * 2))
      spare_column += 2
    }
  }

  Sites { points }
}

fn column_beyond(points: [Point]) -> Int {
  claim result % 2 == 0 and every point in points { point.x < result }

  (points.map(point => point.x).max() else 0) / 2 * 2 + 2
}
