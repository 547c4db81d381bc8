// Straight pieces of track or of ink.
import ../rules/grid { Point }

pub spec fn is_octilinear(a: Point, b: Point) -> Bool {
  a.x == b.x or a.y == b.y or a.x - b.x == a.y - b.y or a.x - b.x == b.y - a.y
}

// Whether the point is on the way from a to b, which has to be level, upright or diagonal.
pub spec fn is_on(point: Point, a: Point, b: Point) -> Bool {
  (a.x <= point.x <= b.x or b.x <= point.x <= a.x)
    and (a.y <= point.y <= b.y or b.y <= point.y <= a.y)
    and (a.x == b.x or a.y == b.y or (point.x - a.x).abs() == (point.y - a.y).abs())
}

// Between these two positions, the track has just the points of one straight piece.
pub spec fn is_straight(track: [Point], first: Int, last: Int) -> Bool {
  0 <= first <= last < track.size
    and is_octilinear(track[first], track[last])
    and every point: Point {
      is_on(point, track[first], track[last]) == any i in first..=last { track[i] == point }
    }
}
