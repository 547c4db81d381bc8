// The shape that's drawn for a station: a dot, a capsule across a bundle, or a rounded box.
import ../rules/grid { Bounds, Point }

// The marker is everything within `radius` of the box that has these corners.
pub data Marker { corners: List<Point>, radius: Int }

const stop_radius = 62
const interchange_radius = 82

// Covers the platforms with an upright box, or a tilted one if that's smaller.
pub fn Marker.new(platforms: [Point], is_interchange: Bool) -> Marker {
  radius = if is_interchange { interchange_radius } else { stop_radius }
  upright = Bounds.around(platforms)

  // Tilting the points this way also doubles every area.
  tilted = Bounds.around(platforms.map(it => Point(it.x + it.y, it.y - it.x)))
  if 2 * upright.width() * upright.height() <= tilted.width() * tilted.height() {
    return Marker { corners: upright.corners(), radius }
  }

  Marker {
    corners: tilted.corners().map(it => Point((it.x - it.y) / 2, (it.x + it.y) / 2)),
    radius,
  }
}

pub fn Marker.bounds(self) -> Bounds { Bounds.around(@corners).grown(@radius) }

expect Marker([Point(0, -36), Point(0, 36)], true).bounds()
  == Bounds { low: Point(-82, -118), high: Point(82, 118) }

expect Marker([Point(25, -25), Point(-25, 25)], true).corners
  .all(it => it.x == -it.y and it.x.abs() == 25)
