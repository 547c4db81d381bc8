// The shape that's drawn for a station: a dot, a capsule across a bundle, or a rounded box.
import ../rules/grid { Bounds, Point }

// The marker is everything within `radius` of the box that has these corners.
pub data Marker { corners: List<Point>, radius: Int }

const stop_radius = 62
const interchange_radius = 82

// Covers the platforms with an upright box, or a tilted one if that's smaller and fits the room.
pub fn Marker.new(platforms: [Point], room: Bounds, is_interchange: Bool) -> Marker {
  radius = if is_interchange { interchange_radius } else { stop_radius }
  upright = Bounds.around(platforms)

  // Tilting the points this way also doubles every area.
  tilted = Bounds.around(platforms.map(it => Point(it.x + it.y, it.y - it.x)))
  corners = tilted.corners().map(it => Point((it.x - it.y) / 2, (it.x + it.y) / 2))
  is_smaller = tilted.width() * tilted.height() < 2 * upright.width() * upright.height()
  if is_smaller and corners.all(corner => room.has(corner)) { return Marker { corners, radius } }
  Marker { corners: upright.corners(), radius }
}

pub fn Marker.bounds(self) -> Bounds { Bounds.around(@corners).grown(@radius) }
