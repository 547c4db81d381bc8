// The shape that's drawn for a station: a dot, a capsule across a bundle, or a rounded box.
import ./shapes { Shape }
import ../rules/grid { Bounds, Point }

// The marker is everything within `radius` of the box that has these corners.
pub data Marker { corners: List<Point>, radius: Int }

const stop_radius = 62
const interchange_radius = 82

// The point is inside the box, since a corner lies each way from it, in clockwise order. A tilted
// box's corners are rounded, so it may be one unit out, which is nothing beside the radius.
pub spec fn Marker.covers(self, point: Point) -> Bool {
  [a, b, c, d] = @corners else return false
  (sum, difference) = (point.x + point.y, point.y - point.x)
  is_in_upright =
    max(a.x, d.x) <= point.x <= min(b.x, c.x) and max(a.y, b.y) <= point.y <= min(c.y, d.y)
  is_in_tilted = max(a.x + a.y, d.x + d.y) - 1 <= sum <= min(b.x + b.y, c.x + c.y) + 1
    and max(a.y - a.x, b.y - b.x) - 1 <= difference <= min(c.y - c.x, d.y - d.x) + 1
  is_in_upright or is_in_tilted
}

// Ink of this width at the point is wholly to one side of the marker, or above it, or below.
pub spec fn Marker.is_clear_of(self, point: Point, width: Int) -> Bool {
  gap = @radius + (width + 1) / 2
  (every corner in @corners { corner.x - point.x > gap })
    or (every corner in @corners { point.x - corner.x > gap })
    or (every corner in @corners { corner.y - point.y > gap })
    or (every corner in @corners { point.y - corner.y > gap })
}

// Covers the platforms with an upright box, or a tilted one if that's smaller and fits the room.
pub fn Marker.new(platforms: [Point], room: Bounds, is_interchange: Bool) -> Marker {
  proved require platforms.size > 0 and every platform in platforms { room.has(platform) }
  claim every platform in platforms { result.covers(platform) }
  claim every corner in result.corners { room.has(corner) }
  claim stop_radius <= result.radius <= interchange_radius

  radius = if is_interchange { interchange_radius } else { stop_radius }
  upright = Bounds.around(platforms)

  // Tilting the points this way also doubles every area.
  tilted = Bounds.around(platforms.map(it => Point(it.x + it.y, it.y - it.x)))
  corners = tilted.corners().map(it => Point((it.x - it.y) / 2, (it.x + it.y) / 2))
  is_smaller = tilted.width() * tilted.height() < 2 * upright.width() * upright.height()
  if is_smaller and corners.all(corner => room.has(corner)) { return Marker { corners, radius } }
  Marker { corners: upright.corners(), radius }
}

pub fn Marker.bounds(self) -> Bounds { Bounds.around(@corners).grown(@radius) }

// A dot's corners are all in one place, and a capsule's in two.
pub fn Marker.shape(self) -> Shape { Shape(Set.of(@corners).keys(), @radius) }
