// Fare zones: nested octagons that spread out from the busiest station.
import ../rules/grid { Bounds, Point, compass }

// For each heading, how far the zone reaches that way, as a dot product.
pub data Zone { reach: List<Int> }

pub fn Zone.has(self, point: Point) -> Bool {
  for heading, way in compass {
    if way.dot(point) > @reach[heading] { return false }
  }

  true
}

// Each corner is where a level or upright side meets a diagonal one.
pub fn Zone.corners(self) -> List<Point> {
  List.filled_by(8, heading => {
    next = (heading + 1) % 8
    (a, b) = (compass[heading], compass[next])
    Point(@reach[heading] * b.y - @reach[next] * a.y, @reach[next] * a.x - @reach[heading] * b.x)
  })
}

// From the innermost outward. The last has every station, and each has one that's not in the others
// before it.
pub fn around(hub: Point, stations: [Point]) -> List<Zone> {
  nearest = stations.sorted_by(it => (it.x - hub.x).pow(2) + 2 * (it.y - hub.y).pow(2))
  shares: List<Int> = if stations.size < 45 { [20, 58, 100] } else { [12, 36, 68, 100] }
  var zones = List<Zone>()
  for percent in shares {
    // A zone round fewer than four stations would have no room for its number.
    inside = nearest[..min(stations.size, max(4, (stations.size * percent).ceil_div(100)))]
    if inside.all(station => zones.any(zone => zone.has(station))) { continue }

    // Stations are at even distances, so an edge at an odd one never runs through a station.
    reach = List.filled_by(8, heading => {
      needed = (inside.map(it => compass[heading].dot(it)).max() else 0) + 1
      if zones.last() is some(inner) { max(needed, inner.reach[heading] + 2) } else { needed }
    })

    zones.push(Zone { reach })
  }

  zones
}

// The points of the grid that are in this zone and no smaller one, leaving out those on an edge.
pub fn points_in_ring(zones: [Zone], i: Int) -> List<Point> {
  interior = Zone { reach: zones[i].reach.map(far => far - 1) }
  bounds = Bounds.around(zones[i].corners())
  var points = List<Point>()
  for y in bounds.low.y..=bounds.high.y {
    for x in bounds.low.x..=bounds.high.x { points.push(Point(x, y)) }
  }

  points.filter(point => interior.has(point) and not zones[..i].any(zone => zone.has(point)))
}

// Zones are numbered from 1.
pub fn number_at(zones: [Zone], station: Point) -> Int {
  1 + (zones.find_where(zone => zone.has(station)) else panic("the last zone has every station"))
}
