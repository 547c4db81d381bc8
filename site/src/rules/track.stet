// Lays one line's track. A search suggests each leg, and a suggestion that breaks a rule is
// replaced by a detour that can't. So there is always a track, whatever the search does.
import ./grid { Point }
import ./sites { Sites }

// The points that a train passes after leaving one station and before reaching the next.
pub type Leg = List<Point>

// A step goes to a neighboring point: across, up or down, or at forty-five degrees. A diagonal has
// to be one of those that run through sites, since the others would shave a station's corner.
spec fn is_step(from: Point, to: Point) -> Bool {
  -1 <= to.x - from.x <= 1
    and -1 <= to.y - from.y <= 1
    and from != to
    and (from.x == to.x or from.y == to.y or (from.x + from.y) % 2 == 0)
}

pub spec fn is_unbroken(track: [Point]) -> Bool {
  every i in 1..track.size { is_step(track[i - 1], track[i]) }
}

// The stations that the track touches are exactly the route's, in order.
pub spec fn follows(track: [Point], route: [Int], stations: [Point]) -> Bool {
  track.filter(point => stations.has(point)) == route.map(station => stations[station])
}

// `suggested[i]` is for the leg that leaves the route's stop i.
pub fn lay(route: [Int], sites: Sites, suggested: [Leg]) -> List<Point> {
  require every station in route { 0 <= station < sites.points.size }
  claim is_unbroken(result) and follows(result, route, sites.points)

  var track = List<Point>()
  for i, station in route {
    invariant is_unbroken(track) and follows(track, route[..i], sites.points)
    invariant if i == 0 { track.is_empty() } else { track.last() == sites.points[route[i - 1]] }

    to = sites.points[station]
    if i > 0 {
      track.extend(sound_leg(suggested.get(i - 1) else [], sites.points[route[i - 1]], to, sites))
    }

    track.push(to)
  }

  track
}

fn sound_leg(suggested: [Point], from: Point, to: Point, sites: Sites) -> Leg {
  require from.is_site() and to.is_site()
  claim result.size > 0 and is_step(from, result[0]) and is_step(result[result.size - 1], to)
  claim is_unbroken(result) and result.filter(point => sites.points.has(point)).is_empty()

  is_clear = suggested.all(point => not sites.points.has(point))
  if is_clear and joins(suggested, from, to) { suggested } else { detour(from, to) }
}

fn joins(leg: [Point], from: Point, to: Point) -> Bool {
  first = leg.first() else return false
  for i in 1..leg.size {
    if not can_step(leg[i - 1], leg[i]) { return false }
  }

  can_step(from, first) and can_step(leg[leg.size - 1], to)
}

fn can_step(from: Point, to: Point) -> Bool {
  claim result == is_step(from, to)

  cuts_corner = from.x != to.x
    and from.y != to.y
    and (Point(from.x, to.y).is_site() or Point(to.x, from.y).is_site())
  from.steps_to(to) == 1 and not cuts_corner
}

// Runs along an odd row and then an odd column, where no station can stand.
fn detour(from: Point, to: Point) -> Leg {
  require from.is_site() and to.is_site()
  claim result.first() == Point(from.x + 1, from.y + 1)
    and result.last() == Point(to.x + 1, to.y + 1)
  claim is_unbroken(result) and every point in result { not point.is_site() }

  var at = Point(from.x + 1, from.y + 1)
  end = Point(to.x + 1, to.y + 1)
  var leg: Leg = [at]
  while at != end {
    invariant leg.last() == at and (at.y == from.y + 1 or at.x == end.x)

    step = at.toward(end)
    at = at.plus(if step.x != 0 { Point(step.x, 0) } else { step })
    leg.push(at)
  }

  leg
}
