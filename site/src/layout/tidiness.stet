// Judges an arrangement of stations before any track is laid, as if straight links joined them.
// Points here are counted in sites, so neighboring stations are 1 apart.
import ./dials { Dials }
import ../rules/grid { Point }

const collision_cost = 400.0
const obstruction_cost = 22.0
const crossing_cost = 14.0
const narrow_fork_cost = 6.0
const crowding_cost = 2.0

// A map should be wider than it's tall, like a poster, so gravity pulls harder up and down.
const height_weight = 6

data Link { from: Int, to: Int }
data Corner { before: Int, at: Int, after: Int }

// What's affected when a station moves.
data Ties { neighbors: List<Int> = [], corners: List<Corner> = [] }

pub type Judge {
  links: List<Link>,
  ties: List<Ties>,
  middle: Point,
  length_cost: F64,
  bend_cost: F64,
  gravity: F64,
}

pub fn Judge.new(routes: [List<Int>], station_count: Size, middle: Point, dials: Dials) -> Judge {
  var links = List<Link>(), ties = List.filled(station_count, Ties {})
  for route in routes {
    for i in 1..route.size {
      (from, to) = (route[i - 1], route[i])
      if ties[from].neighbors.has(to) { continue }
      links.push(Link { from, to })
      ties[from].neighbors.push(to)
      ties[to].neighbors.push(from)
    }

    for i in 2..route.size {
      corner = Corner { before: route[i - 2], at: route[i - 1], after: route[i] }
      if corner.before == corner.after { continue }
      for station in route[i - 2..i + 1] { ties[station].corners.push(corner) }
    }
  }

  // A larger map reaches further from its middle, and mustn't be crushed for that.
  gravity = dials.gravity() * 30.0 / F64(max(station_count, 30))
  Judge {
    links,
    ties,
    middle,
    gravity,
    length_cost: dials.length_cost(),
    bend_cost: dials.bend_cost(),
  }
}

pub fn Judge.neighbors(self, station: Int) -> [Int] { @ties[station].neighbors }

// Every cost that depends on where this station is. So if it moves, the whole map's cost changes by
// as much as this does.
pub fn Judge.cost_at(self, points: [Point], station: Int) -> F64 {
  away = points[station].minus(@middle)
  var cost = @gravity * F64(away.x * away.x + height_weight * away.y * away.y)
  cost += @intrusion(points, station)
  for neighbor in @ties[station].neighbors { cost += @link_cost(points, station, neighbor) }
  for corner in @ties[station].corners {
    cost += @bend_cost * sharpness(points[corner.before], points[corner.at], points[corner.after])
  }

  cost
}

// The cost of standing too close to other stations, or in the way of other links.
fn Judge.intrusion(self, points: [Point], station: Int) -> F64 {
  here = points[station]
  var cost = 0.0
  for other, point in points {
    if other == station or here.steps_to(point) > 1 { continue }
    if point == here {
      cost += collision_cost
    } else if not @ties[station].neighbors.has(other) {
      cost += crowding_cost
    }
  }

  for link in @links {
    if link.from == station or link.to == station { continue }
    cost += obstruction(points[link.from], points[link.to], here)
  }

  cost
}

fn Judge.link_cost(self, points: [Point], from: Int, to: Int) -> F64 {
  (a, b) = (points[from], points[to])
  var cost = @shape_cost(a, b, min(@ties[from].neighbors.size, @ties[to].neighbors.size) > 2)

  // A fork at `from` comes up again with its other link, so each pays half.
  cost += @fork_cost(points, from, to) / 2.0 + @fork_cost(points, to, from)
  for other, point in points {
    if other != from and other != to { cost += obstruction(a, b, point) }
  }

  for link in @links {
    if cross(a, b, points[link.from], points[link.to]) { cost += crossing_cost }
  }

  cost
}

// Two junctions are best a little apart, which leaves room for their names.
fn Judge.shape_cost(self, a: Point, b: Point, joins_junctions: Bool) -> F64 {
  (across, down) = ((a.x - b.x).abs(), (a.y - b.y).abs())
  length = F64(max(across, down)) + 0.25 * F64(min(across, down))
  is_straight = across == 0 or down == 0 or across == down
  var cost = @length_cost * length * (0.9 + 0.1 * length)
  if not is_straight { cost += 1.1 * @bend_cost }
  if joins_junctions and length < 2.0 { cost += 2.0 * crowding_cost }
  cost
}

// Two links that leave a station almost the same way are hard to tell apart.
fn Judge.fork_cost(self, points: [Point], from: Int, to: Int) -> F64 {
  var cost = 0.0
  for other in @ties[from].neighbors {
    if other != to and cosine(points[to], points[from], points[other]) > 0.75 {
      cost += narrow_fork_cost
    }
  }

  cost
}

fn cosine(a: Point, corner: Point, b: Point) -> F64 {
  (out, back) = (a.minus(corner), b.minus(corner))
  F64(out.dot(back)) / F64(max(1, out.dot(out) * back.dot(back))).sqrt()
}

// About 1 for a turn of forty-five degrees, 3 for a right angle, and 8 for a U-turn.
fn sharpness(before: Point, at: Point, after: Point) -> F64 {
  swing = 1.0 + cosine(before, at, after)
  if swing < 0.001 { 0.0 } else { 0.6 + 1.2 * swing * (1.0 + swing) }
}

fn obstruction(a: Point, b: Point, station: Point) -> F64 {
  if station.x < min(a.x, b.x) or station.x > max(a.x, b.x) { return 0.0 }
  if station.y < min(a.y, b.y) or station.y > max(a.y, b.y) { return 0.0 }
  along = b.minus(a)
  distance = F64(along.cross(station.minus(a)).abs()) / F64(max(1, along.dot(along))).sqrt()
  if distance < 0.5 { obstruction_cost } else if distance < 0.9 { crowding_cost } else { 0.0 }
}

// Whether the link from a to b crosses the one from c to d. Only touching doesn't count.
fn cross(a: Point, b: Point, c: Point, d: Point) -> Bool {
  if max(a.x, b.x) <= min(c.x, d.x) or max(c.x, d.x) <= min(a.x, b.x) { return false }
  separates(a, b, c, d) and separates(c, d, a, b)
}

fn separates(a: Point, b: Point, c: Point, d: Point) -> Bool {
  along = b.minus(a)
  along.cross(c.minus(a)) * along.cross(d.minus(a)) < 0
}
