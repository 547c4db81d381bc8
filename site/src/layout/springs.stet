// A rough first arrangement, in which stations are about as far apart as the stops between them.
// This is what pulls shared stops together. Annealing alone would leave the map in knots.
import random { Rng }
import ../rules/grid { Point }

const rounds = 20

data Position { x: F64, y: F64 }

// Gives points round the origin, counted in sites, with about `spacing` between neighbors.
pub fn sketch(routes: [List<Int>], count: Size, spacing: F64, edit rng: Rng) -> List<Point> {
  hops = hop_counts(routes, count)
  var positions = List.filled_by(count, _ => Position { x: rng.float(), y: rng.float() })
  for round in 0..rounds {
    stiffness = 30.0 * (0.75).pow(F64(round))
    for _ in 0..min(count * count, 50_000) {
      (a, b) = (rng.below(count), rng.below(count))
      if a != b { relax(edit positions, a, b, F64(hops[a][b]), stiffness) }
    }
  }

  // Lives read from left to right.
  level = leveled(positions)
  drift = routes.sum(route => level[route[route.size - 1]].x - level[route[0]].x)

  // A long, thin network starts out squeezed, since annealing is slow to reel it in.
  half_width = F64(level.map(it => nearest(it.x.abs())).max() else 0)
  room = max(9.0, 0.9 * F64(count).sqrt())
  squeezed = max(0.8, spacing * min(1.1, room / max(half_width, 1.0)))
  across = if drift < 0.0 { -squeezed } else { squeezed }
  level.map(it => Point(nearest(it.x * across), nearest(it.y * spacing * 0.85)))
}

fn nearest(number: F64) -> Int { number.round().to_int() else panic("positions stay finite") }

// The fewest hops between each two stations. Parts that no line joins are held a little way apart.
fn hop_counts(routes: [List<Int>], count: Size) -> List<List<Int>> {
  var neighbors = List.filled(count, List<Int>())
  for route in routes {
    for i in 1..route.size {
      neighbors[route[i - 1]].push(route[i])
      neighbors[route[i]].push(route[i - 1])
    }
  }

  apart = nearest(F64(count).sqrt() * 0.7) + 1
  List.filled_by(count, start => hops_from(start, neighbors).map(hops => hops else apart))
}

fn hops_from(start: Int, neighbors: [List<Int>]) -> List<Int?> {
  var hops = List.filled_by<Int?>(neighbors.size, _ => none)
  var queue = Deque<(Int, Int)>()
  queue.push_back((start, 0))
  while queue.pop_front() is some((station, distance)) {
    if hops[station] is not none { continue }
    hops[station] = distance
    for next in neighbors[station] { queue.push_back((next, distance + 1)) }
  }

  hops
}

// Moves two stations toward their ideal distance. The further apart that is, the less it matters.
fn relax(edit positions: List<Position>, a: Int, b: Int, ideal: F64, stiffness: F64) {
  (dx, dy) = (positions[b].x - positions[a].x, positions[b].y - positions[a].y)
  distance = max((dx * dx + dy * dy).sqrt(), 0.001)
  pull = min(stiffness / (ideal * ideal), 1.0) * (distance - ideal) / distance / 2.0
  positions[a].x += dx * pull
  positions[a].y += dy * pull
  positions[b].x -= dx * pull
  positions[b].y -= dy * pull
}

// Centers the positions, and turns them so that their longest extent runs across the page.
fn leveled(positions: [Position]) -> List<Position> {
  count = F64(positions.size)
  middle = Position { x: positions.sum(it => it.x) / count, y: positions.sum(it => it.y) / count }
  centered = positions.map(it => Position { x: it.x - middle.x, y: it.y - middle.y })
  tilt =
    centered.sum(it => 2.0 * it.x * it.y).atan2(centered.sum(it => it.x * it.x - it.y * it.y)) / 2.0
  (cos, sin) = (tilt.cos(), tilt.sin())
  centered.map(it => Position { x: it.x * cos + it.y * sin, y: it.y * cos - it.x * sin })
}

expect hop_counts([[0, 1, 2], [1, 3]], 4)[0] == [0, 1, 2, 2]

test "a lone line is sketched from left to right" (seed: u8) {
  var rng = random.new(seed)
  points = sketch([[0, 1, 2, 3, 4]], 5, 2.0, edit rng)
  for i in 1..5 { expect points[i - 1].x < points[i].x }
}
