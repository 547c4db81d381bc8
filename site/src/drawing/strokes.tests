// A track through these corners.
fn track(corners: [(Int, Int)]) -> List<Point> {
  var at = Point(corners[0].0, corners[0].1)
  var points: List<Point> = [at]
  for (x, y) in corners {
    while at != Point(x, y) {
      at = at.plus(at.toward(Point(x, y)))
      points.push(at)
    }
  }

  points
}

fn straddles(a: Point, b: Point, c: Point, d: Point) -> Bool {
  b.minus(a).cross(c.minus(a)).clamp(-1, 1) != b.minus(a).cross(d.minus(a)).clamp(-1, 1)
}

// Counts by geometry alone, knowing nothing of lanes.
fn crossings(tracks: [List<Point>]) -> Int {
  strokes = Linework(tracks, []).strokes.map(stroke => stroke.points)
  var count = 0
  for later, a in strokes {
    for b in strokes[..later] {
      for i in 1..a.size {
        for j in 1..b.size {
          if straddles(a[i - 1], a[i], b[j - 1], b[j])
              and straddles(b[j - 1], b[j], a[i - 1], a[i]) {
            count += 1
          }
        }
      }
    }
  }

  count
}

test "a line alone stays on the grid, and two lie either side of it" {
  straight = track([(0, 0), (2, 0)])
  expect Linework([straight], []).strokes[0].points == [Point(0, 0), Point(800, 0)]
  both = Linework([straight, straight.reversed()], [Point(2, 0)])
  expect both.strokes[0].points == [Point(0, -36), Point(800, -36)]
  expect both.strokes[1].points == [Point(800, 36), Point(0, 36)]
  expect both.platforms == [[Point(800, -36), Point(800, 36)]]
}

test "lines that needn't cross don't, in any order or direction" (
  backward: [Bool; 3],
  mirrored: Bool,
) {
  lines = [
    track([(-2, -2), (0, 0), (4, 0), (6, 2), (6, 6), (8, 8)]),
    track([(-2, 0), (4, 0), (6, 2), (6, 8)]),
    track([(0, 2), (2, 0), (4, 0), (6, 2), (6, 4), (4, 4)]),
  ].map(points => points.map(it => if mirrored { Point(-it.x, it.y) } else { it }))
  for order in [[0, 1, 2], [0, 2, 1], [1, 0, 2], [1, 2, 0], [2, 0, 1], [2, 1, 0]] {
    expect crossings(order.map(i => if backward[i] { lines[i].reversed() } else { lines[i] })) == 0
  }
}

test "lines that have to change sides cross just once" {
  first = track([(-2, -2), (0, 0), (4, 0), (6, 2), (10, 2), (12, 4)])
  second = track([(-2, 2), (0, 0), (4, 0), (6, 2), (10, 2), (12, 0)])
  expect crossings([first, second]) == 1
}

test "lines that have to change sides do so at a station, whichever end that's at" {
  tracks = [track([(-2, -2), (0, 0), (4, 0), (6, 2)]), track([(-2, 2), (0, 0), (4, 0), (6, -2)])]
  expect Linework(tracks, [Point(0, 0)]).strokes[0].points[1].y == 36
  expect Linework(tracks, [Point(4, 0)]).strokes[0].points[1].y == -36
}

test "a bundle of twelve is drawn thinner, with a gap between each two" {
  work = Linework(List.filled(12, track([(0, 0), (2, 0)])), [])
  heights = work.strokes.map(stroke => stroke.points[0].y).sorted()
  expect heights == List.filled_by(12, i => 18 * i - 99) and work.width == 15
}
