// Writes the `d` of an SVG path.
import ../rules/grid { Bounds, Point, compass }

pub fn closed(points: [Point]) -> Text { "M{points.map(pair).join(" L")} Z" }

// The edge of all that's within `radius` of an upright or tilted box, in eighths of a turn. A thick
// stroke along the box would look the same on a screen, but a PDF's viewer leaves holes in it if
// the box is small, and draws nothing if it's a point.
pub fn around(box: [Point], radius: Int) -> Text {
  arcs = List.filled_by(8, i => {
    (from, to) = (compass[i], compass[(i + 1) % 8])
    corner = box.max_by(it => it.dot(from.plus(to))) else panic("a box has corners")
    [from, to]
      .map(way => pair(along(corner, corner.plus(way), radius)))
      .join(" A{radius},{radius} 0 0 1 ")
  })

  "M{arcs.join(" L")} Z"
}

// Each corner is eased by a curve that begins up to `radius` before it.
pub fn rounded(points: [Point], radius: fn(Point) -> Int) -> Text {
  var path = "M{pair(points.first() else return "")}"
  for i in 1..points.size - 1 {
    (start, end) = curve_at(i, points, radius(points[i]))
    path.add(" L{pair(start)} Q{pair(points[i])} {pair(end)}")
  }

  path + " L{pair(points[points.size - 1])}"
}

// The same path in straight pieces, of which each curve has four.
pub fn straightened(points: [Point], radius: fn(Point) -> Int) -> List<Point> {
  var path: List<Point> = [points.first() else return []]
  for i in 1..points.size - 1 {
    (start, end) = curve_at(i, points, radius(points[i]))
    for done in 0..=4 {
      left = 4 - done
      sum = start.times(left * left)
        .plus(points[i].times(2 * left * done))
        .plus(end.times(done * done))
      path.push(Point(sum.x / 16, sum.y / 16))
    }
  }

  path + [points[points.size - 1]]
}

// Where the curve round one of the corners starts and ends.
fn curve_at(i: Int, points: [Point], radius: Int) -> (Point, Point) {
  (before, corner, after) = (points[i - 1], points[i], points[i + 1])
  reach = min(radius, min(corner.steps_to(before), corner.steps_to(after)) / 2)
  (along(corner, before, reach), along(corner, after, reach))
}

// A closed shape whose corners are all eased. It starts halfway along a side.
pub fn rounded_loop(corners: [Point], radius: Int) -> Text {
  var distinct = List<Point>()
  for corner in Set.of(corners) { distinct.push(corner) }

  start = Bounds.around([distinct[0], distinct[distinct.size - 1]]).middle()
  rounded([start] + distinct + [start], _ => radius) + " Z"
}

fn along(from: Point, to: Point, distance: Int) -> Point {
  step = from.toward(to)
  from.plus(step.times(if step.x != 0 and step.y != 0 { distance * 71 / 100 } else { distance }))
}

fn pair(point: Point) -> Text { "{point.x},{point.y}" }

expect around([Point(0, 0), Point(1000, 1000)], 100).replace(" A100,100 0 0 1 ", "~")
  == "M1100,1000~1071,1071 L1071,1071~1000,1100 L1000,1100~929,1071 L-71,71~-100,0 "
    + "L-100,0~-71,-71 L-71,-71~0,-100 L0,-100~71,-71 L1071,929~1100,1000 Z"

expect rounded([], _ => 100) == ""

expect rounded([Point(0, 0), Point(400, 0), Point(800, 400)], _ => 100)
  == "M0,0 L300,0 Q400,0 471,71 L800,400"

expect rounded([Point(0, 0), Point(40, 0), Point(40, 400)], _ => 100)
  == "M0,0 L20,0 Q40,0 40,20 L40,400"

expect straightened([Point(0, 0), Point(400, 0), Point(400, 400)], _ => 160).map(pair).join(" ")
  == "0,0 240,0 310,10 360,40 390,90 400,160 400,400"
