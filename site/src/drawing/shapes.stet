// Measures between the things on the paper. A marker, a row of a name, a leader and a piece of
// track are each all that's within some radius of a point, a straight piece or a box.
import ../rules/grid { Bounds, Point }

// A narrower gap counts as touching. A twentieth of a block is 40, which leaves room either way for
// a font's height, and for curves that are measured in straight pieces.
pub const least_gap = 22

// The corners go round a core that has no dents. `bounds` includes the radius.
pub data Shape { corners: List<Point>, radius: Int, bounds: Bounds }

pub fn Shape.new(take corners: List<Point>, radius: Int) -> Shape {
  Shape { bounds: Bounds.around(corners).grown(radius), corners, radius }
}

pub fn Shape.of(box: Bounds) -> Shape { Shape { corners: box.corners(), radius: 0, bounds: box } }

fn Shape.corner_after(self, i: Int) -> Point { @corners[(i + 1) % @corners.size] }

// The shortest way from the edge of this core to the edge of the other's.
pub fn Shape.way_to(self, other: Shape) -> (Point, Point) {
  (there, back) = (@way_from_a_corner(other), other.way_from_a_corner(self))
  if squared_length(there) <= squared_length(back) { there } else { (back.1, back.0) }
}

fn Shape.way_from_a_corner(self, other: Shape) -> (Point, Point) {
  var shortest = (@corners[0], other.corners[0])
  for corner in @corners {
    for i, start in other.corners {
      way = (corner, nearest_between(start, other.corner_after(i), corner))
      if squared_length(way) < squared_length(shortest) { shortest = way }
    }
  }

  shortest
}

fn squared_length(way: (Point, Point)) -> Int { way.1.minus(way.0).dot(way.1.minus(way.0)) }

fn nearest_between(start: Point, end: Point, point: Point) -> Point {
  along = end.minus(start)
  (part, whole) = (point.minus(start).dot(along), along.dot(along))
  if part <= 0 { return start }
  if part >= whole { return end }
  start.plus(Point(along.x * part / whole, along.y * part / whole))
}

// It's 0 if they overlap.
pub fn Shape.gap_to(self, other: Shape) -> Int {
  if @core_meets(other) { return 0 }
  (from, to) = @way_to(other)
  max(0, to.minus(from).length() - @radius - other.radius)
}

fn Shape.core_meets(self, other: Shape) -> Bool {
  @bounds.grown(-@radius).overlaps(other.bounds.grown(-other.radius))
    and not @faces_away_from(other)
    and not other.faces_away_from(self)
}

// Whether the other core is wholly beyond one of this one's sides, which run clockwise.
fn Shape.faces_away_from(self, other: Shape) -> Bool {
  for i, start in @corners {
    side = @corner_after(i).minus(start)
    if other.corners.all(corner => side.cross(corner.minus(start)) < 0) { return true }
  }

  false
}

pub fn Shape.is_within(self, distance: Int, other: Shape) -> Bool {
  @bounds.grown(distance).overlaps(other.bounds) and @gap_to(other) <= distance
}

pub fn Shape.touches(self, other: Shape) -> Bool { @is_within(least_gap - 1, other) }

// A box with this top and bottom is sure to touch the shape if it reaches between these two x's.
pub fn Shape.span_between(self, top: Int, bottom: Int) -> (Int, Int)? {
  if @bounds.high.y + least_gap < top or @bounds.low.y - least_gap > bottom { return none }

  // Going this far both across and down stays in touch.
  margin = (@radius + least_gap - 3) * 7 / 10
  var span: (Int, Int)? = none
  for i, start in @corners {
    end = @corner_after(i)
    (from, to) = (max(top - margin, min(start.y, end.y)), min(bottom + margin, max(start.y, end.y)))
    if from > to { continue }
    (run, rise) = (end.x - start.x, end.y - start.y)
    a = if rise == 0 { start.x } else { start.x + run * (from - start.y) / rise }
    b = if rise == 0 { end.x } else { start.x + run * (to - start.y) / rise }
    (left, right) = (min(a, b) - margin, max(a, b) + margin)
    span = (min(left, span?.0 else left), max(right, span?.1 else right))
  }

  span
}
