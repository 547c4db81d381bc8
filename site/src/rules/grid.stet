// The grid that track is laid on. As on the screen, y grows downward.
import json { Json }

pub data Point { x: Int, y: Int }
pub Point is Json

pub fn Point.new(x: Int, y: Int) -> Point { Point { x, y } }
pub fn Point.plus(self, other: Point) -> Point { Point(@x + other.x, @y + other.y) }
pub fn Point.minus(self, other: Point) -> Point { Point(@x - other.x, @y - other.y) }
pub fn Point.times(self, factor: Int) -> Point { Point(@x * factor, @y * factor) }
pub fn Point.dot(self, other: Point) -> Int { @x * other.x + @y * other.y }

// This is positive if `other` points to the right of self, and negative if to the left.
pub fn Point.cross(self, other: Point) -> Int { @x * other.y - @y * other.x }

// Stations stand only on even rows and columns, so the odd ones are always free for a detour.
pub fn Point.is_site(self) -> Bool { @x % 2 == 0 and @y % 2 == 0 }

pub fn Point.steps_to(self, other: Point) -> Int { max((other.x - @x).abs(), (other.y - @y).abs()) }

// To the nearest whole number.
pub fn Point.length(self) -> Int {
  F64(@dot(self)).sqrt().round().to_int() else panic("a length is finite")
}

// The one step that leads most directly to `other`.
pub fn Point.toward(self, other: Point) -> Point {
  Point((other.x - @x).clamp(-1, 1), (other.y - @y).clamp(-1, 1))
}

// The eight ways that track can run, clockwise from east. A heading is a position in this list.
pub const compass: List<Point> = [
  Point(1, 0), Point(1, 1), Point(0, 1), Point(-1, 1),
  Point(-1, 0), Point(-1, -1), Point(0, -1), Point(1, -1),
]

pub table heading_of(x: Int, y: Int) -> Int {
  1  | 1  => 1
  0  | 1  => 2
  -1 | 1  => 3
  -1 | 0  => 4
  -1 | -1 => 5
  0  | -1 => 6
  1  | -1 => 7
  _  | _  => 0
}

pub fn Point.heading_to(self, other: Point) -> Int {
  step = @toward(other)
  heading_of(step.x, step.y)
}

// The turn between two headings, in eighths of a circle: from -3, hard left, to 4, right round.
pub fn turn(from: Int, to: Int) -> Int { (to - from + 11) % 8 - 3 }

// A rectangle, which includes its edges.
pub data Bounds { low: Point, high: Point }

// The smallest rectangle that holds the points. With none, it's the origin.
pub fn Bounds.around(points: [Point]) -> Bounds {
  claim every point in points { result.has(point) }
  claim if points.size > 0 {
    (any point in points { point.x == result.low.x })
      and (any point in points { point.y == result.low.y })
      and (any point in points { point.x == result.high.x })
      and (any point in points { point.y == result.high.y })
  }

  var low = points.first() else Point(0, 0)
  var high = low
  for point in points {
    low = Point(min(low.x, point.x), min(low.y, point.y))
    high = Point(max(high.x, point.x), max(high.y, point.y))
  }

  Bounds { low, high }
}

pub fn Bounds.width(self) -> Int { @high.x - @low.x }
pub fn Bounds.height(self) -> Int { @high.y - @low.y }

pub fn Bounds.grown(self, margin: Int) -> Bounds {
  Bounds { low: @low.minus(Point(margin, margin)), high: @high.plus(Point(margin, margin)) }
}

pub fn Bounds.shifted(self, offset: Point) -> Bounds {
  Bounds { low: @low.plus(offset), high: @high.plus(offset) }
}

pub fn Bounds.has(self, point: Point) -> Bool {
  @low.x <= point.x <= @high.x and @low.y <= point.y <= @high.y
}

pub fn Bounds.middle(self) -> Point { Point((@low.x + @high.x) / 2, (@low.y + @high.y) / 2) }

pub fn Bounds.corners(self) -> List<Point> {
  [@low, Point(@high.x, @low.y), @high, Point(@low.x, @high.y)]
}

pub fn Bounds.overlaps(self, other: Bounds) -> Bool {
  @low.x <= other.high.x
    and other.low.x <= @high.x
    and @low.y <= other.high.y
    and other.low.y <= @high.y
}

// Whether the straight line from a to b touches the rectangle.
pub fn Bounds.meets(self, a: Point, b: Point) -> Bool {
  if max(a.x, b.x) < @low.x or min(a.x, b.x) > @high.x { return false }
  if max(a.y, b.y) < @low.y or min(a.y, b.y) > @high.y { return false }
  sides = @corners().map(corner => b.minus(a).cross(corner.minus(a)))
  sides.any(side => side <= 0) and sides.any(side => side >= 0)
}
