import random { Rng }

fn box(x: Int, y: Int, width: Int, height: Int) -> Shape {
  Shape.of(Bounds { low: Point(x, y), high: Point(x + width, y + height) })
}

test "gaps are measured straight, from the edge of the ink" {
  row = box(0, 0, 400, 170)
  expect row.gap_to(Shape([Point(700, 570)], 62)) == 438
  expect row.way_to(Shape([Point(100, -300)], 62)) == (Point(100, 0), Point(100, -300))
  expect row.gap_to(Shape([Point(-600, 400), Point(400, -600)], 30)) == 111
  expect row.gap_to(Shape([Point(200, -900), Point(200, 900)], 7)) == 0
  expect row.gap_to(box(100, 50, 10, 10)) == 0 and box(100, 50, 10, 10).gap_to(row) == 0
  expect [21, 22].map(gap => row.touches(box(400 + gap, 0, 50, 50))) == [true, false]
}

// A corner, and two sides from it at a right angle. Either may have no length, and the whole may be
// tilted.
data Patch { corner: Point, across: Point, down: Point }

fn Patch.any(edit rng: Rng) -> Patch {
  way = rng.choice([Point(1, 0), Point(1, 1), Point(3, -1)]) else panic("there are three")
  Patch {
    corner: Point(rng.below(60), rng.below(60)),
    across: way.times(rng.below(3) * 10),
    down: Point(-way.y, way.x).times(rng.below(3) * 10),
  }
}

fn Patch.shape(self) -> Shape {
  far = @corner.plus(@across)
  Shape([@corner, far, far.plus(@down), @corner.plus(@down)], 2)
}

// Points all over it, a few units apart.
fn Patch.dots(self) -> List<(F64, F64)> {
  List.filled_by(21 * 21, i => {
    at = @corner.times(20).plus(@across.times(i / 21)).plus(@down.times(i % 21))
    (F64(at.x) / 20.0, F64(at.y) / 20.0)
  })
}

test "a gap is the least distance between any two points of the shapes" (seed: u32) {
  set_time_limit(120s)
  var rng = random.new(seed)
  (a, b) = (Patch.any(edit rng), Patch.any(edit rng))
  var least = 1000.0
  others = b.dots()
  for (x, y) in a.dots() {
    for other in others { least = min(least, (other.0 - x).hypot(other.1 - y)) }
  }

  for gap in [a.shape().gap_to(b.shape()), b.shape().gap_to(a.shape())] {
    expect (F64(gap) - max(0.0, least - 4.0)).abs() < 2.0
  }
}

test "a box that reaches into a shape's span touches it" (seed: u32) {
  var rng = random.new(seed)
  (shape, top) = (Patch.any(edit rng).shape(), rng.between(-60, 120))
  if shape.span_between(top, top + 10) is some((left, right)) {
    for x in left..=right { expect box(x, top, 0, 10).touches(shape) }
  } else {
    expect box(-500, top, 1000, 10).gap_to(shape) > 10
  }
}
