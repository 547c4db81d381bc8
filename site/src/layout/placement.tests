fn nowhere(count: Size) -> List<Point?> { List.filled_by<Point?>(count, _ => none) }

fn fresh(routes: [List<Int>], count: Size) -> List<Point> {
  place(routes, Footing { homes: nowhere(count), pins: nowhere(count) }, Dials {}, 1)
}

expect fresh([], 0) == []

test "a short line comes out straight, with its stops on neighboring sites" {
  points = fresh([[0, 1, 2, 3]], 4)
  step = points[1].minus(points[0])
  expect points[0].steps_to(points[1]) == 2
  expect points == List.filled_by(4, i => points[0].plus(step.times(i)))
}

test "a new stop carries on from the end of its line, and the others stay put" {
  homes: List<Point?> = [Point(0, 6), Point(2, 6), Point(4, 6), none]
  placed = place([[0, 1, 2, 3]], Footing { homes, pins: nowhere(4) }, Dials {}, 1)
  expect placed == [0, 2, 4, 6].map(x => Point(x, 6))
}

test "pins hold, and the rest of the line falls in between them" {
  (west, east) = (Point(10, 2), Point(14, 6))
  pins: List<Point?> = [west, none, east]
  expect place([[0, 1, 2]], Footing { homes: pins, pins }, Dials {}, 1)
    == [west, Point(12, 4), east]
}
