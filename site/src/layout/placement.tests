fn fresh(routes: [List<Int>], count: Size) -> List<Wish> {
  place(routes, List.filled_by<Wish?>(count, _ => none), Dials {}, 1)
}

expect fresh([], 0) == []

test "a short line comes out straight, with its stops on neighboring sites" {
  points = fresh([[0, 1, 2, 3]], 4).map(wish => wish.point)
  step = points[1].minus(points[0])
  expect points[0].steps_to(points[1]) == 2
  expect points == List.filled_by(4, i => points[0].plus(step.times(i)))
}

test "a new stop carries on from the end of its line, and the others stay put" {
  known: List<Wish?> = [0, 2, 4].map(x => some(Wish { point: Point(x, 6), is_pinned: false }))
  placed = place([[0, 1, 2, 3]], known + [none], Dials {}, 1)
  expect placed.map(wish => wish.point) == [0, 2, 4, 6].map(x => Point(x, 6))
}

test "pins hold, and the rest of the line falls in between them" {
  west = Wish { point: Point(10, 2), is_pinned: true }
  east = Wish { point: Point(14, 6), is_pinned: true }
  between = Wish { point: Point(12, 4), is_pinned: false }
  expect place([[0, 1, 2]], [west, none, east], Dials {}, 1) == [west, between, east]
}
