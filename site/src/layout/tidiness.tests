expect cross(Point(0, 0), Point(2, 2), Point(0, 2), Point(2, 0))
expect cross(Point(1, 0), Point(1, 2), Point(0, 1), Point(2, 1))
expect not cross(Point(0, 0), Point(2, 2), Point(2, 2), Point(2, 0))

expect obstruction(Point(0, 0), Point(2, 0), Point(1, 0)) == obstruction_cost
expect obstruction(Point(0, 0), Point(2, 0), Point(3, 0)) == 0.0

expect sharpness(Point(0, 0), Point(1, 1), Point(3, 3)) == 0.0
expect sharpness(Point(0, 0), Point(1, 0), Point(1, 1)) == 3.0

type Small = Int where 0 <= it < 5

// If a cost were charged to one station and not to another, the search would chase it in circles.
test "two moves cost the same in either order" (moves: [(Small, Small, Small); 2]) {
  if moves[0].0 == moves[1].0 { return }
  judge = Judge([[0, 1, 2, 3], [4, 1, 3, 0]], 5, Point(0, 0), Dials {})
  totals = [[0, 1], [1, 0]].map(order => {
    var points = List.filled_by(5, i => Point(i, i * i % 5))
    var total = 0.0
    for i in order {
      (station, x, y) = moves[i]
      total -= judge.cost_at(points, station)
      points[station] = Point(x, y)
      total += judge.cost_at(points, station)
    }

    total
  })

  expect (totals[0] - totals[1]).abs() < 0.000001
}
