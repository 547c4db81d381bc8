import ./sites { unpinned }

// Three stations in a row. The line under test serves the outer two.
fn row() -> Sites { unpinned([0, 2, 4].map(x => Point(x, 0))) }

fn points(pairs: [(Int, Int)]) -> List<Point> { pairs.map(((x, y)) => Point(x, y)) }

test "a sound suggestion is used as it is" {
  above = points([(1, -1), (2, -1), (3, -1)])
  expect lay([0, 2], row(), [above]) == points([(0, 0), (1, -1), (2, -1), (3, -1), (4, 0)])
}

test "a suggestion that hits or shaves a station, jumps or is missing gives way to a detour" {
  leg = each(
    points([(1, 0), (2, 0), (3, 0)]),
    points([(1, -1), (3, -1)]),
    points([(1, 0), (2, -1), (3, 0)]),
    points([(1, 0)]),
    points([]),
  )
  expect lay([0, 2], row(), [leg])
    == points([(0, 0), (1, 1), (2, 1), (3, 1), (4, 1), (5, 1), (4, 0)])
}

expect lay([], row(), []) == []
expect lay([1], row(), []) == [Point(2, 0)]
