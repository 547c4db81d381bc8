import ../rules/sites { unpinned }
import ../rules/track

fn points(pairs: [(Int, Int)]) -> List<Point> { pairs.map(((x, y)) => Point(x, y)) }

test "stations in a row are joined straight" {
  legs = suggest_legs([[0, 1, 2]], points([(0, 0), (2, 2), (6, 6)]), Dials {})
  expect legs == [[points([(1, 1)]), points([(3, 3), (4, 4), (5, 5)])]]
}

test "a line swerves round a station that's in its way" {
  leg = suggest_legs([[0, 2]], points([(0, 0), (2, 0), (4, 0)]), Dials {})[0][0]
  expect leg.map(point => (point.x, point.y.abs())) == [(1, 1), (2, 1), (3, 1)]
}

test "the bundling dial decides whether two lines share the way" {
  stations = points([(0, 0), (8, 4)])
  together = suggest_legs([[0, 1], [1, 0]], stations, Dials { bundling: 10 })
  expect together[0][0] == together[1][0].reversed()
  apart = suggest_legs([[0, 1], [1, 0]], stations, Dials { bundling: 0 })
  expect not apart[0][0].any(point => apart[1][0].has(point))
}

type Small = Int where 0 <= it < 5

test "the rules accept every suggestion" (places: List<(Small, Small)>, dials: Dials) {
  sites = unpinned(places.map(((x, y)) => Point(2 * x, 2 * y)))
  route = List.filled_by(min(places.size, 6), i => i)
  legs = suggest_legs([route], sites.points, dials)[0]
  laid = track.lay(route, sites, legs)
  expect laid.filter(point => not sites.points.has(point)) == legs.flat_map(leg => leg)
}
