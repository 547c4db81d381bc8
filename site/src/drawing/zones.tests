expect around(Point(0, 0), []) == []

test "zones count up along a line, away from the hub" {
  stations = List.filled_by(10, i => Point(2 * i, 0))
  zones = around(Point(0, 0), stations)
  expect stations.map(it => number_at(zones, it)) == [1, 1, 1, 1, 2, 2, 3, 3, 3, 3]
}

test "a zone's outline runs one step outside its stations" {
  zone = around(Point(0, 0), [Point(0, 0), Point(2, 0)])[0]
  expect zone.corners().map(it => (it.x, it.y))
    == [(3, 0), (2, 1), (0, 1), (-1, 0), (-1, 0), (0, -1), (2, -1), (3, 0)]
}

test "a station is drawn inside its own zone, and outside the one before" (places: List<(i8, i8)>) {
  stations = places.map(((x, y)) => Point(2 * Int(x), 2 * Int(y)))
  zones = around(stations.first() else Point(0, 0), stations)
  for station in stations {
    for i, zone in zones {
      corners = zone.corners()
      sides = List.filled_by(
        8,
        j => corners[(j + 1) % 8].minus(corners[j]).cross(station.minus(corners[j])),
      )
      expect sides.all(side => side >= 0) == (number_at(zones, station) <= i + 1)
    }
  }
}
