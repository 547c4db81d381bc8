// The sites of stations that have no pins.
pub fn unpinned(suggested: [Point]) -> Sites {
  Sites(List.filled_by<Point?>(suggested.size, _ => none), suggested)
}

test "a pin wins its site, and whoever else wanted it is moved aside" {
  site = Point(2, 4)
  expect Sites([none, site, none], [site, site, site]).points == [Point(4, 4), site, Point(6, 4)]
}

test "a free site that's suggested is used, and a place between sites isn't" {
  expect unpinned([Point(-2, 0), Point(1, 2)]).points == [Point(-2, 0), Point(2, 2)]
}

test "a pin overrules the suggestions" {
  sites = Sites([none, Point(2, 0), none], [Point(2, 0), Point(8, 8), Point(0, 0)])
  expect sites.points == [Point(4, 0), Point(2, 0), Point(0, 0)]
}
