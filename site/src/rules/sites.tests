test "a pin wins its site, and whoever else wanted it is moved aside" {
  loose = Wish { point: Point(2, 4), is_pinned: false }
  pinned = Wish { ..loose, is_pinned: true }
  expect Sites([loose, pinned, pinned]).points == [Point(4, 4), Point(2, 4), Point(6, 4)]
}

test "a wish for a free site is granted, and one between sites isn't" {
  wishes = [Point(-2, 0), Point(1, 2)].map(point => Wish { point, is_pinned: false })
  expect Sites(wishes).points == [Point(-2, 0), Point(2, 2)]
}

test "a pin overrules the suggestions" {
  sites = Sites.on_pins([none, Point(2, 0), none], [Point(2, 0), Point(8, 8), Point(0, 0)])
  expect sites.points == [Point(4, 0), Point(2, 0), Point(0, 0)]
}
