const room = Bounds { low: Point(-174, -174), high: Point(174, 174) }

expect Marker([Point(0, -36), Point(0, 36)], room, true).bounds()
  == Bounds { low: Point(-82, -118), high: Point(82, 118) }

expect Marker([Point(25, -25), Point(-25, 25)], room, true).corners
  .all(it => it.x == -it.y and it.x.abs() == 25)

test "a tilted box gives way to an upright one if a corner would stick out of the room" {
  platforms = [Point(-170, -170), Point(170, 120), Point(120, 170)]
  expect Marker(platforms, room.grown(50), true).corners.has(Point(-145, -195))
  expect Marker(platforms, room, true).corners == room.grown(-4).corners()
}
