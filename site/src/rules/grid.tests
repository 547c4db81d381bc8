test "a heading names its step on the compass" {
  heading = each(0..8)
  expect Point(3, -2).heading_to(Point(3, -2).plus(compass[heading].times(5))) == heading
}

expect [turn(0, 0), turn(7, 0), turn(0, 7), turn(1, 6), turn(2, 6), turn(6, 2)]
  == [0, 1, -1, -3, 4, 4]

expect Point(-2, 4).is_site() and not Point(-1, 4).is_site()
expect Bounds.around([Point(4, 1), Point(2, 7)]) == Bounds { low: Point(2, 1), high: Point(4, 7) }

test "a diagonal meets a rectangle only if it reaches its corner" {
  box = Bounds { low: Point(0, 0), high: Point(2, 2) }
  expect box.meets(Point(0, 4), Point(4, 0)) and not box.meets(Point(0, 5), Point(5, 0))
}
