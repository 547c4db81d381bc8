test "the river crosses the whole frame, through the one gap in a wall of stations" (seed: u8) {
  frame = Bounds { low: Point(-200, -200), high: Point(6200, 4200) }
  wall = [1, 2, 3, 4, 5, 6, 7, 9].map(row => Bounds.around([Point(2800, 400 * row)]).grown(62))
  course = River(frame, Clutter { markers: wall, words: [], strokes: [] }, seed).course
  expect course.map(point => point.x) == List.filled_by(18, i => 400 * (i - 1))
  expect course.has(Point(2800, 3200))
  for i in 1..course.size { expect [-400, 0, 400].has(course[i].y - course[i - 1].y) }
}
