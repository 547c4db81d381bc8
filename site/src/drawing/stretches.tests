import ./runs { runs_of }

// The ends of a line's two stretches. It runs east to the origin, and then southeast.
fn ends(offsets: [Int], stations: [Point]) -> List<(Int, Int)> {
  runs = runs_of(0, [Point(-1, 0), Point(0, 0), Point(1, 1)])
  stretches_of(runs, offsets, stations)
    .flat_map(it => [(it.start.x, it.start.y), (it.end.x, it.end.y)])
}

test "two lanes meet at a bend, and neither is too far out" {
  expect ends([500, 0], []) == [(-400, 108), (108, 108), (108, 108), (400, 400)]
}

test "lanes that would meet far from a station both end beside it" {
  expect ends([108, -108], []) == [(-400, 108), (260, 108), (260, 108), (476, 324)]
  expect ends([108, -108], [Point(0, 0)]) == [(-400, 108), (0, 108), (76, -76), (476, 324)]
}
