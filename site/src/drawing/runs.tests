expect runs_of(0, []).is_empty() and runs_of(0, [Point(0, 0)]).is_empty()

test "a run goes from bend to bend, and doubling back is a bend" {
  track = [(0, 0), (1, 0), (2, 0), (3, 1), (4, 2), (3, 1)].map(((x, y)) => Point(x, y))
  expect runs_of(0, track).map(run => (run.first, run.last)) == [(0, 2), (2, 4), (4, 5)]
}
