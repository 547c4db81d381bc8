import ./strokes { Linework }

// Three stations, on a straight line that runs this way.
fn labels_along(step: Point, names: [Text]) -> List<Label> {
  track = List.filled_by(9, i => step.times(i - 2))
  markers = [0, 800, 1600].map(far => Bounds.around([step.times(far)]).grown(62))
  signs = List.filled_by(3, i => Sign { name: names[i], is_bold: false, marker: markers[i] })
  place(signs, Linework([track], []).strokes)
}

test "short names go above a level line, and to the right of an upright one" {
  names: List<Text> = ["Ash", "Elm", "Oak"]
  expect labels_along(Point(1, 0), names).all(it => it.box.high.y < 0 and it.anchor == :middle)
  expect labels_along(Point(0, 1), names).all(it => it.x() > 0 and it.anchor == :start)
}

test "long names take turns above and below" {
  labels = labels_along(Point(1, 0), ["Wolverhampton", "Middlesbrough", "Peterborough"])
  above = labels.map(it => it.box.high.y < 0)
  expect above[0] != above[1] and above[1] != above[2]
}
