// Three stations, on a straight line that runs this way.
fn labels_along(step: Point, names: [Text]) -> List<Label> {
  signs = List.filled_by(3, i => {
    site = step.times(800 * i)
    Sign { name: names[i], is_bold: false, site, marker: Shape([site], 62) }
  })

  place(signs, [[Shape([step.times(-800), step.times(2400)], 30)]])
}

test "short names go above a level line, and to the right of an upright one" {
  names: List<Text> = ["Ash", "Elm", "Oak"]
  expect labels_along(Point(1, 0), names)
    .all(it => it.box.high.y < 0 and it.place.anchor == :middle)
  expect labels_along(Point(0, 1), names).all(it => it.x() > 0 and it.place.anchor == :start)
}

test "long names take turns above and below" {
  labels = labels_along(Point(1, 0), ["Wolverhampton", "Middlesbrough", "Peterborough"])
  above = labels.map(it => it.box.high.y < 0)
  expect above[0] != above[1] and above[1] != above[2]
}
