import random
import ./chart { Chart }
import ./legibility { crowded_design, dated_design }

// Three stations, on a straight line that runs this way.
fn labels_along(step: Point, names: [Text]) -> List<Label> {
  signs = List.filled_by(3, i => {
    site = step.times(800 * i)
    Sign { name: names[i], is_bold: false, site, marker: Shape([site], 62) }
  })

  places =
    suggest_places(signs, [none, none, none], [[Shape([step.times(-800), step.times(2400)], 30)]])
  List.filled_by(3, i => Label.at(places[i], i, signs))
}

test "short names go above a level line, and to the right of an upright one" {
  names: List<Text> = ["Ash", "Elm", "Oak"]
  expect labels_along(Point(1, 0), names)
    .all(it => it.box.high.y < 0 and it.place.anchor == :middle)
  expect labels_along(Point(0, 1), names).all(it => it.x() > 0 and it.place.anchor == :start)
}

test "years are between a name and the marker below it, and as near to that as the name would be" {
  site = Point(0, 0)
  plain = Sign { name: "Ely", is_bold: false, site, marker: Shape([site], 62) }
  [bare, dated] = [plain, Sign { ..plain, years: ["1998–2003", "1985"] }].map(
    sign => Label.at(suggest_places([sign], [none], [])[0], 0, [sign])
  ) else panic("there are two")
  expect dated.rows.map(row => row.text) == ["Ely", "1998–2003", "1985"] and dated.gap == bare.gap
  expect dated.rows.map(row => row.box.high.y - bare.box.high.y) == [-260, -130, 0]
}

test "long names take turns above and below" {
  labels = labels_along(Point(1, 0), ["Wolverhampton", "Middlesbrough", "Peterborough"])
  above = labels.map(it => it.box.high.y < 0)
  expect above[0] != above[1] and above[1] != above[2]
}

test "a name that has no room beside its marker takes the nearest clear place, with a leader" {
  site = Point(0, 0)
  sign = Sign { name: "Ash", is_bold: false, site, marker: Shape([site], 62) }

  // Track hems it in for 1,000 above, and 600 below.
  lines = List.filled_by(
    17,
    i => [Shape([Point(-4000, 100 * i - 1000), Point(4000, 100 * i - 1000)], 30)].list(),
  )
  label = Label.at(suggest_places([sign], [none], lines)[0], 0, [sign])
  expect label.leader is not none and 652 <= label.box.low.y < 692 and label.box.has(Point(0, 700))
}

// Each name is tried all over its reach. A place counts only if it has some room to spare, since
// the search goes in steps.
test "no name is left with a clash, or a leader, that a clear place would save" (seed: u32) {
  set_time_limit(120s)
  design = each(crowded_design(seed), dated_design(seed))
  chart = Chart(design)
  signs = chart.stations.map(station => station.sign())
  markers = signs.map(sign => sign.marker)

  // A sharp corner stands in for a curve, so these are wider than the ink.
  lines = chart.strokes.map(
    it => List.filled_by(max(0, it.points.size - 1), i => Shape(it.points[i..i + 2], 85))
  )
  var rng = random.new(seed)
  for i, station in chart.stations {
    own = station.label
    if design.moved_names.get(station.key) is not none { continue }
    if station.is_clear and own.leader is none { continue }
    var drawn = chart.stations.map(it => it.label)
    for attempt in 0..200 {
      far = if attempt % 2 == 0 { 800 } else { name_reach }
      offset = Point(rng.between(-far, far), rng.between(-far, far))
      is_better = Bounds.around([offset]).grown(30).corners().all(corner => {
        drawn[i] = Label.at(own.place.moved_to(corner), i, signs)
        (not station.is_clear or drawn[i].leader is none or drawn[i].gap < own.gap - 100)
          and labels.is_clear(i, drawn, markers, lines)
      })

      expect not is_better
    }
  }
}
