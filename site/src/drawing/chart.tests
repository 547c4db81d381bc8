import ../layout/dials { Dials }
import ../rules/spots { Spot, Spots }
import ../samples

type Name = Int where 0 <= it < 12

fn design_of(lines: [List<Name>], dials: Dials) -> Design {
  Design {
    dials,
    lines: lines.map(names => Line {
      name: "",
      ink: :red,
      stops: names.map(it => "Stop {it}").join("\n"),
    }),
  }
}

fn distance(point: Point, a: Point, b: Point) -> F64 {
  (along, out) = (b.minus(a), point.minus(a))
  share = (F64(out.dot(along)) / F64(max(1, along.dot(along)))).clamp(0.0, 1.0)
  (dx, dy) = (F64(out.x) - share * F64(along.x), F64(out.y) - share * F64(along.y))
  (dx * dx + dy * dy).sqrt()
}

// These networks are small, but a failure shrinks well. ink.tests has larger ones, with pins.
test "no line's ink touches a station that it doesn't serve" (
  lines: List<[Name; 5]>,
  dials: Dials,
) {
  set_time_limit(120s)
  chart = Chart(design_of(lines[..min(lines.size, 7)].map(names => names.list()), dials))
  for station in chart.stations {
    for line, stroke in chart.strokes {
      if station.lines.has(line) { continue }
      for i in 1..stroke.points.size {
        for corner in station.marker.corners {
          expect distance(corner, stroke.points[i - 1], stroke.points[i])
            > F64(station.marker.radius + chart.track_width / 2)
        }
      }
    }

    expect station.label.box.corners().all(corner => chart.frame.has(corner))
  }
}

test "odd networks are charted too" {
  networks: List<List<List<Name>>> = [
    [],
    [[]],
    [[0]],
    [[0], [0], [1]],
    [[0, 1, 0, 1, 0]],
    [[0, 1], [2, 3], [4]],
  ]
  lines = networks[each(0..6)]
  chart = Chart(design_of(lines, Dials {}))
  expect chart.stations.size == Set.of(lines.flat_map(names => names)).size
}

test "in the samples, no name lies on track or on another name" {
  chart = Chart(each(samples.maya(), samples.joe(), samples.biscuit()))
  for station in chart.stations {
    expect not chart.strokes.any(stroke => stroke.meets(station.label.box))
    expect chart.stations.count(other => other.label.box.overlaps(station.label.box)) == 1
  }
}

// A link can hold any design at all, such as one with two stations pinned between the same sites.
test "any spots can be charted" (places: [(Name, Name, Bool); 4], is_settled: Bool, extra: Text) {
  set_time_limit(120s)
  var design = Design { ..design_of([[0, 1, 2], [3, 1]], Dials {}), is_settled }
  var list = List<Spot>()
  for i, (x, y, is_pinned) in places {
    list.push(Spot { key: "stop {i}", point: Point(x - 6, y - 6), is_pinned })
  }

  design.spots = Spots.of(list)
  design.lines[0].stops.add("\n{extra}")
  expect Chart(design).stations.size >= 4
}
