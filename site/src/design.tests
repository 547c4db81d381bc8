import ./editions { from_saved, to_saved }
import ./samples { line }

fn settled(take design: Design) -> Design {
  design.settle(design.grow())
  design
}

fn small() -> Design {
  settled(Design { lines: [line("", :red, "A, B, C"), line("", :blue, "D, B, E")] })
}

test "a settled design grows the same diagram again, even after being saved" {
  fresh = samples.biscuit()
  saved = from_saved(to_saved(settled(fresh))) else panic("it can be read")
  expect saved.grow() == fresh.grow()
}

test "a station whose name is corrected keeps its place and its pin" {
  var design = small()
  point = design.spot("c")?.point else panic("C has been placed")
  design.pin("c", point)
  design.set_stops(0, "A\nB\nCork")
  expect design.is_settled and design.spot("cork") == Spot { key: "cork", point, is_pinned: true }
}

test "a pin waits for a stop that's cut and then pasted, and blocks nothing meanwhile" {
  var design = small()
  design.pin("c", Point(20, 20))
  design.set_stops(0, "A\nB")
  design = settled(design)
  expect design.pins() == [] and design.can_pin("a", Point(20, 20))
  design.set_stops(0, "A\nC\nB")
  expect settled(design).pins() == [Spot { key: "c", point: Point(20, 20), is_pinned: true }]
}

test "stops that change places keep their own pins" {
  var design = small()
  design.pin("c", Point(20, 20))
  design.set_stops(0, "C\nB\nA")
  expect settled(design).spot("c")?.point == Point(20, 20) and not design.is_pinned("a")
}

test "a pin holds through any dials and any regrowing" (dials: Dials, seed: u32) {
  var design = Design { ..small(), seed }
  design.pin("b", Point(-6, 8))
  design.set_dials(dials)
  design.regrow()
  expect design.grow().sites.points[1] == Point(-6, 8)
}

test "a station can take a site from another, unless that one is pinned" {
  var design = small()
  point = design.spot("a")?.point else panic("A has been placed")
  design.pin("e", point)
  expect not design.can_pin("a", point) and design.can_pin("e", point)
  expect settled(design).spots.list().filter(spot => spot.point == point).map(spot => spot.key)
    == ["e"]
}

test "a new line gets the color that's least used" {
  var design = small()
  design.add_line()
  design.remove_line(0)
  design.add_line()
  expect design.lines.map(it => it.title()) == ["Blue line", "Green line", "Red line"]
}

fn bends(diagram: Diagram) -> Int {
  var count = 0
  for track in diagram.tracks {
    for i in 2..track.size {
      if track[i].minus(track[i - 1]) != track[i - 1].minus(track[i - 2]) { count += 1 }
    }
  }

  count
}

fn spread(diagram: Diagram) -> Int {
  diagram.sites.points.sum(a => diagram.sites.points.sum(b => a.steps_to(b)))
}

test "the dials trade compactness against bends" {
  set_time_limit(120s)
  design = each(samples.maya(), samples.joe())
  compact = grown_thrice(design, Dials { compactness: 10, straightness: 0 })
  straight = grown_thrice(design, Dials { compactness: 0, straightness: 10 })
  expect compact.sum(spread) * 5 < straight.sum(spread) * 4
  expect straight.sum(bends) * 3 < compact.sum(bends) * 2
}

// One seed can be lucky.
fn grown_thrice(design: Design, dials: Dials) -> List<Diagram> {
  [1, 2, 3].map(seed => Design { ..design, dials, seed: u32(seed) }.grow())
}

test "remembering a diagram that grew before a station was pinned leaves the pin alone" {
  var design = small()
  stale = design.grow()
  design.pin("c", Point(20, 20))
  design.settle(stale)
  expect design.grow().sites.points[2] == Point(20, 20)
}

test "a pin that waits is dropped when another station is pinned in its place" {
  var design = small()
  design.pin("c", Point(20, 20))
  design.set_stops(0, "A\nB")
  design.pin("a", Point(20, 20))
  design.set_stops(0, "A\nB\nC")
  expect design.pins() == [Spot { key: "a", point: Point(20, 20), is_pinned: true }]
}

test "a link is a design's own only if opening it would change nothing on the map" {
  var mine = small()
  mine.pin("c", Point(20, 20))
  older = copy mine
  mine.set_stops(0, "A\nB")
  expect settled(mine).is_source_of(mine.for_link()) and mine.is_source_of(settled(mine).for_link())

  mine = settled(mine)
  var moved = mine.for_link(), pinned = mine.for_link()
  moved.pin("a", Point(-20, 20))
  moved.unpin("a")
  pinned.pin("a", mine.spot("a")?.point else panic("A has been placed"))
  with_waiting_pin = copy mine
  for other in [
    older,
    moved,
    pinned,
    with_waiting_pin,
    Design { ..mine.for_link(), title: "New" },
  ] {
    expect not mine.is_source_of(other)
  }
}

const below = NamePlace { offset: Point(0, 800), wrap: :narrow, anchor: :end }

test "only Compact, Straight and Regrow put names back, and not those of pinned stations" {
  var design = small()
  design.pin("a", Point(20, 20))
  for key in ["a", "c"] { design.move_name(key, below) }

  design.set_dials(Dials { bundling: 0 })
  design.add_line()
  design.remove_line(1)
  design.pin("c", Point(-20, 20))
  design.unpin("c")
  expect settled(design).moved_names.by_key.keys() == ["a", "c"]
  match each(0..3) {
    0 => design.set_dials(Dials { ..design.dials, compactness: 6 })
    1 => design.set_dials(Dials { ..design.dials, straightness: 6 })
    else => design.regrow()
  }

  expect design.moved_names.by_key.keys() == ["a"] and design.moved_names.get("a") == below
}

test "a saved name's place is kept if it's within three blocks, and ignored if it isn't" {
  (y, is_kept) =
    each((2400, true), (-2400, true), (2401, false), (-7200, false), (Int.max_value(), false))
  var design = small()
  design.move_name("a", below)
  var expected = small()
  if is_kept { expected.move_name("a", below.moved_to(Point(0, y))) }
  expect from_saved(to_saved(design).replace(`"y":800`, "\"y\":{y}")) == expected
}

test "a link leaves out a name's place that waits, and isn't one's own if a name is elsewhere" {
  var mine = small()
  for key in ["a", "c"] { mine.move_name(key, below) }

  mine.set_stops(0, "A\nB")
  mine = settled(mine)
  var link = mine.for_link()
  expect link.moved_names.by_key.keys() == ["a"] and mine.is_source_of(link)
  link.put_back_name("a")
  expect not mine.is_source_of(link)
}

test "a station has the years of all its rows, each once, in the order that they're listed" {
  design = Design {
    lines: [
      line("", :red, "Leeds (2003), LEEDS (1990-1991), York, Leeds (1985), Bath (1985)"),
      line("", :blue, "York (1998), leeds(1990—1991), Ely"),
    ],
  }

  expect design.network().routes == [[0, 1, 0, 2], [1, 0, 3]]
  years = design.years()
  expect years.keys() == ["leeds", "bath", "york"] and years["york"] == ["1998"]
  expect years["leeds"] == ["2003", "1990–1991", "1985"] and years["bath"] == ["1985"]
}
