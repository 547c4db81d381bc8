// A slow model of the rules for names and leaders. It walks along the ink a few units at a time,
// and shares no geometry with the code that drew it.
import codec
import random
import sha256
import ./chart { Chart }
import ./paths
import ./ink { Blot, Picture, crowded_pins, flattened, tangle }
import ../design { Design, Line }
import ../rules/grid { Point }
import ../rules/name_places { Anchor, NamePlace, Wrap }
import ../samples
import ../testing/reading { Place }

data Area { left: F64, top: F64, right: F64, bottom: F64 }

fn Area.distance(self, place: Place) -> F64 {
  place.distance(Place { x: place.x.clamp(@left, @right), y: place.y.clamp(@top, @bottom) })
}

fn Area.outline(self) -> List<Place> {
  corners = [(@left, @top), (@right, @top), (@right, @bottom), (@left, @bottom), (@left, @top)]
  dotted(corners.map(((x, y)) => Place { x, y }))
}

// Places along the path, no more than 6 apart.
fn dotted(path: [Place]) -> List<Place> {
  var dots = List<Place>()
  for i in 1..path.size {
    ticks = (path[i - 1].distance(path[i]) / 6.0).ceil().to_int_clamped(1, 100_000)
    for tick in 0..=ticks {
      dots.push(path[i - 1].part_way(path[i], F64(tick) / F64(ticks)))
    }
  }

  dots
}

// `leader` has its two ends, or nothing.
pub data Name { rows: List<Area>, leader: List<Place>, is_listed: Bool }

fn Name.distance(self, dots: [Place]) -> F64 {
  var least = 1e9
  for row in @rows {
    for dot in dots { least = min(least, row.distance(dot)) }
  }

  least
}

fn gap_from(blot: Blot, dots: [Place]) -> F64 {
  var least = 1e9
  for dot in dots {
    if dot.distance(blot.box[0]) < least + 500.0 { least = min(least, blot.distance(dot)) }
  }

  max(0.0, least - blot.radius)
}

fn names_of(chart: Chart) -> List<Name> {
  chart.stations.map(station => Name {
    rows: station.label.rows.map(row => Area {
      left: F64(row.box.low.x),
      top: F64(row.box.low.y),
      right: F64(row.box.high.x),
      bottom: F64(row.box.high.y),
    }),
    leader: (station.label.leader?.corners else []).map(it => Place { x: F64(it.x), y: F64(it.y) }),
    is_listed: not station.is_clear,
  })
}

// The walk can be out by this much.
const slack = 4.0

fn expect_legible(names: [Name], picture: Picture) {
  track = picture.tracks.flat_map(path => dotted(flattened(path)))
  outlines = names.map(name => name.rows.flat_map(row => row.outline()))
  leaders = names.map(name => dotted(name.leader))
  for i, name in names {
    gaps = picture.blots.map(blot => if name.distance(blot.box) == 0.0 {
      0.0
    } else {
      gap_from(blot, outlines[i])
    })

    var to_other_marker = 1e9
    var miss = min(gaps[i], name.distance(track) - picture.width / 2.0)
    for j, other in names {
      if j == i { continue }
      to_other_marker = min(to_other_marker, gaps[j])
      misses = [
        gaps[j],
        name.distance(outlines[j]),
        other.distance(outlines[i]),
        name.distance(leaders[j]) - 7.0,
        other.distance(leaders[i]) - 7.0,
        gap_from(picture.blots[j], leaders[i]) - 7.0,
      ]
      for one in misses { miss = min(miss, one) }
    }

    if name.leader is [from, to] {
      expect gaps[i] > min(200.0, to_other_marker) - slack
      expect name.distance([from]) < slack and picture.blots[i].distance(to) < slack
    } else {
      expect gaps[i] < min(200.0, to_other_marker) + slack
    }

    // A font can stand a little outside its rows, so a very near miss has to be listed too.
    expect if name.is_listed { miss < 40.0 - slack } else { miss > 10.0 }
  }
}

pub fn expect_legible_chart(chart: Chart) { expect_legible(names_of(chart), Picture.of(chart)) }

const words: List<Text> = ["Elm", "St Mary's", "Grammar School", "Llandrindod", "The Old Damp Flat"]

// Stations that are pinned close together, in a tangle of track, with names of all lengths.
// Some names have been left wherever they fell.
pub fn crowded_design(seed: u32) -> Design {
  var rng = random.new(seed), design = Design { is_settled: true }
  count = rng.between(3, 12)
  names = List.filled_by(count, i => "{i} {words[rng.below(words.size)]}")
  for stops in tangle(rng.between(1, 6), count, edit rng) {
    design.lines.push(Line { name: "", ink: :red, stops: stops.map(i => names[i]).join("\n") })
  }

  for (i, x, y) in crowded_pins(count, edit rng) {
    design.pin(names[i].lower_ascii(), Point(2 * x, 2 * y))
  }

  for name in names[..rng.below(count)] {
    far = [400, 1000, 2400][rng.below(3)]
    offset = Point(rng.between(-far, far), rng.between(-far, far))
    place = NamePlace { offset, wrap: Wrap.all[rng.below(3)], anchor: Anchor.all[rng.below(3)] }
    design.move_name(name.lower_ascii(), place)
  }

  design
}

// The same, with a year or a span on about half of the rows.
pub fn dated_design(seed: u32) -> Design {
  var rng = random.new(seed), design = crowded_design(seed)
  for edit line in design.lines {
    line.stops = line.stops.lines()
      .map(row => match rng.below(4) {
        0 => "{row} ({rng.between(1950, 2030)})"
        1 => "{row} ({rng.between(1950, 2030)}-{rng.between(1950, 2030)})"
        else => "{row}"
      })
      .join("\n")
  }

  design
}

test "a name has a leader, and is listed, just when the rules say so" (seed: u32) {
  set_time_limit(120s)
  expect_legible_chart(Chart(each(crowded_design(seed), dated_design(seed))))
}

pub fn busy_life() -> Design {
  lines: List<Text> = [
    "St Mary's Hospital, 14 Acacia Avenue, Manchester, Rusholme House Share, 14 Acacia Avenue, "
      + "Berlin, Brixton, Walthamstow, The Forever House",
    "Little Acorns Nursery, 14 Acacia Avenue, King Edward's Grammar, University of Manchester, "
      + "Manchester, Graduation, Berlin, Night School",
    "Saturday Job at Woolworths, Student Union Bar, Graduation, Call Centre, Berlin, "
      + "SoundCloud, BBC Radio 6, Redundancy, Own Podcast",
    "Back Garden, King Edward's Grammar, Manchester, Old Trafford, "
      + "Sunday League, Broken Ankle, Walthamstow, Coaching the Under-8s",
    "School Disco, Student Union Bar, The One Who Got Away, Berlin, Met Priya, "
      + "Brixton, Wedding in Kerala, Walthamstow, Twins!, The Forever House",
    "Butlins, French Exchange, Graduation, Thailand, "
      + "Berlin, New York, Wedding in Kerala, Center Parcs",
    "First Guitar, School Disco, Rusholme House Share, Student Union Bar, "
      + "SoundCloud, Met Priya, BBC Radio 6, Dad Rock",
  ]
  Design { lines: lines.map(stops => samples.line("", :red, stops)) }
}

test "all 37 names of a busy life are clear, on the stations and track that it had before" {
  set_time_limit(120s)
  chart = Chart(busy_life())
  expect chart.stations.size == 37 and chart.stations.all(station => station.is_clear)
  expect_legible_chart(chart)

  // This was taken from the page before it had leaders.
  drawn = chart.tracks + chart.stations.map(station => paths.closed(station.marker.corners))
  expect codec.hex(sha256.sha256(drawn.join("\n")))
    == "87827cd4498fb5034883fa9a4a7755b1b01fa6ac3da9f3a01722e8ad925869d8"
}

test "after each of ten Regrows, any name that isn't clear is listed" {
  set_time_limit(120s)
  var design = busy_life()
  for _ in 0..each(1..=10) { design.regrow() }

  expect_legible_chart(Chart(design))
}
