// The lines as they're drawn, each in its lanes.
import ./lanes
import ./runs { Run, covers_every_point, make_up, runs_of }
import ./segments { is_octilinear, is_on, is_straight }
import ./stretches {
  Stretch, clearance, corner_reach, is_joint, is_within, keeps_clear, platform_reach,
  stretch_follows_its_run, stretches_of, widest_offset,
}
import ../rules/grid { Bounds, Point }
import ../rules/track { is_unbroken }

const usual_half_lane = 36

// The corners of a line, as it's drawn. `marks` says which position in the track each stands for.
pub type Stroke {
  pub readonly points: List<Point> = [],
  marks: ProofOnly<List<Int>> = proof_only([]),
}
  claim every i in 1..@points.size { is_octilinear(@points[i - 1], @points[i]) }
  claim @marks.size == @points.size

// Whether the point is in the middle of the stroke's ink.
pub spec fn Stroke.has(self, point: Point) -> Bool {
  any i in 1..@points.size { is_on(point, @points[i - 1], @points[i]) }
}

// The stroke goes the whole way along the track. A line with only one stop isn't drawn.
pub spec fn Stroke.follows(self, track: [Point]) -> Bool {
  @follows_up_to(max(0, track.size - 1), track)
}

// Each corner is near the point that it stands for. Each piece stands for the next straight piece
// of track, or for a bend, and comes close to no site but those.
spec fn Stroke.follows_up_to(self, position: Int, track: [Point]) -> Bool {
  (@marks.first() else 0) == 0
    and (@marks.last() else 0) == position
    and (every i, mark in @marks {
      0 <= mark < track.size and is_within(corner_reach, @points[i], track[mark])
    })
    and every i in 1..@marks.size {
      is_straight(track, @marks[i - 1], @marks[i])
        and keeps_clear(@points[i - 1], @points[i], track[@marks[i - 1]], track[@marks[i]])
    }
}

pub proof fn nears_only_sites_on_its_track(stroke: Stroke, track: [Point], site: Point) {
  require stroke.follows(track) and site.is_site() and not track.has(site)
  claim every point: Point {
    if stroke.has(point) { not is_within(clearance, point, site) }
  }
}

fn Stroke.along(line: [Stretch], track: [Point]) -> Stroke {
  proved require make_up(line.map(stretch => stretch.run), track)
  proved require every i in 1..line.size {
    is_joint(line[i - 1].end, line[i].start, line[i].run.from)
  }

  claim result.follows(track)
  claim every stretch in line { result.has_piece(stretch.start, stretch.end) }

  var stroke = Stroke {}
  for i, stretch in line {
    invariant stroke.follows_up_to(if i == 0 { 0 } else { line[i - 1].run.last }, track)
    invariant if i == 0 {
      stroke.points.is_empty()
    } else {
      stroke.points.last() == line[i - 1].end
    }

    invariant every j in 0..i { stroke.has_piece(line[j].start, line[j].end) }

    proof stretch_follows_its_run(stretch)
    if stroke.points.last() != stretch.start {
      if i > 0 and elbow(line[i - 1].end, stretch.start) is some(point) {
        stroke.draw_to(point, stretch.run.first)
      }

      stroke.draw_to(stretch.start, stretch.run.first)
    }

    stroke.draw_to(stretch.end, stretch.run.last)
  }

  stroke
}

spec fn Stroke.has_piece(self, from: Point, to: Point) -> Bool {
  any i in 1..@points.size { @points[i - 1] == from and @points[i] == to }
}

fn Stroke.draw_to(edit self, point: Point, mark: Int) {
  proved require if @points.last() is some(last) { is_octilinear(last, point) }

  @points.push(point)
  @marks = proof_only(@marks + [mark])
}

// Where to turn on the way, if it isn't allowed to go straight there.
fn elbow(from: Point, to: Point) -> Point? {
  claim match result {
    none => is_octilinear(from, to)
    some(point) => is_octilinear(from, point)
      and is_octilinear(point, to)
      and min(from.x, to.x) <= point.x <= max(from.x, to.x)
      and min(from.y, to.y) <= point.y <= max(from.y, to.y)
  }

  (across, down) = ((to.x - from.x).abs(), (to.y - from.y).abs())
  if across == 0 or down == 0 or across == down { return none }
  from.plus(from.toward(to).times(min(across, down)))
}

pub fn Stroke.meets(self, box: Bounds) -> Bool {
  for i in 1..@points.size {
    if box.meets(@points[i - 1], @points[i]) { return true }
  }

  false
}

pub data Linework {
  strokes: List<Stroke>,
  // For each station, the points on paper where lines call at it.
  platforms: List<List<Point>>,
  width: Int,
}

// Each stroke follows its track. A station's platforms are near it, and each line that calls there
// runs through one.
pub spec fn Linework.shows(self, tracks: [List<Point>], stations: [Point]) -> Bool {
  @strokes.size == tracks.size
    and @platforms.size == stations.size
    and 0 < @width <= 60
    and (every line, track in tracks { @strokes[line].follows(track) })
    and every i, site in stations {
      (every platform in @platforms[i] { is_within(platform_reach, platform, site) })
        and every line, track in tracks {
          if track.size > 1 and track.has(site) {
            any platform in @platforms[i] { @strokes[line].has(platform) }
          }
        }
    }
}

pub fn Linework.new(tracks: [List<Point>], stations: [Point]) -> Linework {
  proved require every track in tracks { is_unbroken(track) }
  claim result.shows(tracks, stations)

  runs = List.filled_by(tracks.size, line => runs_of(line, tracks[line]))
  half_lanes = lanes.offsets_of(runs.flat_map(it => it), stations)

  // A wide bundle has thinner lines. When they can't get thinner, the outer ones overlap.
  widest = half_lanes.map(count => count.abs()).max() else 0
  half_lane = (widest_offset / max(widest, 1)).clamp(2, usual_half_lane)
  offsets = half_lanes.map(count => count * half_lane)

  var lines = List<DrawnLine>(), done = 0
  for line, own in runs {
    invariant lines.size == line and every i in 0..line { lines[i].shows(tracks[i], stations) }

    lines.push(DrawnLine(tracks[line], own, offsets[done..done + own.size], stations))
    done += own.size
  }

  Linework {
    strokes: lines.map(line => line.stroke),
    platforms: List.filled_by(stations.size, i => gathered(lines, i)),
    width: half_lane * 5 / 3,
  }
}

fn gathered(lines: [DrawnLine], station: Int) -> List<Point> {
  require every line in lines { 0 <= station < line.platforms.size }
  claim every point in result {
    any line in lines { line.platforms[station].has(point) }
  }

  claim every line in lines {
    if line.platforms[station].first() is some(point) { result.has(point) }
  }

  lines.flat_map(line => line.platforms[station])
}

data DrawnLine { stroke: Stroke, platforms: List<List<Point>> }

spec fn DrawnLine.shows(self, track: [Point], stations: [Point]) -> Bool {
  @stroke.follows(track) and @platforms.size == stations.size and every i, site in stations {
    (if track.size > 1 and track.has(site) { @platforms[i].size > 0 })
      and every platform in @platforms[i] {
        @stroke.has(platform) and is_within(platform_reach, platform, site)
      }
  }
}

fn DrawnLine.new(track: [Point], runs: [Run], offsets: [Int], stations: [Point]) -> DrawnLine {
  proved require make_up(runs, track)
  claim result.shows(track, stations)

  line = stretches_of(runs, offsets, stations)
  prove line.map(stretch => stretch.run) == runs
  stroke = Stroke.along(line, track)
  var platforms = List<List<Point>>()
  for site in stations {
    proof covers_every_point(runs, track, site)
    platforms.push(platforms_at(site, line, stroke))
  }

  DrawnLine { stroke, platforms }
}

fn platforms_at(site: Point, line: [Stretch], stroke: Stroke) -> List<Point> {
  proved require every stretch in line {
    stretch.fits([site]) and stroke.has_piece(stretch.start, stretch.end)
  }

  claim every point in result { stroke.has(point) and is_within(platform_reach, point, site) }
  claim every stretch in line {
    if is_on(site, stretch.run.from, stretch.run.to) { result.size > 0 }
  }

  var platforms = List<Point>()
  for stretch in line {
    if stretch.platform(site) is some(point) { platforms.push(point) }
  }

  platforms
}
