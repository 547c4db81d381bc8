// Moves a line's runs into their lanes, and from the grid onto the paper. Points on the paper are
// whole numbers too, in tenths of a pixel, so a diagonal is at exactly forty-five degrees.
import ./runs { Run }
import ./segments { is_octilinear, is_on }
import ../rules/grid { Point }

// The length on paper of one step of the grid.
pub const step = 400

// No lane is further than this from its grid line.
pub const widest_offset = 108

// A station's platforms, and the box that covers them, are no further than this from its site.
pub const platform_reach = 174

// Two lanes can meet this far from the bend in the track, if the line changes sides there.
pub const corner_reach = 260

// A line that passes a station stays further than this from its site.
pub const clearance = 291

// Whether a point on the paper is this near to one on the grid, both across and down.
pub spec fn is_within(distance: Int, on_paper: Point, on_grid: Point) -> Bool {
  -distance <= on_paper.x - step * on_grid.x <= distance
    and -distance <= on_paper.y - step * on_grid.y <= distance
}

// The ink from a to b comes close to no site but those on the track that it stands for.
pub spec fn keeps_clear(a: Point, b: Point, from: Point, to: Point) -> Bool {
  every site: Point {
    every point: Point {
      if site.is_site() and is_on(point, a, b) and is_within(clearance, point, site) {
        is_on(site, from, to)
      }
    }
  }
}

// A run as it's drawn. `lane` is how far it has been moved, and its ends are moved along that too.
pub type Stretch {
  pub readonly run: Run,
  pub readonly start: Point,
  pub readonly end: Point,
  lane: Point,
}
  claim is_lane(@lane, @run)
  claim is_lane_end(@start, @run.from, @run, @lane) and is_lane_end(@end, @run.to, @run, @lane)

spec fn is_lane(lane: Point, run: Run) -> Bool {
  if run.from.x == run.to.x or run.from.y == run.to.y {
    lane.x.abs() <= widest_offset and lane.y.abs() <= widest_offset
  } else {
    lane.x.abs() == lane.y.abs() and lane.x.abs() <= widest_offset * 71 / 100
  }
}

// The point is in the lane, near the bend, and hasn't slid toward a site that's next to the bend.
spec fn is_lane_end(point: Point, bend: Point, run: Run, lane: Point) -> Bool {
  (x, y) = (point.x - step * bend.x, point.y - step * bend.y)
  (across, down) = (run.to.x - run.from.x, run.to.y - run.from.y)
  (if across == 0 { x == lane.x })
    and (if down == 0 { y == lane.y })
    and (if across == down { x - y == lane.x - lane.y })
    and (if across == -down { x + y == lane.x + lane.y })
    and is_within(corner_reach, point, bend)
    and (bend.is_site()
      or (bend.x % 2 != 0 and x.abs() <= widest_offset)
      or (bend.y % 2 != 0 and y.abs() <= widest_offset))
}

pub proof fn stretch_follows_its_run(stretch: Stretch) {
  claim is_octilinear(stretch.start, stretch.end)
  claim is_within(corner_reach, stretch.start, stretch.run.from)
  claim is_within(corner_reach, stretch.end, stretch.run.to)
  claim keeps_clear(stretch.start, stretch.end, stretch.run.from, stretch.run.to)
}

// At a bend, the two lanes meet, or else both end beside it.
pub spec fn is_joint(arrival: Point, departure: Point, bend: Point) -> Bool {
  arrival == departure
    or (is_within(widest_offset, arrival, bend) and is_within(widest_offset, departure, bend))
}

pub spec fn Stretch.fits(self, stations: [Point]) -> Bool {
  (if stations.has(@run.from) { is_within(platform_reach, @start, @run.from) })
    and (if stations.has(@run.to) { is_within(platform_reach, @end, @run.to) })
}

// `offsets` suggests how far each of the line's runs lies to its own right of the grid line.
pub fn stretches_of(runs: [Run], offsets: [Int], stations: [Point]) -> List<Stretch> {
  proved require every i in 1..runs.size { runs[i - 1].to == runs[i].from }
  claim result.size == runs.size
  claim every i, stretch in result { stretch.run == runs[i] and stretch.fits(stations) }
  claim every i in 1..result.size { is_joint(result[i - 1].end, result[i].start, runs[i].from) }

  var stretches = List<Stretch>()
  for i, run in runs {
    invariant if i > 0 {
      is_within(widest_offset, stretches[i - 1].end, runs[i - 1].to)
    }

    var next = Stretch.beside(run, offsets[i])
    if i > 0 and meeting_of(stretches[i - 1], next, stations.has(run.from)) is some(meeting) {
      stretches[i - 1].end = meeting
      next.start = meeting
    }

    stretches.push(next)
  }

  stretches
}

fn Stretch.beside(run: Run, offset: Int) -> Stretch {
  claim result.run == run
  claim is_within(widest_offset, result.start, run.from)
    and is_within(widest_offset, result.end, run.to)

  ahead = run.from.toward(run.to)
  distance = offset.clamp(-widest_offset, widest_offset)
  is_diagonal = ahead.x != 0 and ahead.y != 0
  lane = Point(-ahead.y, ahead.x).times(if is_diagonal { distance * 71 / 100 } else { distance })
  Stretch { run, start: run.from.times(step).plus(lane), end: run.to.times(step).plus(lane), lane }
}

// Where one lane meets the next. It's none if that's too far away, as it is at a hairpin, or if it
// would make a station's marker too large.
fn meeting_of(first: Stretch, second: Stretch, is_station: Bool) -> Point? {
  proved require first.run.to == second.run.from
  claim if result is some(point) {
    is_lane_end(point, first.run.to, first.run, first.lane)
      and is_lane_end(point, first.run.to, second.run, second.lane)
      and (if is_station { is_within(platform_reach, point, first.run.to) })
  }

  bend = first.run.to
  (a, b) = (first.run.from.toward(bend), bend.toward(second.run.to))
  if a.dot(b) < 0 { return none }
  scaled = b.times(a.cross(first.lane)).minus(a.times(b.cross(second.lane)))
  shift = Point(scaled.x / a.cross(b), scaled.y / a.cross(b))
  if is_station and Point(0, 0).steps_to(shift) > platform_reach { return none }
  bend.times(step).plus(shift)
}

// Where the line calls at a station. It's none if the station isn't on this stretch.
pub fn Stretch.platform(self, site: Point) -> Point? {
  claim (result is not none) == is_on(site, @run.from, @run.to)
  claim if result is some(point) {
    is_on(point, @start, @end) and if @fits([site]) { is_within(platform_reach, point, site) }
  }

  if site == @run.from { return @start }
  if site == @run.to { return @end }
  if @run.has(site) { site.times(step).plus(@lane) } else { none }
}
