// A run is a stretch of one line from a bend to the next. It keeps to one lane all the way, so a
// line never has to sidestep when another joins or leaves its bundle.
import ./segments { is_octilinear, is_on, is_straight }
import ../rules/grid { Point, compass }
import ../rules/track { is_unbroken }

// `first` and `last` are the positions of `from` and `to` in the line's track.
pub type Run {
  pub readonly line: Int,
  pub readonly from: Point,
  pub readonly to: Point,
  pub readonly first: Int,
  pub readonly last: Int,
}
  claim @from != @to and is_octilinear(@from, @to)
  claim @from.x == @to.x or @from.y == @to.y or (@from.x + @from.y) % 2 == 0

pub spec fn Run.is_part_of(self, track: [Point]) -> Bool {
  is_straight(track, @first, @last) and @from == track[@first] and @to == track[@last]
}

// End to end, the runs are the whole track.
pub spec fn make_up(runs: [Run], track: [Point]) -> Bool {
  (every i, run in runs {
    run.is_part_of(track) and run.first == if i == 0 { 0 } else { runs[i - 1].last }
  }) and if track.size < 2 { runs.is_empty() } else { runs.last()?.last == track.size - 1 }
}

pub proof fn covers_every_point(runs: [Run], track: [Point], point: Point) {
  require make_up(runs, track)
  claim if track.size > 1 and track.has(point) {
    any run in runs { is_on(point, run.from, run.to) }
  }

  if track.find(point) is some(position)
      and runs.find_where(run => position <= run.last) is some(i) {
    prove runs[i].first <= position
    prove is_on(point, runs[i].from, runs[i].to)
  }
}

pub fn runs_of(line: Int, track: [Point]) -> List<Run> {
  proved require is_unbroken(track)
  claim make_up(result, track)

  var runs = List<Run>(), first = 0
  while first < track.size - 1 {
    run = run_from(line, track, first)
    first = run.last
    runs.push(run)
  }

  runs
}

fn run_from(line: Int, track: [Point], first: Int) -> Run {
  proved require is_unbroken(track) and 0 <= first < track.size - 1
  claim result.is_part_of(track) and result.first == first

  from = track[first]
  direction = track[first + 1].minus(from)
  var last = first + 1
  while last + 1 < track.size and track[last + 1].minus(track[last]) == direction {
    invariant first < last and is_straight(track, first, last)

    last += 1
  }

  Run { line, from, to: track[last], first, last }
}

pub fn Run.has(self, point: Point) -> Bool {
  claim result == is_on(point, @from, @to)

  steps = @from.steps_to(point)
  steps <= @from.steps_to(@to) and @from.plus(@from.toward(@to).times(steps)) == point
}

pub fn Run.heading(self) -> Int { @from.heading_to(@to) }

// The heading of the run or of its reverse, whichever comes first on the compass.
pub fn Run.axis(self) -> Int { @heading() % 4 }

spec fn Run.is_parallel_to(self, other: Run) -> Bool {
  (@to.x - @from.x).clamp(-1, 1) * (other.to.y - other.from.y).clamp(-1, 1)
    == (@to.y - @from.y).clamp(-1, 1) * (other.to.x - other.from.x).clamp(-1, 1)
}

// Whether the two would be drawn on top of each other, or end to end, if they had the same lane.
pub fn Run.overlaps(self, other: Run, stations: [Point]) -> Bool {
  // Parallel runs that share a point need lanes of their own, unless a marker stands there.
  // No others do.
  claim every point: Point {
    if @is_parallel_to(other) and is_on(point, @from, @to) and is_on(point, other.from, other.to) {
      result or stations.has(point)
    }
  }

  claim if result {
    @is_parallel_to(other) and any point in [@from, @to, other.from, other.to] {
      is_on(point, @from, @to) and is_on(point, other.from, other.to)
    }
  }

  along = compass[@axis()]
  if other.axis() != @axis() or along.cross(other.from.minus(@from)) != 0 { return false }
  (first, last) = @ends()
  (other_first, other_last) = other.ends()
  if last == other_first { return not stations.has(last) }
  if first == other_last { return not stations.has(first) }
  first.dot(along) < other_last.dot(along) and other_first.dot(along) < last.dot(along)
}

fn Run.ends(self) -> (Point, Point) {
  if @heading() < 4 { (@from, @to) } else { (@to, @from) }
}
