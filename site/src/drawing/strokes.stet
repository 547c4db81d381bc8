// Moves each line into its lane, and from the grid onto the paper. Points on the paper are whole
// numbers too, in tenths of a pixel, so a diagonal is at exactly forty-five degrees.
import ./lanes
import ./runs { Run, runs_of }
import ./segments { is_octilinear }
import ../rules/grid { Bounds, Point, compass, turn }
import ../rules/track { is_unbroken }

// The length on paper of one step of the grid.
pub const step = 400

const usual_half_lane = 36

// A wide bundle has thinner lines, so that it strays no further than this from its grid line, and
// stays clear of the stations that it passes. When they can't get thinner, the outer ones overlap.
const widest_offset = 108

// A station's platforms, and the box that covers them, are no further than this from its site.
pub const platform_reach = 174

// The corners of a line, as it's drawn.
pub type Stroke { pub readonly points: List<Point> = [] }
  claim every i in 1..@points.size { is_octilinear(@points[i - 1], @points[i]) }

// Goes straight there if that's allowed, and otherwise by way of a diagonal.
fn Stroke.draw_to(edit self, to: Point) {
  if @points.last() is some(last) {
    from = copy last
    if from == to { return }
    (across, down) = ((to.x - from.x).abs(), (to.y - from.y).abs())
    if across != 0 and down != 0 and across != down {
      @points.push(from.plus(from.toward(to).times(min(across, down))))
    }
  }

  @points.push(to)
}

pub fn Stroke.meets(self, box: Bounds) -> Bool {
  for i in 1..@points.size {
    if box.meets(@points[i - 1], @points[i]) { return true }
  }

  false
}

pub data Linework {
  strokes: List<Stroke>,
  // For each station, the points on paper where lines call at it.
  platforms: List<List<Point>>,
  width: Int,
}

pub fn Linework.new(tracks: [List<Point>], stations: [Point]) -> Linework {
  proved require every track in tracks { is_unbroken(track) }

  runs = List.filled_by(tracks.size, line => runs_of(line, tracks[line])).flat_map(it => it)
  offsets = lanes.offsets_of(runs, stations)
  widest = offsets.map(offset => offset.abs()).max() else 0
  half_lane = (widest_offset / max(widest, 1)).clamp(2, usual_half_lane)
  distances = offsets.map(offset => (offset * half_lane).clamp(-widest_offset, widest_offset))
  shifts = List.filled_by(runs.size, i => sideways(runs[i].heading(), distances[i]))

  var work = Linework {
    strokes: List.filled(tracks.size, Stroke {}),
    platforms: List.filled(stations.size, List<Point>()),
    width: half_lane * 5 / 3,
  }

  for i, run in runs {
    start =
      run.from.times(step).plus(shift_at_joint(runs, shifts, i, i - 1, stations.has(run.from)))
    end = run.to.times(step).plus(shift_at_joint(runs, shifts, i, i + 1, stations.has(run.to)))
    work.strokes[run.line].draw_to(start)
    work.strokes[run.line].draw_to(end)

    length = run.from.steps_to(run.to)
    for along in 0..=length {
      point = run.from.plus(compass[run.heading()].times(along))
      station = stations.find(point) else continue
      platform = if along == 0 {
        start
      } else if along == length {
        end
      } else {
        point.times(step).plus(shifts[i])
      }

      work.platforms[station].push(platform)
    }
  }

  work
}

// A move of this distance to the right of a heading.
fn sideways(heading: Int, distance: Int) -> Point {
  compass[(heading + 2) % 8].times(if heading % 2 == 0 { distance } else { distance * 71 / 100 })
}

// Where a run ends, from its last point on the grid. That's where its lane meets its neighbor's,
// unless that's too far away, as it is at a hairpin, or would make a station's marker too large.
fn shift_at_joint(
  runs: [Run],
  shifts: [Point],
  run: Int,
  neighbor: Int,
  is_station: Bool,
) -> Point {
  if runs.get(neighbor)?.line != runs[run].line { return shifts[run] }
  if turn(runs[run].heading(), runs[neighbor].heading()).abs() > 2 { return shifts[run] }
  (a, b) = (compass[runs[run].heading()], compass[runs[neighbor].heading()])
  scaled = b.times(a.cross(shifts[run])).minus(a.times(b.cross(shifts[neighbor])))
  meeting = Point(scaled.x / a.cross(b), scaled.y / a.cross(b))
  if is_station and Point(0, 0).steps_to(meeting) > platform_reach { shifts[run] } else { meeting }
}
