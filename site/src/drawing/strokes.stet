// The lines as they're drawn, each in its lanes.
import ./lanes
import ./runs { runs_of }
import ./segments { is_octilinear }
import ./stretches { Stretch, stretches_of, widest_offset }
import ../rules/grid { Bounds, Point }
import ../rules/track { is_unbroken }

const usual_half_lane = 36

// The corners of a line, as it's drawn.
pub type Stroke { pub readonly points: List<Point> = [] }
  claim every i in 1..@points.size { is_octilinear(@points[i - 1], @points[i]) }

// Goes straight there if that's allowed, and otherwise by way of a diagonal.
fn Stroke.draw_to(edit self, to: Point) {
  if @points.last() is some(last) {
    from = copy last
    if from == to { return }
    (across, down) = ((to.x - from.x).abs(), (to.y - from.y).abs())
    if across != 0 and down != 0 and across != down {
      @points.push(from.plus(from.toward(to).times(min(across, down))))
    }
  }

  @points.push(to)
}

fn Stroke.along(line: [Stretch]) -> Stroke {
  var stroke = Stroke {}
  for stretch in line {
    stroke.draw_to(stretch.start)
    stroke.draw_to(stretch.end)
  }

  stroke
}

pub fn Stroke.meets(self, box: Bounds) -> Bool {
  for i in 1..@points.size {
    if box.meets(@points[i - 1], @points[i]) { return true }
  }

  false
}

pub data Linework {
  strokes: List<Stroke>,
  // For each station, the points on paper where lines call at it.
  platforms: List<List<Point>>,
  width: Int,
}

pub fn Linework.new(tracks: [List<Point>], stations: [Point]) -> Linework {
  proved require every track in tracks { is_unbroken(track) }

  runs = List.filled_by(tracks.size, line => runs_of(line, tracks[line]))
  half_lanes = lanes.offsets_of(runs.flat_map(it => it), stations)

  // A wide bundle has thinner lines. When they can't get thinner, the outer ones overlap.
  widest = half_lanes.map(count => count.abs()).max() else 0
  half_lane = (widest_offset / max(widest, 1)).clamp(2, usual_half_lane)
  offsets = half_lanes.map(count => count * half_lane)

  var lines = List<List<Stretch>>(), done = 0
  for own in runs {
    lines.push(stretches_of(own, offsets[done..done + own.size], stations))
    done += own.size
  }

  Linework {
    strokes: lines.map(line => Stroke.along(line)),
    platforms: stations.map(
      site => lines.flat_map(line => line.filter_map(it => it.platform(site)))
    ),
    width: half_lane * 5 / 3,
  }
}
