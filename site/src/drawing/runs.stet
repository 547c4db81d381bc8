// A run is a stretch of one line from a bend to the next. It keeps to one lane all the way, so a
// line never has to sidestep when another joins or leaves its bundle.
import ../rules/grid { Point, compass }

pub data Run { line: Int, from: Point, to: Point }

// The runs of each line are together, and in order.
pub fn runs_of(tracks: [List<Point>]) -> List<Run> {
  var runs = List<Run>()
  for line, track in tracks {
    for i in 1..track.size {
      step = Run { line, from: track[i - 1], to: track[i] }
      if i > 1 and runs[runs.size - 1].heading() == step.heading() {
        runs[runs.size - 1].to = step.to
      } else {
        runs.push(step)
      }
    }
  }

  runs
}

pub fn Run.heading(self) -> Int { @from.heading_to(@to) }

// The heading of the run or of its reverse, whichever comes first on the compass.
pub fn Run.axis(self) -> Int { @heading() % 4 }

// Whether the two would be drawn on top of each other if they had the same lane.
pub fn Run.overlaps(self, other: Run, stations: [Point]) -> Bool {
  along = compass[@axis()]
  if other.axis() != @axis() or along.cross(other.from.minus(@from)) != 0 { return false }
  (first, last) = @ends()
  (other_first, other_last) = other.ends()
  if last == other_first { return not stations.has(last) }
  if first == other_last { return not stations.has(first) }
  first.dot(along) < other_last.dot(along) and other_first.dot(along) < last.dot(along)
}

fn Run.ends(self) -> (Point, Point) {
  if @heading() < 4 { (@from, @to) } else { (@to, @from) }
}
