// What's on the paper already, which scenery should keep away from.
import ./shapes { Shape }
import ./strokes { Stroke }
import ../rules/grid { Bounds, Point }

pub data Clutter {
  markers: List<Bounds>,
  words: List<Bounds>,
  strokes: List<Stroke>,
  leaders: List<Shape> = [],
}

// How much would be hidden, or hard to read, if something were put within `distance` of a point.
pub fn Clutter.cost_near(self, point: Point, distance: Int) -> Int {
  box = Bounds.around([point]).grown(distance)
  80 * @markers.count(it => it.overlaps(box))
    + 12 * @words.count(it => it.overlaps(box))
    + 2 * @strokes.count(it => it.meets(box))
    + 2 * @leaders.count(it => box.meets(it.corners[0], it.corners[1]))
}

pub fn Clutter.bounds(self) -> Bounds {
  Bounds.around(
    (@markers + @words).flat_map(it => it.corners()) + @strokes.flat_map(it => it.points)
  )
}
