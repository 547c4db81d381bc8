// What's on the paper already, which scenery should keep away from.
import ./strokes { Stroke }
import ../rules/grid { Bounds }

pub data Clutter { markers: List<Bounds>, words: List<Bounds>, strokes: List<Stroke> }

// How much would be hidden, or hard to read, if something were put in the box.
pub fn Clutter.cost(self, box: Bounds) -> Int {
  20 * @markers.count(it => it.overlaps(box))
    + 6 * @words.count(it => it.overlaps(box))
    + 2 * @strokes.count(it => it.meets(box))
}

pub fn Clutter.bounds(self) -> Bounds {
  Bounds.around(
    (@markers + @words).flat_map(it => it.corners()) + @strokes.flat_map(it => it.points)
  )
}
