// Where the stations stand. A search suggests places, and this has the last word.
import ./grid { Point }

// Every station has a site of its own.
pub type Sites { pub readonly points: List<Point> }
  claim every point in @points { point.is_site() }
  claim every later in 0..@points.size {
    every earlier in 0..later { @points[earlier] != @points[later] }
  }

pub data Wish { point: Point, is_pinned: Bool }

pub spec fn is_first_pin(wishes: [Wish], i: Int) -> Bool {
  wishes[i].is_pinned and wishes[i].point.is_site() and every j in 0..i { wishes[j] != wishes[i] }
}

pub fn Sites.new(wishes: [Wish]) -> Sites {
  claim result.points.size == wishes.size

  // A pinned station stands on its pin, unless an earlier one is pinned to the same site.
  claim every i, wish in wishes {
    if is_first_pin(wishes, i) { result.points[i] == wish.point }
  }

  var points = List<Point>()
  var spare_column = column_beyond(wishes)
  for i, wish in wishes {
    invariant every j in i..wishes.size {
      if is_first_pin(wishes, j) { not points.has(wishes[j].point) }
    }

    invariant spare_column % 2 == 0 and every other in wishes { other.point.x < spare_column }
    invariant every point in points { point.x < spare_column }

    is_reserved = not wish.is_pinned and wishes.has(Wish { point: wish.point, is_pinned: true })
    if wish.point.is_site() and not is_reserved and not points.has(wish.point) {
      points.push(wish.point)
    } else {
      points.push(Point(spare_column, wish.point.y / 2 * 2))
      spare_column += 2
    }
  }

  Sites { points }
}

// A station that has a pin stands on it, whatever was suggested for it or for any other.
pub fn Sites.on_pins(pins: [Point?], suggested: [Point]) -> Sites {
  require suggested.size == pins.size
  proved require every i, pin in pins {
    if pin is some(point) {
      point.is_site() and every j in 0..i { pins[j] != pin }
    }
  }

  claim result.points.size == pins.size
  claim every i, pin in pins {
    if pin is some(point) { result.points[i] == point }
  }

  Sites(List.filled_by(pins.size, i => Wish {
    point: pins[i] else suggested[i],
    is_pinned: pins[i] is not none,
  }))
}

fn column_beyond(wishes: [Wish]) -> Int {
  claim result % 2 == 0 and every wish in wishes { wish.point.x < result }

  (wishes.map(wish => wish.point.x).max() else 0) / 2 * 2 + 2
}
