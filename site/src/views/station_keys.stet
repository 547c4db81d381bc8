// What the keys do to the station that has the focus.
import ../drawing/chart { Station }
import ../drawing/stretches { step }
import ../rules/grid { Point }
import ../rules/name_places { NamePlace }
import ../studio

// An eighth of a block.
const nudge = step / 4

// `place` is where the station's name is now.
pub fn press_key(key: KeyEvent, station: Station, place: NamePlace, cancel_drag: fn()) {
  match key.key {
    "Enter" | " " => studio.toggle_pin(station)
    "ArrowLeft" => press_arrow(Point(-1, 0), key.shift, station, place)
    "ArrowRight" => press_arrow(Point(1, 0), key.shift, station, place)
    "ArrowUp" => press_arrow(Point(0, -1), key.shift, station, place)
    "ArrowDown" => press_arrow(Point(0, 1), key.shift, station, place)

    // A Mac's Delete key is Backspace.
    "Delete" | "Backspace" => studio.put_back_name(station)
    "Escape" => cancel_drag()
    else => return
  }

  key.prevent_default()
  key.stop_propagation()
}

fn press_arrow(way: Point, moves_name: Bool, station: Station, place: NamePlace) {
  if moves_name {
    studio.move_name(station, place.moved_to(place.offset.plus(way.times(nudge))))
  } else {
    // The chart may not have caught up with the last key yet.
    from = studio.design.spot(station.key)?.point else station.site
    studio.pin(station, from.plus(way.times(2)))
  }
}
