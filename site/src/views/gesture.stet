// What a pointer is doing to one station: clicking it, or dragging its marker or its name.
import ../rules/grid { Point }
import ../rules/name_places { NamePlace }

// A press that wanders fewer pixels than this is still a click.
const drag_threshold = 6.0

pub type Gesture =
  | idle
  // This is a click so far.
  | pressed(Press, Landing)
  | dragging(Press, Landing)
  // The drag has been dropped or canceled. The browser may still send a click, which mustn't pin.
  | dragged

// Where a press began, in pixels, and how many units of the paper there were to a pixel.
pub data Press { pointer: Int, x: F64, y: F64, scale: F64, grip: Grip }

// On a name, the point leads from its middle to the pointer.
pub type Grip = marker | name(Point)

// Where letting go would leave the station, or its name. A finger's press takes this over from a
// mouse that's dragging, and the other way round, so it can have both.
pub data Landing { site: Point? = none, place: NamePlace? = none }

pub fn Gesture.press(self) -> Press? {
  match self {
    :pressed(press, _) | :dragging(press, _) => press
    :idle | :dragged => none
  }
}

pub fn Gesture.landing(self) -> Landing {
  match self {
    :pressed(_, landing) | :dragging(_, landing) => landing
    :idle | :dragged => Landing {}
  }
}

pub fn Gesture.begin(edit self, press: Press) { self = :pressed(press, @landing()) }

// Whether it's a drag, now that the pointer is here. A drag stays one even if the pointer goes
// back.
pub fn Gesture.is_drag_at(self, x: F64, y: F64) -> Bool {
  match self {
    :pressed(press, _) => max((x - press.x).abs(), (y - press.y).abs()) >= drag_threshold
    :dragging(_, _) => true
    :idle | :dragged => false
  }
}

pub fn Gesture.carry_station(edit self, site: Point) { @carry(Landing { ..@landing(), site }) }
pub fn Gesture.carry_name(edit self, place: NamePlace) { @carry(Landing { ..@landing(), place }) }

fn Gesture.carry(edit self, landing: Landing) {
  self = :dragging(@press() else panic("only a pointer that's down can drag"), landing)
}

pub fn Gesture.let_go(edit self) {
  self = match self {
    :idle | :pressed(_, _) => :idle
    :dragging(_, _) | :dragged => :dragged
  }
}

// Whether the browser's click is a real one. A drag uses up one click.
pub fn Gesture.take_click(edit self) -> Bool {
  match self {
    :idle | :pressed(_, _) => return true
    :dragging(press, landing) => self = :pressed(press, landing)
    :dragged => self = :idle
  }

  false
}
