// Where a name stands, in the paper's units, of which a block has 800.
import ./grid { Point }

// A name's middle is within three blocks of its station, across and down.
pub const reach = 2400

pub fn is_in_reach(offset: Point) -> Bool {
  -reach <= offset.x <= reach and -reach <= offset.y <= reach
}

// These are SVG's names for the ways to align text.
pub type Anchor = start | middle | end

// How wide a row may be before it's wrapped.
pub table Wrap | width: Int { wide | 1600; medium | 950; narrow | 550 }

// `offset` leads from the station to the name's middle.
pub data NamePlace { offset: Point = Point(0, 0), wrap: Wrap = :wide, anchor: Anchor = :middle }

// The name keeps its rows, and stops at the edge of its reach.
pub fn NamePlace.moved_to(self, offset: Point) -> NamePlace {
  NamePlace { ..self, offset: Point(offset.x.clamp(-reach, reach), offset.y.clamp(-reach, reach)) }
}
