// Where a name stands, in the paper's units, of which a block has 800.
import json { Json }
import ./grid { Point }

// A name's middle is within three blocks of its station, across and down.
pub const name_reach = 2400

// These are SVG's names for the ways to align text.
pub type Anchor = start | middle | end
pub Anchor is Json

// How wide a row may be before it's wrapped.
pub table Wrap | width: Int {
  wide         | 1600
  medium       | 950
  narrow       | 550
}

pub Wrap is Json

// `offset` leads from the station to the name's middle.
pub data NamePlace { offset: Point = Point(0, 0), wrap: Wrap = :wide, anchor: Anchor = :middle }
pub NamePlace is Json

pub fn NamePlace.is_in_reach(self) -> Bool {
  -name_reach <= @offset.x <= name_reach and -name_reach <= @offset.y <= name_reach
}

// The name keeps its rows, and stops at the edge of its reach.
pub fn NamePlace.moved_to(self, offset: Point) -> NamePlace {
  claim result.is_in_reach() and result == NamePlace { ..self, offset: result.offset }
  claim if NamePlace { ..self, offset }.is_in_reach() { result.offset == offset }

  (x, y) = (offset.x.clamp(-name_reach, name_reach), offset.y.clamp(-name_reach, name_reach))
  NamePlace { ..self, offset: Point(x, y) }
}

// The places of the names that someone has moved, including those that wait for a stop to come
// back.
pub type NamePlaces { pub readonly by_key: Map<Text, NamePlace> = Map() }
  claim every _, place in @by_key { place.is_in_reach() }

// A saved place that's out of reach is ignored, since refusing it would lose the map.
pub NamePlaces is StandIn {
  fn stand_in(self) -> Map<Text, NamePlace> { @by_key }
  fn from_stand_in(take by_key: Map<Text, NamePlace>) -> NamePlaces? { NamePlaces.of(by_key) }
}

pub fn NamePlaces.new() -> NamePlaces { NamePlaces {} }

pub fn NamePlaces.of(saved: Map<Text, NamePlace>) -> NamePlaces {
  claim every key: Text {
    result.get(key)
      == if saved.get(key) is some(place) and place.is_in_reach() { saved.get(key) } else { none }
  }

  var by_key = saved
  by_key.retain((_, place) => place.is_in_reach())
  NamePlaces { by_key }
}

pub fn NamePlaces.get(self, key: Str) -> NamePlace? { @by_key.get(key) }

pub spec fn NamePlaces.is_same_as(self, other: NamePlaces) -> Bool {
  every key: Text { @get(key) == other.get(key) }
}

pub fn NamePlaces.set(edit self, key: Str, place: NamePlace) {
  require place.is_in_reach()

  @by_key[key] = place
}

pub fn NamePlaces.forget(edit self, key: Str) { @by_key.retain((other, _) => other != key) }

pub fn NamePlaces.keep_only(edit self, keys: [Text]) { @by_key.retain((key, _) => keys.has(key)) }

// A name that has a place of its own keeps it.
pub fn NamePlaces.pass(edit self, from: Str, to: Str) {
  claim every key: Text {
    @get(key)
      == if (old self).get(to) is not none or (key != from and key != to) {
        (old self).get(key)
      } else if key == to {
        (old self).get(from)
      } else {
        none
      }
  }

  place = @get(from) else return
  if @get(to) is not none { return }
  @forget(from)
  @set(to, place)
}
