// Where the stations are remembered to stand, and which of them are pinned there.
import json { Json }
import ./grid { Point }

// How far a remembered station can be from the origin, in steps of the grid. That's 50 blocks. The
// router's memory grows with the square of this, and a design can come from a link that anyone
// wrote.
const edge = 100

pub fn is_within_edge(point: Point) -> Bool {
  -edge <= point.x <= edge and -edge <= point.y <= edge
}

// Where the station with this key stands.
pub data Spot { key: Text, point: Point, is_pinned: Bool = false } where is_within_edge(point)
pub Spot is Json

// These include the pins that wait for a stop to come back.
pub type Spots { pub readonly by_key: Map<Text, Spot> = Map() }
  claim every key, spot in @by_key { spot.key == key }
  // A pin is somewhere that a station can stand.
  claim every _, spot in @by_key {
    if spot.is_pinned { spot.point.is_site() }
  }
  // Two stations are never pinned to one place.
  claim every key, spot in @by_key {
    every other_key, other in @by_key {
      if spot.is_pinned and other.is_pinned and key != other_key { spot.point != other.point }
    }
  }

// They're saved as a list. One that breaks a rule is mended, since refusing it would lose the map.
pub Spots is StandIn {
  fn stand_in(self) -> List<Spot> { @list() }
  fn from_stand_in(take list: List<Spot>) -> Spots? { Spots.of(list) }
}

pub fn Spots.new() -> Spots { Spots {} }

// Of spots that share a key, the first pinned one is kept, or else the first. A pin comes loose if
// it's between sites, or in the place of an earlier one.
pub fn Spots.of(list: [Spot]) -> Spots {
  // No pin is invented, and one that clashes with no earlier pin is kept.
  claim every _, spot in result.by_key {
    if spot.is_pinned { list.has(spot) }
  }

  claim every i, spot in list {
    if is_sound_pin(spot, list[..i]) { result.by_key.get(spot.key) == spot }
  }

  var by_key = Map<Text, Spot>()
  for done, spot in list {
    invariant every _, kept in by_key {
      if kept.is_pinned { list[..done].has(kept) }
    }

    invariant every i in 0..done {
      if is_sound_pin(list[i], list[..i]) { by_key.get(list[i].key) == list[i] }
    }

    is_pinned = spot.is_pinned
      and spot.point.is_site()
      and not by_key.any((_, other) => other.is_pinned and other.point == spot.point)
    if by_key.get(spot.key) is some(earlier) and (earlier.is_pinned or not is_pinned) { continue }
    by_key[spot.key] = Spot { ..spot, is_pinned }
  }

  Spots { by_key }
}

spec fn is_sound_pin(spot: Spot, earlier: [Spot]) -> Bool {
  spot.is_pinned and spot.point.is_site() and every other in earlier {
    if other.is_pinned { other.key != spot.key and other.point != spot.point }
  }
}

pub fn Spots.list(self) -> List<Spot> { @by_key.values() }

pub proof fn pins_survive_as_a_list(spots: Spots) {
  claim Spots.of(spots.list()).has_pins_of(spots)
}

pub fn Spots.pin_of(self, key: Str) -> Point? {
  spot = try @by_key.get(key)
  if spot.is_pinned { spot.point } else { none }
}

pub spec fn Spots.has_pins_of(self, other: Spots) -> Bool {
  every key: Text { @pin_of(key) == other.pin_of(key) }
}

pub spec fn Spots.has_pin_at(self, point: Point) -> Bool {
  any key: Text { @pin_of(key) == point }
}

// Notes where a station stands, unless it's pinned or beyond the edge.
pub fn Spots.remember(edit self, key: Str, point: Point) {
  claim @has_pins_of(old self)

  if is_within_edge(point) and @pin_of(key) is none { @by_key[key] = Spot { key, point } }
}

// A pinned station isn't forgotten.
pub fn Spots.forget(edit self, key: Str) {
  claim @has_pins_of(old self)

  @by_key.retain((other_key, spot) => spot.is_pinned or other_key != key)
}

pub fn Spots.forget_unpinned(edit self) {
  claim @has_pins_of(old self)

  @by_key.retain((_, spot) => spot.is_pinned)
}

// Every other key goes, pinned or not.
pub fn Spots.keep_only(edit self, keys: [Text]) { @by_key.retain((key, _) => keys.has(key)) }

// Whatever was at that point loses its place.
pub fn Spots.pin(edit self, key: Str, point: Point) {
  require point.is_site() and is_within_edge(point)
  claim @pin_of(key) == point
  claim every other: Text {
    was = (old self).pin_of(other)
    if other != key {
      @pin_of(other) == if was == point { none } else { was }
    }
  }

  @by_key.retain((_, spot) => spot.point != point)
  @by_key[key] = Spot { key, point, is_pinned: true }
}

pub fn Spots.unpin(edit self, key: Str) {
  claim every other: Text {
    @pin_of(other) == if other == key { none } else { (old self).pin_of(other) }
  }

  if edit @by_key.get(key) is some(spot) { spot.is_pinned = false }
}

pub fn Spots.unpin_all(edit self) {
  claim every key: Text { @pin_of(key) is none }

  for key in @by_key.keys() { @unpin(key) }
}
