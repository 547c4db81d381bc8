// Pinning stations, and unpinning them.
part of design

pub fn Design.is_pinned(self, key: Str) -> Bool { @spots.pin_of(key) is not none }

// The pins of the stations that are on the map.
pub fn Design.pins(self) -> List<Spot> {
  network = @network()
  @spots.list().filter(spot => spot.is_pinned and network.find(spot.key) is not none)
}

pub fn Design.can_pin(self, key: Str, point: Point) -> Bool {
  // A site within the edge is refused only if another station on the map is pinned there.
  claim result
    == (point.is_site() and is_within_edge(point) and every station in @network().stations {
      station.key == key or @spots.pin_of(station.key) != point
    })

  is_taken = @pins().any(spot => spot.point == point and spot.key != key)
  point.is_site() and is_within_edge(point) and not is_taken
}

// An unpinned station that stood there has to find somewhere else.
pub fn Design.pin(edit self, key: Str, point: Point) {
  require @can_pin(key, point)
  claim @spots.pin_of(key) == point and @lines == old @lines
  claim @moved_names.is_same_as(old @moved_names)

  // The only other pin that can change is one that was waiting in that place, which is dropped.
  claim every other: Text {
    if other != key and @spots.pin_of(other) != (old @spots).pin_of(other) {
      (old @spots).pin_of(other) == point
        and (old self).network().find(other) is none
        and not @is_pinned(other)
    }
  }

  if @spot(key)?.point != point { @is_settled = false }
  @spots.pin(key, point)
}

pub fn Design.unpin(edit self, key: Str) {
  claim not @is_pinned(key)
  claim @moved_names.is_same_as(old @moved_names)
  claim every other: Text {
    other == key or @spots.pin_of(other) == (old @spots).pin_of(other)
  }

  @spots.unpin(key)
}

pub fn Design.unpin_all(edit self) {
  claim every key: Text { not @is_pinned(key) }
  claim @moved_names.is_same_as(old @moved_names)

  @spots.unpin_all()
}
