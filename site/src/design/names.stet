// Moving names, and putting them back.
part of design

// How many of the names on the map have been moved.
pub fn Design.moved_name_count(self) -> Int {
  if @moved_names.by_key.is_empty() { return 0 }
  @network().stations.count(station => @moved_names.get(station.key) is not none)
}

// The name stops at the edge of its reach.
pub fn Design.move_name(edit self, key: Str, place: NamePlace) {
  claim @differs_only_in_name(key, old self)
  claim @moved_names.get(key) == place.moved_to(place.offset)

  @moved_names.set(key, place.moved_to(place.offset))
}

pub fn Design.put_back_name(edit self, key: Str) {
  claim @differs_only_in_name(key, old self) and @moved_names.get(key) is none

  @moved_names.forget(key)
}

spec fn Design.differs_only_in_name(self, key: Str, before: Design) -> Bool {
  identical(self, Design { ..before, moved_names: @moved_names }) and every other: Text {
    other == key or @moved_names.get(other) == before.moved_names.get(other)
  }
}

pub fn Design.put_back_names(edit self) {
  claim identical(self, Design { ..old self, moved_names: @moved_names })
  claim every key: Text { @moved_names.get(key) is none }

  @moved_names = NamePlaces()
}
