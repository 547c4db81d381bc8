// An edit to a line's stops, and what that does to the pins and the moved names.
part of design

// The text has the same stops as the line, and corrects no name to another.
pub spec fn Design.keeps_stops(self, line: Int, text: Str) -> Bool {
  read_stops(text) == read_stops(@lines[line].stops)
    and if edits.correction(@lines[line].stops, text) is some(it) { it.from == it.to }
}

// Makes an edit in one go. For one that comes a key at a time, see typing.stet.
pub fn Design.set_stops(edit self, line: Int, text: Str) {
  claim @lines == (old @lines).with_item_at(line, Line { ..old @lines[line], stops: text })

  // A corrected name's pin passes to the new name, unless the old name is still listed or the new
  // one has a pin of its own. Every other pin stays as it was.
  claim if edits.correction(old @lines[line].stops, text) is some(it)
      and not @is_listed(it.from)
      and not (old self).is_pinned(it.to) {
    @spots.pin_of(it.to) == (old @spots).pin_of(it.from)
      and not @is_pinned(it.from)
      and every key: Text {
        key == it.from or key == it.to or @spots.pin_of(key) == (old @spots).pin_of(key)
      }
  } else {
    @spots.has_pins_of(old @spots)
  }

  // Whatever the edit was taken for, a pinned name that's still on the map has the pin that it had.
  claim every key: Text {
    if (old self).is_pinned(key) and @is_listed(key) {
      @spots.pin_of(key) == (old @spots).pin_of(key)
    }
  }

  // Nor is any pin lost, moved or invented. No place can have two, so none is copied either.
  claim every point: Point { @spots.has_pin_at(point) == (old @spots).has_pin_at(point) }

  // A moved name's place passes on in the same way, whether or not its station is pinned.
  claim if edits.correction(old @lines[line].stops, text) is some(it)
      and not @is_listed(it.from)
      and (old @moved_names).get(it.to) is none {
    @moved_names.get(it.to) == (old @moved_names).get(it.from)
      and @moved_names.get(it.from) is none
      and every key: Text {
        key == it.from or key == it.to or @moved_names.get(key) == (old @moved_names).get(key)
      }
  } else {
    @moved_names.is_same_as(old @moved_names)
  }

  // Whatever the edit was taken for, a moved name that's still on the map stays where it was left.
  claim every key: Text {
    if (old @moved_names).get(key) is some(place) and @is_listed(key) {
      @moved_names.get(key) == place
    }
  }

  // An edit that leaves the stops as they were, as one to a year does, changes nothing but the
  // text.
  claim if (old self).keeps_stops(line, text) {
    identical(self, Design { ..old self, lines: @lines }) and @has_layout_of(old self)
  }

  correction = edits.correction(@lines[line].stops, text)
  before = @network()
  @lines[line].stops = text
  after = @network()
  prove if (old self).keeps_stops(line, text) { identical(before, after) } by {
    if (old self).keeps_stops(line, text) { years_move_nothing(old self, @lines) }
  }

  if @is_renaming(before, after) { @keep_places(before, after) } else { @is_settled = false }

  if correction is some(it) and after.find(it.from) is none {
    @pass_pin(it.from, it.to)
    @moved_names.pass(it.from, it.to)
  }
}

// New names change no route, so they take the places of the old ones, though not their pins.
fn Design.keep_places(edit self, before: Network, after: Network) {
  claim identical(@lines, old @lines) and identical(@moved_names, old @moved_names)
  claim @spots.has_pins_of(old @spots)
  claim if identical(before, after) { identical(self, old self) }

  for i, station in before.stations {
    key = after.stations[i].key
    if key != station.key and @spot(station.key) is some(spot) {
      @spots.forget(station.key)
      @spots.remember(key, spot.point)
    }
  }
}

// A name that has a pin of its own keeps it.
fn Design.pass_pin(edit self, from: Str, to: Str) {
  claim identical(@lines, old @lines) and identical(@moved_names, old @moved_names)
  claim every key: Text {
    @spots.pin_of(key)
      == if (old self).is_pinned(to) or (key != from and key != to) {
        (old @spots).pin_of(key)
      } else if key == to {
        (old @spots).pin_of(from)
      } else {
        none
      }
  }

  if @spots.pin_of(from) is some(point) and not @is_pinned(to) { @spots.pin(to, point) }
}

// Whether only names have changed, and not to ones that have a place already.
fn Design.is_renaming(self, before: Network, after: Network) -> Bool {
  if before.routes != after.routes { return false }
  for i, station in after.stations {
    if station.key != before.stations[i].key and @spot(station.key) is not none { return false }
  }

  true
}
