// Everything that a person has typed and chosen. This is what's saved, shared and undone.
import json { Json }
import ./edits
import ./layout/dials { Dials }
import ./layout/placement
import ./layout/router
import ./rules/diagram { Diagram }
import ./rules/grid { Point }
import ./rules/invisibles { controls_as_spaces, looks_blank }
import ./rules/name_places { NamePlace, NamePlaces }
import ./rules/network { Network, Stop, lists, read_stops, spells }
import ./rules/sites { Sites, Wish }
import ./rules/spots { Spot, Spots, is_in_reach }
import ./rules/years { Dated }

pub table Ink | label: Str | color: Literal {
  red         | "Red"      | "#dc2f2a"
  blue        | "Blue"     | "#1453a8"
  green       | "Green"    | "#0c8a4a"
  yellow      | "Yellow"   | "#f4b400"
  purple      | "Purple"   | "#8c3a9e"
  sky         | "Sky blue" | "#23a8e0"
  orange      | "Orange"   | "#f07818"
  pink        | "Pink"     | "#ee7fa9"
  brown       | "Brown"    | "#94582a"
  lime        | "Lime"     | "#86b925"
  teal        | "Teal"     | "#12a5a0"
  gray        | "Gray"     | "#747f88"
}

pub Ink is Json

// `stops` is the text as it was typed, with a stop on each row.
pub data Line { name: Text, ink: Ink, stops: Text }
pub Line is Json

pub fn Line.title(self) -> Text {
  if looks_blank(@name) { "{@ink.label} line" } else { controls_as_spaces(@name).trim() }
}

pub data Design {
  title: Text = "",
  subtitle: Text = "",
  river: Text = "River of Time",
  lines: List<Line> = [],
  dials: Dials = Dials {},
  seed: u32 = 1,
  spots: Spots = Spots(),
  // Whether the spots are the layout's last word. If not, they're where it starts from.
  is_settled: Bool = false,
  moved_names: NamePlaces = NamePlaces(),
}

// Save a design through editions.stet, which writes and reads these two fields itself.
pub Design is Json { removed = ["keys_omit_years", "keys_omit_open_years"] }

spec fn Design.is_listed(self, key: Str) -> Bool {
  any line in @lines { lists(line.stops, key) }
}

pub fn Design.network(self) -> Network {
  claim result.routes.size == @lines.size
  claim every i, line in @lines {
    spells(result.routes[i], result.stations, read_stops(line.stops))
  }

  // There's a station for each name that's typed on some row, and for no other.
  claim every key: Text { (result.find(key) is not none) == @is_listed(key) }

  Network(@lines.map(line => read_stops(line.stops)))
}

// Some row gives this year to the name with this key.
pub spec fn Design.is_dated(self, key: Str, year: Str) -> Bool {
  any line in @lines { dates(line.stops.lines(), key, year) }
}

spec fn dates(rows: [Str], key: Str, year: Str) -> Bool {
  any row in rows { Stop(row).key == key and Dated(row).year == year }
}

// The years of each key that has any, in the order of the lines and their rows. A stop that's typed
// twice running is one call, but both its years count.
pub fn Design.years(self) -> Map<Text, List<Text>> {
  claim every key: Text {
    every year: Text { (result.get(key) else []).has(year) == @is_dated(key, year) }
  }

  var by_key = Map<Text, List<Text>>()
  for done, line in @lines {
    invariant every key: Text {
      every year: Text {
        (by_key.get(key) else []).has(year)
          == any earlier in @lines[..done] { dates(earlier.stops.lines(), key, year) }
      }
    }

    add_years(edit by_key, line.stops.lines())
  }

  by_key
}

fn add_years(edit by_key: Map<Text, List<Text>>, rows: [Str]) {
  claim every key: Text {
    every year: Text {
      (by_key.get(key) else []).has(year)
        == (((old by_key).get(key) else []).has(year) or dates(rows, key, year))
    }
  }

  for done, row in rows {
    invariant every key: Text {
      every year: Text {
        (by_key.get(key) else []).has(year)
          == (((old by_key).get(key) else []).has(year) or dates(rows[..done], key, year))
      }
    }

    year = Dated(row).year else continue
    edit years = by_key.get_or_insert(Stop(row).key, [])
    if not years.has(year) { years.push(year) }
  }
}

// A row that has a year isn't blank, so its name has a station.
pub proof fn dated_stops_are_stations(design: Design, key: Text, year: Text) {
  require design.is_dated(key, year)
  claim design.network().find(key) is not none
}

// A row that calls at the station with this name. One such as "Class (1999)" needs a year of its
// own after it, or at least an open one, or it would be read as "Class".
pub fn Design.row_for(self, name: Str) -> Text {
  if Dated(name).name == name { return name }
  years = @years()
  if years.get(Stop.named(name).key) is some(own) { "{name} ({own[0]})" } else { "{name} (" }
}

pub fn Design.spot(self, key: Str) -> Spot? { @spots.by_key.get(key) }

pub fn Design.is_pinned(self, key: Str) -> Bool { @spots.pin_of(key) is not none }

// The pins of the stations that are on the map.
pub fn Design.pins(self) -> List<Spot> {
  network = @network()
  @spots.list().filter(spot => spot.is_pinned and network.find(spot.key) is not none)
}

// How many of the names on the map have been moved.
pub fn Design.moved_name_count(self) -> Int {
  if @moved_names.by_key.is_empty() { return 0 }
  @network().stations.count(station => @moved_names.get(station.key) is not none)
}

// Places the stations, unless they're settled already, and lays the track between them.
pub fn Design.grow(self) -> Diagram {
  claim identical(result.network, @network())
  claim identical(result, @diagram_of(@network()))

  // A pinned station stands on its pin.
  claim every i, station in result.network.stations {
    if @spots.pin_of(station.key) is some(pin) { result.sites.points[i] == pin }
  }

  @diagram_of(@network())
}

fn Design.diagram_of(self, take network: Network) -> Diagram {
  sites = @sites(network)
  legs = router.suggest_legs(network.routes, sites.points, @dials)
  Diagram(network, sites, legs)
}

fn Design.sites(self, network: Network) -> Sites {
  known = network.stations.map(station => @spot(station.key)
    .map(spot => Wish { point: spot.point, is_pinned: spot.is_pinned }))
  var wishes = known.filter_map(wish => wish)
  if not @is_settled or wishes.size < known.size {
    wishes = placement.place(network.routes, known, @dials, @seed)
  }

  pins = network.stations.map(station => @spots.pin_of(station.key))
  Sites.on_pins(pins, wishes.map(wish => wish.point))
}

// Whether it grows without a search. It doesn't if a station is beyond the edge.
pub fn Design.remembers_layout(self) -> Bool {
  @is_settled and @network().stations.all(station => @spot(station.key) is not none)
}

// What goes in a link. It leaves out the pins and the names' places that wait, and the places of
// stops that have only just gone, since each has a name that someone deleted.
pub fn Design.for_link(self) -> Design {
  claim identical(result, Design { ..self, spots: result.spots, moved_names: result.moved_names })
  claim every key: Text {
    result.moved_names.get(key) == if @is_listed(key) { @moved_names.get(key) } else { none }
  }

  claim every key: Text {
    result.spot(key) == if @is_listed(key) { @spot(key) } else { none }
  }

  var linked = self
  keys = @network().stations.map(station => station.key)
  linked.spots.keep_only(keys)
  linked.moved_names.keep_only(keys)
  linked
}

// Whether the link has this very map, and nothing that waits. It may have been copied before the
// map had grown, so this compares where the stations would stand, and not what's remembered of
// that.
pub fn Design.is_source_of(self, link: Design) -> Bool {
  network = @network()
  uprooted(@for_link()) == uprooted(link) and @sites(network) == link.sites(network)
}

fn uprooted(take design: Design) -> Design {
  design.uproot()
  design
}

// Remembers where the stations stand, so that the same diagram grows next time.
pub fn Design.settle(edit self, diagram: Diagram) {
  // That keeps every pin, even one that waits for a stop that was cut to be pasted elsewhere.
  claim @spots.has_pins_of(old @spots)
  claim identical(self, Design { ..old self, spots: @spots, is_settled: true })

  @spots.forget_unpinned()
  for i, station in diagram.network.stations {
    @spots.remember(station.key, diagram.sites.points[i])
  }

  @is_settled = true
}

pub fn Design.add_line(edit self) {
  claim @spots.has_pins_of(old @spots)
  claim @moved_names.is_same_as(old @moved_names)

  ink = Ink.all.min_by(ink => @lines.count(line => line.ink == ink)) else Ink.red
  @lines.push(Line { name: "", ink, stops: "" })
}

pub fn Design.remove_line(edit self, line: Int) {
  claim @spots.has_pins_of(old @spots) and @lines == (old @lines).without(line)
  claim @moved_names.is_same_as(old @moved_names)

  _ = @lines.remove(line)
  @is_settled = false
}

// The text has the same stops as the line, and corrects no name to another.
pub spec fn Design.keeps_stops(self, line: Int, text: Str) -> Bool {
  read_stops(text) == read_stops(@lines[line].stops)
    and if edits.correction(@lines[line].stops, text) is some(it) { it.from == it.to }
}

// Makes an edit in one go. For one that comes a key at a time, see typing.stet.
pub fn Design.set_stops(edit self, line: Int, text: Str) {
  claim @lines == (old @lines).with_item_at(line, Line { ..old @lines[line], stops: text })

  // A corrected name's pin passes to the new name, unless the old name is still listed or the new
  // one has a pin of its own. Every other pin stays as it was.
  claim if edits.correction(old @lines[line].stops, text) is some(it)
      and not @is_listed(it.from)
      and not (old self).is_pinned(it.to) {
    @spots.pin_of(it.to) == (old @spots).pin_of(it.from)
      and not @is_pinned(it.from)
      and every key: Text {
        key == it.from or key == it.to or @spots.pin_of(key) == (old @spots).pin_of(key)
      }
  } else {
    @spots.has_pins_of(old @spots)
  }

  // Whatever the edit was taken for, a pinned name that's still on the map has the pin that it had.
  claim every key: Text {
    if (old self).is_pinned(key) and @is_listed(key) {
      @spots.pin_of(key) == (old @spots).pin_of(key)
    }
  }

  // Nor is any pin lost, moved or invented. No place can have two, so none is copied either.
  claim every point: Point { @spots.has_pin_at(point) == (old @spots).has_pin_at(point) }

  // A moved name's place passes on in the same way, whether or not its station is pinned.
  claim if edits.correction(old @lines[line].stops, text) is some(it)
      and not @is_listed(it.from)
      and (old @moved_names).get(it.to) is none {
    @moved_names.get(it.to) == (old @moved_names).get(it.from)
      and @moved_names.get(it.from) is none
      and every key: Text {
        key == it.from or key == it.to or @moved_names.get(key) == (old @moved_names).get(key)
      }
  } else {
    @moved_names.is_same_as(old @moved_names)
  }

  // Whatever the edit was taken for, a moved name that's still on the map stays where it was left.
  claim every key: Text {
    if (old @moved_names).get(key) is some(place) and @is_listed(key) {
      @moved_names.get(key) == place
    }
  }

  // An edit that leaves the stops as they were, as one to a year does, changes nothing but the
  // text.
  claim if (old self).keeps_stops(line, text) {
    identical(self, Design { ..old self, lines: @lines }) and @has_layout_of(old self)
  }

  correction = edits.correction(@lines[line].stops, text)
  before = @network()
  @lines[line].stops = text
  after = @network()
  prove if (old self).keeps_stops(line, text) { identical(before, after) } by {
    if (old self).keeps_stops(line, text) { years_move_nothing(old self, @lines) }
  }

  if @is_renaming(before, after) { @keep_places(before, after) } else { @is_settled = false }

  if correction is some(it) and after.find(it.from) is none {
    @pass_pin(it.from, it.to)
    @moved_names.pass(it.from, it.to)
  }
}

// New names change no route, so they take the places of the old ones, though not their pins.
fn Design.keep_places(edit self, before: Network, after: Network) {
  claim identical(@lines, old @lines) and identical(@moved_names, old @moved_names)
  claim @spots.has_pins_of(old @spots)
  claim if identical(before, after) { identical(self, old self) }

  for i, station in before.stations {
    key = after.stations[i].key
    if key != station.key and @spot(station.key) is some(spot) {
      @spots.forget(station.key)
      @spots.remember(key, spot.point)
    }
  }
}

// A name that has a pin of its own keeps it.
fn Design.pass_pin(edit self, from: Str, to: Str) {
  claim identical(@lines, old @lines) and identical(@moved_names, old @moved_names)
  claim every key: Text {
    @spots.pin_of(key)
      == if (old self).is_pinned(to) or (key != from and key != to) {
        (old @spots).pin_of(key)
      } else if key == to {
        (old @spots).pin_of(from)
      } else {
        none
      }
  }

  if @spots.pin_of(from) is some(point) and not @is_pinned(to) { @spots.pin(to, point) }
}

// Whether only names have changed, and not to ones that have a place already.
fn Design.is_renaming(self, before: Network, after: Network) -> Bool {
  if before.routes != after.routes { return false }
  for i, station in after.stations {
    if station.key != before.stations[i].key and @spot(station.key) is not none { return false }
  }

  true
}

pub fn Design.set_dials(edit self, dials: Dials) {
  claim @spots.has_pins_of(old @spots) and @lines == old @lines and @dials == dials
  claim if dials.compactness == old @dials.compactness
      and dials.straightness == old @dials.straightness {
    @moved_names.is_same_as(old @moved_names)
  } else {
    @has_only_pinned_names_of(old self)
  }

  // Bundling only reroutes the track, and leaves the stations alone.
  if Dials { ..dials, bundling: @dials.bundling } != @dials { @start_afresh() }
  @dials = dials
}

pub fn Design.regrow(edit self) {
  claim @spots.has_pins_of(old @spots) and @lines == old @lines and @seed != old @seed
  claim @has_only_pinned_names_of(old self)

  @seed = @seed +% 1
  @start_afresh()
}

spec fn Design.has_only_pinned_names_of(self, before: Design) -> Bool {
  every key: Text {
    @moved_names.get(key) == if before.is_pinned(key) { before.moved_names.get(key) } else { none }
  }
}

// A name's place suited the layout that it was moved in, so it goes with its station's.
fn Design.start_afresh(edit self) {
  @moved_names.keep_only(@moved_names.by_key.keys().filter(key => @is_pinned(key)))
  @uproot()
}

fn Design.uproot(edit self) {
  @spots.forget_unpinned()
  @is_settled = false
}

pub fn Design.can_pin(self, key: Str, point: Point) -> Bool {
  // A site in reach is refused only if another station on the map is pinned there.
  claim result
    == (point.is_site() and is_in_reach(point) and every station in @network().stations {
      station.key == key or @spots.pin_of(station.key) != point
    })

  is_taken = @pins().any(spot => spot.point == point and spot.key != key)
  point.is_site() and is_in_reach(point) and not is_taken
}

// An unpinned station that stood there has to find somewhere else.
pub fn Design.pin(edit self, key: Str, point: Point) {
  require @can_pin(key, point)
  claim @spots.pin_of(key) == point and @lines == old @lines
  claim @moved_names.is_same_as(old @moved_names)

  // The only other pin that can change is one that was waiting in that place, which is dropped.
  claim every other: Text {
    if other != key and @spots.pin_of(other) != (old @spots).pin_of(other) {
      (old @spots).pin_of(other) == point
        and (old self).network().find(other) is none
        and not @is_pinned(other)
    }
  }

  if @spot(key)?.point != point { @is_settled = false }
  @spots.pin(key, point)
}

pub fn Design.unpin(edit self, key: Str) {
  claim not @is_pinned(key)
  claim @moved_names.is_same_as(old @moved_names)
  claim every other: Text {
    other == key or @spots.pin_of(other) == (old @spots).pin_of(other)
  }

  @spots.unpin(key)
}

pub fn Design.unpin_all(edit self) {
  claim every key: Text { not @is_pinned(key) }
  claim @moved_names.is_same_as(old @moved_names)

  @spots.unpin_all()
}

// The name stops at the edge of its reach.
pub fn Design.move_name(edit self, key: Str, place: NamePlace) {
  claim @differs_only_in_name(key, old self)
  claim @moved_names.get(key) == place.moved_to(place.offset)

  @moved_names.set(key, place.moved_to(place.offset))
}

pub fn Design.put_back_name(edit self, key: Str) {
  claim @differs_only_in_name(key, old self) and @moved_names.get(key) is none

  @moved_names.forget(key)
}

spec fn Design.differs_only_in_name(self, key: Str, before: Design) -> Bool {
  identical(self, Design { ..before, moved_names: @moved_names }) and every other: Text {
    other == key or @moved_names.get(other) == before.moved_names.get(other)
  }
}

// They may differ in their years, their lines' names and colors, and their names' places.
pub fn Design.has_layout_of(self, other: Design) -> Bool {
  self == Design { ..other, lines: @lines, moved_names: @moved_names }
    and @network() == other.network()
}

pub fn Design.put_back_names(edit self) {
  claim identical(self, Design { ..old self, moved_names: @moved_names })
  claim every key: Text { @moved_names.get(key) is none }

  @moved_names = NamePlaces()
}

// The stations and the track don't depend on where the names are.
pub proof fn names_move_nothing(design: Design, moved_names: NamePlaces) {
  claim identical(Design { ..design, moved_names }.grow(), design.grow())
}

// Nor do they depend on the years, or on anything else in the lines but their stops.
pub proof fn years_move_nothing(design: Design, lines: List<Line>) {
  require lines.size == design.lines.size
  require every i, line in lines { read_stops(line.stops) == read_stops(design.lines[i].stops) }
  claim identical(Design { ..design, lines }.network(), design.network())
  claim if design.grow() returns before {
    if Design { ..design, lines }.grow() returns after { identical(before, after) }
  }
}
