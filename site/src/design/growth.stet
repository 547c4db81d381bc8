// Grows the diagram from a design, remembers its layout, and starts it afresh.
part of design

pub fn Design.spot(self, key: Str) -> Spot? { @spots.by_key.get(key) }

// Places the stations, unless they're settled already, and lays the track between them.
pub fn Design.grow(self) -> Diagram {
  claim identical(result.network, @network())
  claim identical(result, @diagram_of(@network()))

  // A pinned station stands on its pin.
  claim every i, station in result.network.stations {
    if @spots.pin_of(station.key) is some(pin) { result.sites.points[i] == pin }
  }

  @diagram_of(@network())
}

fn Design.diagram_of(self, take network: Network) -> Diagram {
  sites = @sites(network)
  legs = router.suggest_legs(network.routes, sites.points, @dials)
  Diagram(network, sites, legs)
}

// The search only suggests. It's `Sites` that keeps each station on its pin.
fn Design.sites(self, network: Network) -> Sites {
  pins = network.stations.map(station => @spots.pin_of(station.key))
  homes = network.stations.map(station => @spot(station.key)?.point)
  var suggested = homes.filter_map(home => home)
  if not @is_settled or suggested.size < homes.size {
    suggested = placement.place(network.routes, Footing { homes, pins }, @dials, @seed)
  }

  Sites(pins, suggested)
}

// Whether it grows without a search. It doesn't if a station is beyond the edge.
pub fn Design.remembers_layout(self) -> Bool {
  @is_settled and @network().stations.all(station => @spot(station.key) is not none)
}

// Remembers where the stations stand, so that the same diagram grows next time.
pub fn Design.settle(edit self, diagram: Diagram) {
  // That keeps every pin, even one that waits for a stop that was cut to be pasted elsewhere.
  claim @spots.has_pins_of(old @spots)
  claim identical(self, Design { ..old self, spots: @spots, is_settled: true })

  @spots.forget_unpinned()
  for i, station in diagram.network.stations {
    @spots.remember(station.key, diagram.sites.points[i])
  }

  @is_settled = true
}

pub fn Design.set_dials(edit self, dials: Dials) {
  claim @spots.has_pins_of(old @spots) and @lines == old @lines and @dials == dials
  claim if dials.compactness == old @dials.compactness
      and dials.straightness == old @dials.straightness {
    @moved_names.is_same_as(old @moved_names)
  } else {
    @has_only_pinned_names_of(old self)
  }

  // Bundling only reroutes the track, and leaves the stations alone.
  if Dials { ..dials, bundling: @dials.bundling } != @dials { @start_afresh() }
  @dials = dials
}

pub fn Design.regrow(edit self) {
  claim @spots.has_pins_of(old @spots) and @lines == old @lines and @seed != old @seed
  claim @has_only_pinned_names_of(old self)

  @seed = @seed +% 1
  @start_afresh()
}

spec fn Design.has_only_pinned_names_of(self, before: Design) -> Bool {
  every key: Text {
    @moved_names.get(key) == if before.is_pinned(key) { before.moved_names.get(key) } else { none }
  }
}

// A name's place suited the layout that it was moved in, so it goes with its station's.
fn Design.start_afresh(edit self) {
  @moved_names.keep_only(@moved_names.by_key.keys().filter(key => @is_pinned(key)))
  @uproot()
}

fn Design.uproot(edit self) {
  @spots.forget_unpinned()
  @is_settled = false
}

// They may differ in their years, their lines' names and colors, and their names' places.
pub fn Design.has_layout_of(self, other: Design) -> Bool {
  self == Design { ..other, lines: @lines, moved_names: @moved_names }
    and @network() == other.network()
}

// The stations and the track don't depend on where the names are.
pub proof fn names_move_nothing(design: Design, moved_names: NamePlaces) {
  claim identical(Design { ..design, moved_names }.grow(), design.grow())
}

// Nor do they depend on the years, or on anything else in the lines but their stops.
pub proof fn years_move_nothing(design: Design, lines: List<Line>) {
  require lines.size == design.lines.size
  require every i, line in lines { read_stops(line.stops) == read_stops(design.lines[i].stops) }
  claim identical(Design { ..design, lines }.network(), design.network())
  claim if design.grow() returns before {
    if Design { ..design, lines }.grow() returns after { identical(before, after) }
  }
}
