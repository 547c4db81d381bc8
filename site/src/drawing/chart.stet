// Everything that the views draw, worked out once from a design.
import ./clutter { Clutter }
import ./label_search
import ./labels { Label, Sign, give_years, touches_nothing }
import ./markers { Marker }
import ./paths
import ./rivers { River }
import ./shapes { Shape }
import ./stretches { is_within, platform_reach, step }
import ./strokes { Linework, Stroke, nears_only_sites_on_its_track }
import ./zones { Zone }
import ../design { Design, Line }
import ../rules/diagram { Diagram, calls_at_its_stations, passes_only_its_own_stations }
import ../rules/grid { Bounds, Point, compass }
import ../rules/name_places { NamePlace, NamePlaces }

// Any more, and a line that goes round a station could cut into its marker.
pub const bend_radius = 150

pub data Station {
  key key: Text,
  number: Int,
  name: Text,
  years: List<Text>,
  site: Point,
  lines: List<Int>,
  is_interchange: Bool,
  marker: Marker,
  label: Label,
  is_clear: Bool,
  zone: Int,
}

pub fn Station.sign(self) -> Sign { sign_of(@name, @years, @is_interchange, @site, @marker) }

fn sign_of(name: Str, years: [Text], is_interchange: Bool, site: Point, marker: Marker) -> Sign {
  Sign { name, years, is_bold: is_interchange, site: site.times(step), marker: marker.shape() }
}

// A fare zone as it's drawn. `caption` is where its number goes.
pub data Ring { key number: Int, outline: Text, caption: Point }

pub data Chart {
  diagram: Diagram,
  lines: List<Line>,
  strokes: List<Stroke>,
  // An SVG path for each stroke.
  tracks: List<Text>,
  track_width: Int,
  stations: List<Station>,
  rings: List<Ring>,
  river: River,
  frame: Bounds,
}

// The marker is drawn round the station's site on the grid, under the station's own name.
spec fn Station.stands_for(self, number: Int, diagram: Diagram) -> Bool {
  stop = diagram.network.stations[number]
  @key == stop.key
    and @name == stop.name
    and @site == diagram.sites.points[number]
    and @marker.corners.size == 4
    and every corner in @marker.corners { is_within(platform_reach, corner, @site) }
}

// The marker hides the whole width of a line that calls there, and doesn't touch any other line.
spec fn is_marked(marker: Marker, station: Int, route: [Int], stroke: Stroke, width: Int) -> Bool {
  if route.has(station) {
    route.size == 1
      or (marker.radius > width and any point: Point { stroke.has(point) and marker.covers(point) })
  } else {
    every point: Point {
      if stroke.has(point) { marker.is_clear_of(point, width) }
    }
  }
}

// Each name is plainly its own station's and within its reach, and is where it was left if it has
// been moved. It's marked as clear just if it is.
spec fn are_named(stations: [Station], lines: [List<Shape>], moved_names: NamePlaces) -> Bool {
  opaque

  markers = stations.map(station => station.marker.shape())
  every i, station in stations {
    station.label.belongs_to(markers[i], markers.without(i))
      and station.label.stands_off(station.site.times(step))
      and (if moved_names.get(station.key) is some(place) { station.label.place == place })
      and station.is_clear == touches_nothing(i, stations.map(it => it.label), markers, lines)
  }
}

pub fn Chart.new(design: Design) -> Chart {
  claim identical(result.diagram, design.grow()) and result.lines == design.lines
  claim every station in result.stations {
    if design.spots.pin_of(station.key) is some(pin) { station.site == pin }
  }

  Chart.of(design.grow(), design)
}

// Draws a diagram that has been grown for the design.
pub fn Chart.of(diagram: Diagram, design: Design) -> Chart {
  claim identical(result.diagram, diagram) and result.lines == design.lines
  claim result.strokes.size == result.diagram.tracks.size
  claim every line, track in result.diagram.tracks { result.strokes[line].follows(track) }

  claim result.stations.size == result.diagram.network.stations.size
  claim every i, station in result.stations { station.stands_for(i, result.diagram) }
  claim every i, station in result.stations {
    every line, route in result.diagram.network.routes {
      is_marked(station.marker, i, route, result.strokes[line], result.track_width)
    }
  }

  // A station has just the years that are typed after its name, and its label shows just those.
  claim every station in result.stations {
    give_years(station.label.rows, station.years, station.label.name_box) and every year: Text {
      station.years.has(year) == design.is_dated(station.key, year)
    }
  }

  spec ink = track_shapes(Linework(diagram.tracks, diagram.sites.points))
  claim are_named(result.stations, ink, design.moved_names)

  work = Linework(diagram.tracks, diagram.sites.points)
  fare_zones = zones.around(hub_of(diagram), diagram.sites.points)
  markers = List.filled_by(diagram.sites.points.size, i => marker_of(i, diagram, work))
  lines = track_shapes(work)
  prove identical(lines, ink)
  stations = stations_of(diagram, design.years(), markers, lines, design.moved_names, fare_zones)
  prove are_named(stations, ink, design.moved_names)
  var clutter = Clutter {
    markers: stations.map(it => it.marker.bounds()),
    words: stations.map(it => it.label.box),
    strokes: work.strokes,
    leaders: stations.filter_map(it => it.label.leader),
  }

  rings = List.filled_by(fare_zones.size, i => ring_of(fare_zones, i, clutter))
  clutter.words.append(rings.map(ring => Bounds.around([ring.caption]).grown(120)))
  outskirts = fare_zones.flat_map(zone => zone.corners()).map(corner => corner.times(step))
  frame = frame_around(Bounds.around(clutter.bounds().corners() + outskirts))
  Chart {
    lines: design.lines,
    strokes: work.strokes,
    tracks: track_paths(work),
    track_width: work.width,
    river: River(frame, clutter, design.seed),
    rings,
    frame,
    stations,
    diagram,
  }
}

// The frame, and a margin for the letters and numbers of its squares.
pub fn Chart.sheet(self) -> Bounds { @frame.grown(220) }

// A station's name as it would be in another place.
pub fn Chart.label_at(self, place: NamePlace, station: Int) -> Label {
  Label.at(place, station, @stations.map(it => it.sign()))
}

// Even a map of one station gets a fair sheet. Its edges fall halfway between the grid's lines.
fn frame_around(content: Bounds) -> Bounds {
  least = Point(7 * step, 4 * step)
  room =
    Bounds.around(content.corners() + [content.middle().minus(least), content.middle().plus(least)])
  Bounds {
    low: Point(room.low.x.floor_div(step), room.low.y.floor_div(step)).times(step),
    high: Point(room.high.x.ceil_div(step), room.high.y.ceil_div(step)).times(step),
  }.grown(step / 2)
}

// The station with the most lines, or of several the one that's most central.
fn hub_of(diagram: Diagram) -> Point {
  sites = diagram.sites.points
  hub = List
    .filled_by(sites.size, i => i)
    .min_by(i => (-diagram.network.lines_at(i).size, sites.sum(other => other.steps_to(sites[i]))))
  sites[hub else return Point(0, 0)]
}

// A zone's number goes in the clearest part of its ring, toward the top if there's a choice.
fn ring_of(fare_zones: [Zone], i: Int, clutter: Clutter) -> Ring {
  corners = fare_zones[i].corners().map(corner => corner.times(step))
  middle = Bounds.around(fare_zones[0].corners()).middle().times(step)
  points = zones.points_in_ring(fare_zones, i).map(point => point.times(step))
  clearest = points.min_by(it => (clutter.cost_near(it, 160), it.y + (it.x - middle.x).abs() / 2))
    else panic("a ring has a station")

  // In a narrow zone, the only room may be between the grid's points.
  nudged = [clearest] + [0, 2, 4, 6].map(heading => clearest.plus(compass[heading].times(230)))
  caption = nudged.min_by(it => clutter.cost_near(it, 130)) else clearest
  Ring { number: i + 1, outline: paths.rounded_loop(corners, 260), caption }
}

fn marker_of(station: Int, diagram: Diagram, work: Linework) -> Marker {
  require 0 <= station < diagram.sites.points.size
  proved require work.shows(diagram.tracks, diagram.sites.points)
  claim result.corners.size == 4
  claim every corner in result.corners {
    is_within(platform_reach, corner, diagram.sites.points[station])
  }

  claim every line, route in diagram.network.routes {
    is_marked(result, station, route, work.strokes[line], work.width)
  }

  site = diagram.sites.points[station]
  middle = site.times(step)

  // A line with only one stop has no track, and so no platform.
  var platforms = work.platforms[station]
  if platforms.is_empty() { platforms.push(middle) }
  room = Bounds { low: middle, high: middle }.grown(platform_reach)
  marker = Marker(platforms, room, diagram.network.is_interchange(station))

  prove every line, route in diagram.network.routes {
    is_marked(marker, station, route, work.strokes[line], work.width)
  } by {
    if route.has(station) {
      calls_at_its_stations(diagram, line, station)
    } else if diagram.tracks[line].has(site) {
      passes_only_its_own_stations(diagram, line, station)
    } else {
      nears_only_sites_on_its_track(work.strokes[line], diagram.tracks[line], site)
    }
  }

  marker
}

fn stations_of(
  diagram: Diagram,
  years: Map<Text, List<Text>>,
  markers: [Marker],
  lines: [List<Shape>],
  moved_names: NamePlaces,
  fare_zones: [Zone],
) -> List<Station> {
  claim are_named(result, lines, moved_names)
  claim result.size == diagram.network.stations.size
  claim every i, station in result {
    stop = diagram.network.stations[i]
    station.key == stop.key
      and station.name == stop.name
      and station.site == diagram.sites.points[i]
      and identical(station.marker, markers[i])
      and station.years == (years.get(stop.key) else [])
      and give_years(station.label.rows, station.years, station.label.name_box)
  }

  (stops, sites) = (diagram.network.stations, diagram.sites.points)
  signs = List.filled_by(
    stops.size,
    i => sign_of(
      stops[i].name,
      years.get(stops[i].key) else [],
      diagram.network.is_interchange(i),
      sites[i],
      markers[i],
    ),
  )
  names = labels_for(signs, stops.map(stop => moved_names.get(stop.key)), lines)
  shapes = signs.map(sign => sign.marker)
  stations = List.filled_by(stops.size, i => Station {
    key: stops[i].key,
    number: i,
    name: stops[i].name,
    years: signs[i].years,
    site: sites[i],
    lines: diagram.network.lines_at(i),
    is_interchange: diagram.network.is_interchange(i),
    marker: markers[i],
    label: names[i],
    is_clear: labels.is_clear(i, names, shapes, lines),
    zone: zones.number_at(fare_zones, sites[i]),
  })

  prove identical(stations.map(station => station.marker.shape()), shapes)
  prove identical(stations.map(station => station.label), names)
  prove every i, station in stations { station.label.belongs_to(shapes[i], shapes.without(i)) } by {
    prove identical(signs.without(i).map(other => other.marker), shapes.without(i))
  }

  prove every i, station in stations {
    station.is_clear == touches_nothing(i, names, shapes, lines)
  }

  stations
}

// The search only suggests where the names go that nobody has moved.
fn labels_for(signs: [Sign], moved: [NamePlace?], lines: [List<Shape>]) -> List<Label> {
  require moved.size == signs.size
  claim result.size == signs.size
  claim every i, label in result {
    label.belongs_to(signs[i].marker, signs.without(i).map(other => other.marker))
      and label.stands_off(signs[i].site)
      and give_years(label.rows, signs[i].years, label.name_box)
      and if moved[i] is some(place) and place.is_in_reach() { label.place == place }
  }

  suggested = label_search.suggest_places(signs, moved, lines)
  List.filled_by(signs.size, i => Label.at(moved[i] else suggested[i], i, signs))
}

fn track_paths(work: Linework) -> List<Text> {
  platforms = Set.of(work.platforms.flat_map(points => points))
  work.strokes.map(stroke => paths.rounded(stroke.points, corner => radius_at(corner, platforms)))
}

// The ink of those same paths, for the names to keep clear of.
fn track_shapes(work: Linework) -> List<List<Shape>> {
  platforms = Set.of(work.platforms.flat_map(points => points))
  work.strokes.map(stroke => {
    path = paths.straightened(stroke.points, corner => radius_at(corner, platforms))
    List.filled_by(max(0, path.size - 1), i => Shape(path[i..i + 2], work.width / 2))
  })
}

// A bend at a station is tight, so that it stays under the station's marker.
fn radius_at(corner: Point, platforms: Set<Point>) -> Int {
  if platforms.has(corner) { 30 } else { bend_radius }
}
