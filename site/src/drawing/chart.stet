// Everything that the views draw, worked out once from a design.
import ./labels { Label }
import ./markers { Marker }
import ./paths
import ./strokes { Linework, step }
import ../design { Design, Line }
import ../rules/diagram { Diagram }
import ../rules/grid { Bounds, Point }

pub data Station {
  key key: Text,
  name: Text,
  site: Point,
  lines: List<Int>,
  marker: Marker,
  label: Label,
}

pub data Chart {
  diagram: Diagram,
  lines: List<Line>,
  // An SVG path for each line.
  tracks: List<Text>,
  track_width: Int,
  stations: List<Station>,
  // The part of the paper that's shown.
  frame: Bounds,
}

pub fn Chart.new(design: Design) -> Chart {
  diagram = design.grow()
  work = Linework(diagram.tracks, diagram.sites.points)
  stations = stations_of(diagram, work)
  corners = work.strokes.flat_map(stroke => stroke.points)
    + stations.flat_map(it => it.marker.corners + it.label.box.corners())
  Chart {
    lines: design.lines,
    tracks: track_paths(work),
    track_width: work.width,
    frame: Bounds.around(corners).grown(step),
    stations,
    diagram,
  }
}

fn stations_of(diagram: Diagram, work: Linework) -> List<Station> {
  (stops, sites) = (diagram.network.stations, diagram.sites.points)
  markers = List.filled_by(stops.size, i => {
    // A line with only one stop has no track, and so no platform.
    var platforms = work.platforms[i]
    if platforms.is_empty() { platforms.push(sites[i].times(step)) }
    Marker(platforms, diagram.network.lines_at(i).size > 1)
  })

  names = labels.place(stops.map(stop => stop.name), markers.map(it => it.bounds()), work.strokes)
  List.filled_by(stops.size, i => Station {
    key: stops[i].key,
    name: stops[i].name,
    site: sites[i],
    lines: diagram.network.lines_at(i),
    marker: markers[i],
    label: names[i],
  })
}

// A bend at a station is tight, so that it stays under the station's marker.
fn track_paths(work: Linework) -> List<Text> {
  platforms = Set.of(work.platforms.flat_map(points => points))
  work.strokes.map(stroke => paths.rounded(stroke.points, corner => if platforms.has(corner) {
    30
  } else {
    150
  }))
}
