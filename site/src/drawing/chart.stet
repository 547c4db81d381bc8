// Everything that the views draw, worked out once from a design.
import ./markers { Marker }
import ./paths
import ./strokes { Linework, step }
import ../design { Design, Line }
import ../rules/diagram { Diagram }
import ../rules/grid { Bounds, Point }

pub data Station { key key: Text, name: Text, site: Point, lines: List<Int>, marker: Marker }

pub data Chart {
  diagram: Diagram,
  lines: List<Line>,
  // An SVG path for each line.
  tracks: List<Text>,
  track_width: Int,
  stations: List<Station>,
  // The part of the paper that's shown.
  frame: Bounds,
}

pub fn Chart.new(design: Design) -> Chart {
  diagram = design.grow()
  work = Linework(diagram.tracks, diagram.sites.points)
  stations = List.filled_by(diagram.sites.points.size, i => station_of(diagram, work, i))
  corners =
    work.strokes.flat_map(stroke => stroke.points) + stations.flat_map(it => it.marker.corners)
  Chart {
    lines: design.lines,
    tracks: track_paths(work),
    track_width: work.width,
    frame: Bounds.around(corners).grown(step),
    stations,
    diagram,
  }
}

fn station_of(diagram: Diagram, work: Linework, i: Int) -> Station {
  stop = diagram.network.stations[i]
  site = diagram.sites.points[i]
  lines = diagram.network.lines_at(i)

  // A line with only one stop has no track, and so no platform.
  var platforms = work.platforms[i]
  if platforms.is_empty() { platforms.push(site.times(step)) }
  Station { key: stop.key, name: stop.name, site, marker: Marker(platforms, lines.size > 1), lines }
}

// A bend at a station is tight, so that it stays under the station's marker.
fn track_paths(work: Linework) -> List<Text> {
  platforms = Set.of(work.platforms.flat_map(points => points))
  work.strokes.map(stroke => paths.rounded(stroke.points, corner => if platforms.has(corner) {
    30
  } else {
    150
  }))
}
