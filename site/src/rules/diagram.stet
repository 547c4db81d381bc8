// A network on the grid. The page draws nothing else, so these claims are the brief's rules.
import ./grid { Point }
import ./network { Network }
import ./sites { Sites }
import ./track { Leg, follows, is_unbroken, lay }

pub type Diagram {
  pub readonly network: Network,
  pub readonly sites: Sites,
  pub readonly tracks: List<List<Point>>,
}
  claim @sites.points.size == @network.stations.size and @tracks.size == @network.routes.size
  // Track runs only horizontally, vertically or at forty-five degrees.
  claim every line in 0..@tracks.size { is_unbroken(@tracks[line]) }
  // Every line visits exactly its listed stops, in order.
  claim every line in 0..@tracks.size {
    follows(@tracks[line], @network.routes[line], @sites.points)
  }

pub fn Diagram.new(take network: Network, take sites: Sites, suggested: [List<Leg>]) -> Diagram {
  require sites.points.size == network.stations.size and suggested.size == network.routes.size
  claim identical(result.network, network) and identical(result.sites, sites)

  var tracks = List<List<Point>>()
  for line, route in network.routes { tracks.push(lay(route, sites, suggested[line])) }

  Diagram { network, sites, tracks }
}

// A line's track reaches each of its stations, and has some length if there are several.
pub proof fn calls_at_its_stations(diagram: Diagram, line: Int, station: Int) {
  require 0 <= line < diagram.tracks.size and diagram.network.routes[line].has(station)
  claim diagram.tracks[line].has(diagram.sites.points[station])
  claim diagram.tracks[line].size >= diagram.network.routes[line].size
}

// A line never passes through a station that it doesn't serve.
pub proof fn passes_only_its_own_stations(diagram: Diagram, line: Int, station: Int) {
  require 0 <= line < diagram.tracks.size and 0 <= station < diagram.sites.points.size
  require diagram.tracks[line].has(diagram.sites.points[station])
  claim diagram.network.routes[line].has(station)
}
