// The numbers that show what the dials have done.
import ./chart { Chart }
import ./runs { runs_of }
import ../rules/grid { Bounds }

// `across` and `down` count the columns and rows of sites that the stations span.
pub data Figures { stations: Int, interchanges: Int, bends: Int, across: Int, down: Int }

pub fn Figures.new(chart: Chart) -> Figures {
  bounds = Bounds.around(chart.diagram.sites.points)
  first = min(1, chart.stations.size)
  Figures {
    stations: chart.stations.size,
    interchanges: chart.stations.count(station => station.is_interchange),
    bends: chart.diagram.tracks.sum(track => max(0, runs_of(0, track).size - 1)),
    across: first + bounds.width() / 2,
    down: first + bounds.height() / 2,
  }
}
