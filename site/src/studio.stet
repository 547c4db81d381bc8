// The page's state: the design, and the chart that grows from it.
import worker
import widgets/toasts
import ./design { Design, is_in_reach }
import ./drawing/chart { Chart, Station }
import ./rules/grid { Point }
import ./samples

pub var design = samples.maya()

// It lags behind the design while a new one grows, so it has its own copy of the lines.
pub var chart: Chart? = none

// Counts the maps that grew from scratch, each of which is drawn with a flourish.
pub var plantings = 0

var revision = 0
var grown_revision = -1
pub live is_growing = @grown_revision != @revision

task grow_chart {
  restart on @revision

  // Typing, or a dial that's still turning, gets a moment to finish.
  if @chart is not none { await sleep(120ms) }
  asked = copy @design
  grown = await worker.run(() => Chart(asked)) else Chart(asked)
  if asked.spots.size < grown.stations.size and asked.spots.all(spot => spot.is_pinned) {
    @plantings += 1
  }

  @design.settle(grown.diagram)
  @chart = grown
  @grown_revision = @revision
}

pub fn change(make_change: fn(edit Design)) {
  before = copy @design
  make_change(edit @design)
  if @design != before { @revision += 1 }
}

pub fn pin(station: Station, site: Point) {
  if @design.can_pin(station.key, site) {
    change((edit it) => it.pin(station.key, site))
  } else if is_in_reach(site) {
    toasts.show("Another station is pinned there. Unpin it first.", kind: :warning)
  } else {
    toasts.show("That’s beyond the edge of the map.", kind: :warning)
  }
}

pub fn toggle_pin(station: Station) {
  if @design.is_pinned(station.key) {
    change((edit it) => it.unpin(station.key))
  } else {
    pin(station, station.site)
  }
}
