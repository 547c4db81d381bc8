// The page's state: the design, and the chart that grows from it.
import worker
import ./design { Design }
import ./drawing/chart { Chart }
import ./samples

pub var design = samples.maya()

// It lags behind the design while a new one grows, so it has its own copy of the lines.
pub var chart: Chart? = none

// Counts the maps that grew from scratch, each of which is drawn with a flourish.
pub var plantings = 0

var revision = 0
var grown_revision = -1
pub live is_growing = @grown_revision != @revision

task grow_chart {
  restart on @revision

  // Typing, or a dial that's still turning, gets a moment to finish.
  if @chart is not none { await sleep(120ms) }
  asked = copy @design
  grown = await worker.run(() => Chart(asked)) else Chart(asked)
  if not asked.is_settled and asked.spots.all(spot => spot.is_pinned) { @plantings += 1 }
  @design.settle(grown.diagram)
  @chart = grown
  @grown_revision = @revision
}

pub fn change(make_change: fn(edit Design)) {
  before = copy @design
  make_change(edit @design)
  if @design != before { @revision += 1 }
}
