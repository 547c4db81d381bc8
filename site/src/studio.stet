// The page's state: the design, and the chart that grows from it.
import storage
import worker
import extra/undo { History }
import widgets/toasts
import ./design { Design }
import ./drawing/chart { Chart, Station }
import ./editions
import ./kept_diagrams { KeptDiagrams }
import ./rules/diagram { Diagram }
import ./rules/grid { Point }
import ./rules/name_places { NamePlace }
import ./rules/spots { is_within_edge }
import ./samples
import ./typing { TypingRun }

live saved = storage.slot(
  "design",
  samples.maya(),
  from_text: editions.from_saved,
  to_text: editions.to_saved,
  on.outside_change: follow_other_tab(),
)

pub var design = @saved.value
pub var history = History<Design>.new(200)
pub var fresh_starts = 0
var busy_control: Text? = none

pub data Offer { design: Design, question: Text }

// Another map, until the person says whether it may replace their own.
pub var offered: Offer? = none

// The run of typing in a list of stops. Any other change ends it, and time doesn't.
var run: TypingRun? = none

// Only the tab that made a change saves its layout, or two tabs would keep interrupting each other.
var is_own_work = false

// It lags behind the design while a new one grows, so it has its own copy of the lines.
pub var chart: Chart? = none

var diagrams = KeptDiagrams()

// Counts the maps that grew from scratch, each of which is drawn with a flourish.
pub var plantings = 0

var revision = 0
var grown_revision = -1
pub live is_growing = @grown_revision != @revision

// Once it has caught up, the chart has the design's lines, its pinned stations are on their
// pins, and its moved names are where they were left.
tested claim if not @is_growing and @chart is some(shown) {
  shown.lines == @design.lines and every station in shown.stations {
    (if @design.spots.pin_of(station.key) is some(point) { station.site == point })
      and if @design.moved_names.get(station.key) is some(place) { station.label.place == place }
  }
}

task grow_chart {
  restart on @revision

  // Typing, or a dial that's still turning, gets a moment to finish.
  if @chart is not none { await sleep(120ms) }
  asked = copy @design
  kept = @diagrams.find(asked)
  grown = await worker.run(() => chart_of(asked, kept)) else chart_of(asked, kept)
  known = asked.spots.list()
  if known.size < grown.stations.size and known.all(spot => spot.is_pinned) { @plantings += 1 }

  @design.settle(grown.diagram)
  if @is_own_work { @saved.set(@design) }
  @diagrams.keep(@design, grown.diagram, @run?.start)
  @chart = grown
  @grown_revision = @revision
}

fn chart_of(asked: Design, kept: Diagram?) -> Chart {
  if kept is some(diagram) { Chart.of(diagram, asked) } else { Chart(asked) }
}

// Changes to the same `control` that come in quick succession are undone together.
pub fn change(make_change: fn(edit Design), control: Str? = none) {
  before = copy @design
  make_change(edit @design)
  if @design == before { return }
  if control is none or @busy_control != control { @history.record(before) }
  note_use(control.map(name => "{name}"))
  save_and_grow()
}

pub fn enter_stops(line: Int, text: Str, letter_row: Int?) {
  var next_run = @run
  change(
    (edit it) => typing.enter(edit it, edit next_run, line, text, letter_row),
    control: "stops {line}",
  )
  @run = next_run
}

pub fn end_run() { @run = none }

action note_use(control: Text?) {
  restart if running

  @busy_control = control
  await sleep(1s)
  @busy_control = none
}

fn save_and_grow() {
  @saved.set(@design)
  @run = none
  @is_own_work = true
  @revision += 1
}

fn follow_other_tab() {
  @design = @saved.value
  @history.clear()
  @busy_control = none
  @run = none
  @is_own_work = false
  @revision += 1
}

pub fn step_back() {
  @busy_control = none
  if @history.undo(edit @design) { save_and_grow() }
}

pub fn step_forward() {
  @busy_control = none
  if @history.redo(edit @design) { save_and_grow() }
}

// Only one map is saved, and Undo doesn't outlast a reload. So this asks before it replaces
// someone's own.
pub fn offer(other: Design, question: Text) {
  if other == @design or samples.is_untouched(@design) {
    start_from(other)
  } else {
    @offered = Offer { design: other, question }
  }
}

pub fn accept_offer() {
  accepted = @offered.take() else return
  start_from(accepted.design)
  toasts.show("Undo brings back the map that was here.")
}

pub fn decline_offer() { @offered = none }

fn start_from(other: Design) {
  change((edit it) => it = other)
  @fresh_starts += 1
}

pub fn pin(station: Station, site: Point) {
  if @design.can_pin(station.key, site) {
    change((edit it) => it.pin(station.key, site))
  } else if is_within_edge(site) {
    toasts.show("Another station is pinned there. Unpin it first.", kind: :warning)
  } else {
    toasts.show("That’s beyond the edge of the map.", kind: :warning)
  }
}

pub fn toggle_pin(station: Station) {
  if @design.is_pinned(station.key) {
    change((edit it) => it.unpin(station.key))
  } else {
    pin(station, station.site)
  }
}

pub fn move_name(station: Station, place: NamePlace) {
  change((edit it) => it.move_name(station.key, place))
}

pub fn put_back_name(station: Station) { change((edit it) => it.put_back_name(station.key)) }
