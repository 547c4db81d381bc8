// Suggests where the stations go, by simulated annealing: it tries moves at random, and takes fewer
// and fewer of those that make the map worse. The same seed always gives the same answer.
import random { Rng }
import ./dials { Dials }
import ./springs
import ./tidiness { Judge }
import ../rules/grid { Bounds, Point, compass }

const draft_count = 5
const drafting_heat = 3.0
const tidying_heat = 1.0
const final_heat = 0.3

// What it costs to move a station that's already on the map, so that an edit disturbs few of them.
const upheaval_cost = 2.0

// For each station, where it stood before, if anywhere, and its pin, if it has one.
pub data Footing { homes: List<Point?>, pins: List<Point?> }

// Its points are counted in sites, each of which is two steps of the grid from the next.
type Search {
  judge: Judge,
  routes: List<List<Int>>,
  footing: Footing,
  points: List<Point>,
  rng: Rng,
}

data Shift { station: Int, to: Point }

export fn place(routes: [List<Int>], on_grid: Footing, dials: Dials, seed: Int) -> List<Point> {
  footing = Footing { homes: in_sites(on_grid.homes), pins: in_sites(on_grid.pins) }
  running = routes.filter(route => not route.is_empty())

  // A move takes longer on a larger map, so a very large one gets fewer for each station.
  count = footing.homes.size
  moves = min(250 * count, 1_000_000 / max(1, count))
  is_mostly_new =
    2 * footing.homes.count(home => home is none) > footing.pins.count(pin => pin is none)
  var search = if is_mostly_new {
    best_draft(running, footing, dials, seed, moves)
  } else {
    with_newcomers_seated(running, footing, dials, seed, moves)
  }

  search.anneal(tidying_heat, moves)
  search.points.map(point => point.times(2))
}

fn in_sites(points: [Point?]) -> List<Point?> {
  points.map(point => point.map(it => Point(it.x / 2, it.y / 2)))
}

// The other stations are held still meanwhile, or they'd be shoved aside to no purpose.
fn with_newcomers_seated(
  routes: [List<Int>],
  footing: Footing,
  dials: Dials,
  seed: Int,
  moves: Int,
) -> Search {
  homes = footing.homes
  middle = Bounds.around(homes.filter_map(home => home)).middle()
  held = Footing { homes, pins: homes }
  var search = Search(routes, held, homes.map(home => home else middle), dials, random.new(seed))
  search.anneal(drafting_heat, moves)
  search.footing = footing
  search
}

fn best_draft(
  routes: [List<Int>],
  footing: Footing,
  dials: Dials,
  seed: Int,
  moves: Int,
) -> Search {
  drafts = List.filled_by(draft_count, draft => {
    var rng = random.stream(seed, draft)
    sketch = springs.sketch(routes, footing.homes.size, dials.spacing(), edit rng)
    var search = Search(routes, footing, fitted_to_pins(sketch, footing), dials, rng)
    search.anneal(drafting_heat + 0.6 * dials.bend_cost(), moves)
    search
  })

  drafts.min_by(draft => draft.untidiness()) else panic("there are several drafts")
}

// Flips and slides a sketch so that its pinned stations have least far to go, and then moves them.
fn fitted_to_pins(sketch: [Point], footing: Footing) -> List<Point> {
  var pins = List<Shift>()
  for station, pin in footing.pins {
    if pin is some(to) { pins.push(Shift { station, to }) }
  }

  target = Bounds.around(pins.map(pin => pin.to)).middle()
  fits = [Point(1, 1), Point(1, -1), Point(-1, 1), Point(-1, -1)].map(flip => {
    flipped = sketch.map(point => Point(point.x * flip.x, point.y * flip.y))
    slide = target.minus(Bounds.around(pins.map(pin => flipped[pin.station])).middle())
    flipped.map(point => point.plus(slide))
  })

  var best = fits.min_by(points => pins.sum(pin => pin.to.steps_to(points[pin.station])))
    else panic("there are four flips")
  for pin in pins { best[pin.station] = pin.to }

  best
}

fn Search.new(
  routes: [List<Int>],
  footing: Footing,
  points: [Point],
  dials: Dials,
  rng: Rng,
) -> Search {
  judge = Judge(routes, points.size, Bounds.around(points).middle(), dials)
  Search { judge, routes, footing, points, rng }
}

fn Search.untidiness(self) -> Int {
  List
    .filled_by(@points.size, station => @cost_at(station))
    .sum()
    .to_int_clamped(0, Int.max_value())
}

fn Search.is_pinned(self, station: Int) -> Bool { @footing.pins[station] is not none }

fn Search.anneal(edit self, first_heat: F64, moves: Int) {
  for done in 0..moves {
    heat = first_heat * (final_heat / first_heat).pow(F64(done) / F64(moves))
    shifts = @random_move()
    @attempt(shifts, -heat * (1.0 - @rng.float()).ln())
  }
}

// Makes the shifts, and takes them back if they cost more than the allowance.
fn Search.attempt(edit self, shifts: [Shift], allowance: F64) {
  var way_back = List<Shift>(), change = 0.0
  for shift in shifts {
    if @is_pinned(shift.station) or @points[shift.station] == shift.to { continue }
    way_back.push(Shift { station: shift.station, to: @points[shift.station] })
    change -= @cost_at(shift.station)
    @points[shift.station] = shift.to
    change += @cost_at(shift.station)
  }

  if change <= allowance { return }
  for shift in reverse way_back { @points[shift.station] = shift.to }
}

fn Search.cost_at(self, station: Int) -> F64 {
  has_moved = @footing.homes[station] is some(home) and home != @points[station]
  @judge.cost_at(@points, station) + (if has_moved { upheaval_cost } else { 0.0 })
}

// Moving one station of a straight run always bends it, so some moves take several stops along.
fn Search.random_move(edit self) -> List<Shift> {
  station = @rng.below(@points.size)
  step = compass[@rng.below(8)]
  neighbor = @rng.choice(@judge.neighbors(station)) else station
  match @rng.below(12) {
    0..=4 => [Shift { station, to: @points[station].plus(step.times(@rng.between(1, 2))) }]
    5..=8 => [Shift { station, to: @points[neighbor].plus(step.times(@rng.between(1, 2))) }]
    9 => [
      Shift { station, to: @points[neighbor] },
      Shift { station: neighbor, to: @points[station] },
    ]
    10 => @random_run().map(stop => Shift { station: stop, to: @points[stop].plus(step) })
    else => {
      run = @random_run()
      List.filled_by(run.size, i => Shift {
        station: run[i],
        to: @points[run[0]].plus(step.times(i)),
      })
    }
  }
}

// A few stops that follow each other on a line, in either direction.
fn Search.random_run(edit self) -> List<Int> {
  route = @routes[@rng.below(@routes.size)]
  size = min(route.size, @rng.between(2, 6))
  start = @rng.between(0, route.size - size)
  run = route[start..start + size]
  if @rng.chance(0.5) { run } else { run.reversed() }
}
