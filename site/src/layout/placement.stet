// Suggests where the stations go, by simulated annealing: it tries moves at random, and takes fewer
// and fewer of those that make the map worse. The same seed always gives the same answer.
import random { Rng }
import ./dials { Dials }
import ./tidiness { Judge }
import ../rules/grid { Bounds, Point, compass }
import ../rules/sites { Wish }

const fresh_heat = 14.0
const tidying_heat = 1.0
const final_heat = 0.3

// What it costs to move a station that's already on the map, so that an edit disturbs few of them.
const upheaval_cost = 2.0

type Search {
  judge: Judge,
  routes: List<List<Int>>,
  // Where each station was before, if it was anywhere. Like `points`, it's counted in sites.
  homes: List<Wish?>,
  points: List<Point>,
  rng: Rng,
}

data Shift { station: Int, to: Point }

// `known` has an entry for each station, which is none if it has no place yet.
pub fn place(routes: [List<Int>], known: [Wish?], dials: Dials, seed: Int) -> List<Wish> {
  homes =
    known.map(wish => wish.map(it => Wish { ..it, point: Point(it.point.x / 2, it.point.y / 2) }))
  middle = Bounds.around(homes.filter_map(home => home?.point)).middle()
  var search = Search {
    judge: Judge(routes, known.size, middle, dials),
    routes: routes.filter(route => not route.is_empty()),
    points: homes.map(home => home?.point else middle),
    homes,
    rng: random.new(seed),
  }

  // A move takes longer on a larger map, so a very large one gets fewer for each station.
  moves = min(1500 * known.size, 4_000_000 / max(1, known.size))
  if 2 * known.count(wish => wish is none) > known.count(wish => wish?.is_pinned != true) {
    search.anneal(fresh_heat + dials.bend_cost(), moves)
  } else {
    search.anneal(tidying_heat, moves / 4)
  }

  List.filled_by(known.size, i => Wish {
    point: search.points[i].times(2),
    is_pinned: search.is_pinned(i),
  })
}

fn Search.is_pinned(self, station: Int) -> Bool { @homes[station]?.is_pinned else false }

fn Search.anneal(edit self, first_heat: F64, moves: Int) {
  for done in 0..moves {
    heat = first_heat * (final_heat / first_heat).pow(F64(done) / F64(moves))
    shifts = @random_move()
    @attempt(shifts, -heat * (1.0 - @rng.float()).ln())
  }
}

// Makes the shifts, and takes them back if they cost more than the allowance.
fn Search.attempt(edit self, shifts: [Shift], allowance: F64) {
  var way_back = List<Shift>(), change = 0.0
  for shift in shifts {
    if @is_pinned(shift.station) or @points[shift.station] == shift.to { continue }
    way_back.push(Shift { station: shift.station, to: @points[shift.station] })
    change -= @cost_at(shift.station)
    @points[shift.station] = shift.to
    change += @cost_at(shift.station)
  }

  if change <= allowance { return }
  for shift in reverse way_back { @points[shift.station] = shift.to }
}

fn Search.cost_at(self, station: Int) -> F64 {
  has_moved = @homes[station] is some(home) and home.point != @points[station]
  @judge.cost_at(@points, station) + (if has_moved { upheaval_cost } else { 0.0 })
}

// Moving one station of a straight run always bends it, so some moves take several stops along.
fn Search.random_move(edit self) -> List<Shift> {
  station = @rng.below(@points.size)
  step = compass[@rng.below(8)]
  neighbor = @rng.choice(@judge.neighbors(station)) else station
  match @rng.below(12) {
    0..=4 => [Shift { station, to: @points[station].plus(step.times(@rng.between(1, 2))) }]
    5..=8 => [Shift { station, to: @points[neighbor].plus(step.times(@rng.between(1, 2))) }]
    9 => [
      Shift { station, to: @points[neighbor] },
      Shift { station: neighbor, to: @points[station] },
    ]
    10 => @random_run().map(stop => Shift { station: stop, to: @points[stop].plus(step) })
    else => {
      run = @random_run()
      List.filled_by(run.size, i => Shift {
        station: run[i],
        to: @points[run[0]].plus(step.times(i)),
      })
    }
  }
}

// A few stops that follow each other on a line, in either direction.
fn Search.random_run(edit self) -> List<Int> {
  route = @routes[@rng.below(@routes.size)]
  size = min(route.size, @rng.between(2, 6))
  start = @rng.between(0, route.size - size)
  run = route[start..start + size]
  if @rng.chance(0.5) { run } else { run.reversed() }
}
