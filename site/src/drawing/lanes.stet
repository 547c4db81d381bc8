// Orders the lines that run side by side, so that they seldom cross. Two lines are followed until
// they part, and the one that leaves to the right would like the right-hand lane.
import ./runs { Run }
import ../rules/grid { Point, compass, turn }

// For each run, how many half lanes it lies to its own right of the grid line.
pub fn offsets_of(runs: [Run], stations: [Point]) -> List<Int> {
  all = List.filled_by(runs.size, i => i)
  beside = all.map(a => all.filter(b => a != b and runs[a].overlaps(runs[b], stations)))
  var offsets = Map<Int, Int>()
  for first in all {
    if offsets.has(first) { continue }
    order = best_order(bundle_of(first, beside), (a, b) => {
      if beside[a].has(b) { preference(runs, stations, offsets, a, b) } else { 0 }
    })

    lanes = pack(order, beside)
    last_lane = lanes.values().max() else 0
    for run, lane in lanes {
      offsets[run] = (2 * lane - last_lane) * (if runs[run].heading() < 4 { 1 } else { -1 })
    }
  }

  all.map(run => offsets.get(run) else panic("every run is in a bundle"))
}

// The run, those beside it, those beside them, and so on.
fn bundle_of(first: Int, beside: [List<Int>]) -> List<Int> {
  var bundle: List<Int> = [first]
  var seen = 0
  while seen < bundle.size {
    bundle.append(beside[bundle[seen]].filter(run => not bundle.has(run)))
    seen += 1
  }

  bundle
}

// From left to right. Each run in turn is taken out, and put back where it's happiest.
fn best_order(bundle: [Int], wants_right_of: fn(Int, Int) -> Int) -> List<Int> {
  var order = List<Int>()
  for _ in 0..3 {
    for run in bundle {
      order.retain(other => other != run)
      var best_place = 0, best_score = 0, score = 0
      for place, other in order {
        score += wants_right_of(run, other)
        if score >= best_score {
          best_place = place + 1
          best_score = score
        }
      }

      order.insert(best_place, run)
    }
  }

  order
}

// Numbers the lanes from the left. Runs that never meet can share one.
fn pack(order: [Int], beside: [List<Int>]) -> Map<Int, Int> {
  var lanes = Map<Int, Int>()
  for run in order {
    lanes[run] = (beside[run].filter_map(other => lanes.get(other)).max() else -1) + 1
  }

  // That can strand a run at the far left, so each then closes up to the next on its right.
  for run in reverse order {
    own = copy (lanes.get(run) else panic("every run has a lane"))
    next = beside[run].filter_map(other => lanes.get(other)).filter(lane => lane > own).min()
    if next is some(lane) { lanes[run] = lane - 1 }
  }

  lanes
}

// Positive if run a should be to the right of run b, facing along their axis.
fn preference(runs: [Run], stations: [Point], offsets: Map<Int, Int>, a: Int, b: Int) -> Int {
  sides = [runs[a].axis(), runs[a].axis() + 4].map(heading => {
    parting_side(runs, stations, offsets, Train { run: a, heading }, Train { run: b, heading })
  })

  sides[0] - sides[1]
}

// A train may go either way along its run.
data Train { run: Int, heading: Int }

fn Train.direction(self, runs: [Run]) -> Int {
  if runs[@run].heading() == @heading { 1 } else { -1 }
}

fn Train.next_bend(self, runs: [Run]) -> Point {
  if @direction(runs) == 1 { runs[@run].to } else { runs[@run].from }
}

// The train after its next bend. It's none at the end of the line, or where the line doubles back.
fn Train.turned(self, runs: [Run]) -> Train? {
  run = @run + @direction(runs)
  next = try runs.get(run)
  heading = if @direction(runs) == 1 { next.heading() } else { (next.heading() + 4) % 8 }
  if next.line != runs[@run].line or turn(@heading, heading) == 4 { return none }
  Train { run, heading }
}

// Positive if the first train should be on the right, and 0 if it makes no difference.
fn parting_side(
  runs: [Run],
  stations: [Point],
  offsets: Map<Int, Int>,
  first: Train,
  second: Train,
) -> Int {
  var a = first, b = second
  loop {
    heading = copy a.heading
    lead = a.next_bend(runs).minus(b.next_bend(runs)).dot(compass[heading])
    bend = if lead <= 0 { a.next_bend(runs) } else { b.next_bend(runs) }
    if lead <= 0 { a = a.turned(runs) else return 0 }
    if lead >= 0 { b = b.turned(runs) else return 0 }
    if a.heading != b.heading {
      // If the two have to cross, it's best done under a station's marker.
      weight = if stations.has(bend) { 1 } else { 2 }
      return weight * (turn(heading, a.heading) - turn(heading, b.heading)).clamp(-1, 1)
    }

    // An order that's already chosen counts most, so that lines don't swap as they round a bend.
    if offsets.get(a.run) is some(a_offset) and offsets.get(b.run) is some(b_offset) {
      return 3 * (a_offset * a.direction(runs) - b_offset * b.direction(runs)).clamp(-1, 1)
    }
  }
}
