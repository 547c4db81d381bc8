// Suggests each line's legs: short, with few bends and crossings, and beside other lines if it can.
import ./dials { Dials }
import ./yard { Yard }
import ../rules/grid { Point, compass }
import ../rules/track { Leg }

// Past this, a search gives up, and the rules' own detour is used.
const most_visits = 60_000

pub fn suggest_legs(routes: [List<Int>], stations: [Point], dials: Dials) -> List<List<Leg>> {
  var yard = Yard(stations, dials)
  var legs = List.filled(routes.size, List<Leg>())

  // The second pass lets the first lines make way for, or join, those that were laid after them.
  for _ in 0..2 {
    for line, route in routes {
      yard.take_up(line)
      legs[line] = route_line(edit yard, line, route.map(station => stations[station]))
    }
  }

  legs
}

// The headings on either side of a leg, if there are any, let it run smoothly through its stations.
data Trip { line: Int, from: Point, to: Point, heading_before: Int?, heading_after: Int? }

fn route_line(edit yard: Yard, line: Int, stops: [Point]) -> List<Leg> {
  var legs = List<Leg>()
  var heading_before: Int? = none
  for i in 1..stops.size {
    (from, to) = (stops[i - 1], stops[i])
    heading_after = stops.get(i + 1).map(next => to.heading_to(next))
    leg = cheapest_leg(yard, Trip { line, from, to, heading_before, heading_after })
    if not leg.is_empty() { yard.lay(line, [from] + leg + [to]) }
    heading_before = leg.last().map(last => last.heading_to(to))
    legs.push(leg)
  }

  legs
}

// `previous` is a position in the list of visits, whose first is the start.
data Visit { at: Point, heading: Int, cost: Int, previous: Int }
data Queued { estimate: Int, visit: Int }

fn is_sooner(a: Queued, b: Queued) -> Bool {
  a.estimate < b.estimate or (a.estimate == b.estimate and a.visit < b.visit)
}

// An A* search, over points and the headings that reach them. It's empty if no way was found.
fn cheapest_leg(yard: Yard, trip: Trip) -> Leg {
  var visits: List<Visit> = [
    Visit { at: trip.from, heading: trip.heading_before else 0, cost: 0, previous: 0 },
  ]
  var queue = Heap.of([Queued { estimate: 0, visit: 0 }], is_sooner)
  var done = Set<Int>()
  while done.size < most_visits {
    latest = (queue.pop(is_sooner) else break).visit
    visit = copy visits[latest]
    if visit.at == trip.to { return leg_before(visit, visits) }
    if not done.add(yard.index(visit.at) * 8 + visit.heading) { continue }

    for heading in 0..8 {
      if not yard.allows(visit.at, heading, trip.to) { continue }
      at = visit.at.plus(compass[heading])
      cost = visit.cost + onward_cost(yard, trip, visit, heading)
      estimate = cost + at.steps_to(trip.to) * yard.cheapest_step()
      queue.push(Queued { estimate, visit: visits.size }, is_sooner)
      visits.push(Visit { at, heading, cost, previous: latest })
    }
  }

  []
}

fn onward_cost(yard: Yard, trip: Trip, visit: Visit, heading: Int) -> Int {
  var cost = yard.step_cost(trip.line, visit.at, visit.heading, heading)
  if visit.at != trip.from or trip.heading_before is not none {
    cost += yard.turn_cost(visit.heading, heading)
  }

  if visit.at.plus(compass[heading]) == trip.to and trip.heading_after is some(after) {
    cost += yard.turn_cost(heading, after)
  }

  cost
}

fn leg_before(arrival: Visit, visits: [Visit]) -> Leg {
  var leg = List<Point>()
  var i = arrival.previous
  while i != 0 {
    leg.push(visits[i].at)
    i = visits[i].previous
  }

  leg.reversed()
}
