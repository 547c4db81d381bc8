// The ground that the router works on: what stands at each point, and what a step there costs.
import ./dials { Dials }
import ../rules/grid { Bounds, Point, compass, turn }

const crossing_cost = 30
const doubling_back_cost = 40
const near_station_cost = 5

data Cell {
  is_station: Bool = false,
  stations_near: Int = 0,
  track_count: Int = 0,
  // For each heading, the lines that have track that way.
  lines: List<List<Int>> = List.filled(8, List<Int>()),
}

pub type Yard { bounds: Bounds, cells: List<Cell>, dials: Dials }

pub fn Yard.new(stations: [Point], dials: Dials) -> Yard {
  bounds = Bounds.around(stations).grown(2)
  cells = List.filled((bounds.width() + 1) * (bounds.height() + 1), Cell {})
  var yard = Yard { bounds, cells, dials }
  for station in stations {
    yard.cells[yard.index(station)].is_station = true
    for step in compass {
      yard.cells[yard.index(station.plus(step))].stations_near += 1
    }
  }

  yard
}

pub fn Yard.index(self, point: Point) -> Int {
  (point.y - @bounds.low.y) * (@bounds.width() + 1) + point.x - @bounds.low.x
}

pub fn Yard.lay(edit self, line: Int, points: [Point]) {
  for i in 1..points.size {
    for (from, to) in [(points[i - 1], points[i]), (points[i], points[i - 1])] {
      edit cell = @cells[@index(from)]
      cell.lines[from.heading_to(to)].push(line)
      cell.track_count += 1
    }
  }
}

pub fn Yard.take_up(edit self, line: Int) {
  for edit cell in @cells {
    if cell.track_count == 0 { continue }
    for edit lines in cell.lines { lines.retain(other => other != line) }
    cell.track_count = cell.lines.sum(lines => lines.size)
  }
}

// Only the diagonals that run through sites are used. The others would shave a station's corner.
pub fn Yard.allows(self, from: Point, heading: Int, goal: Point) -> Bool {
  if heading % 2 == 1 and (from.x + from.y) % 2 != 0 { return false }
  to = from.plus(compass[heading])
  to == goal or (@bounds.has(to) and not @cells[@index(to)].is_station)
}

pub fn Yard.turn_cost(self, from: Int, to: Int) -> Int {
  [0, 2, 5, 12, 18][turn(from, to).abs()] * (2 + @dials.straightness)
}

// No step costs less than this, which lets the search guess how much is still to pay.
pub fn Yard.cheapest_step(self) -> Int { min(@dials.shared_percent(), 100) / 10 }

// The cost of a step that way, for a train that reached `from` on the heading `arrived`.
pub fn Yard.step_cost(self, line: Int, from: Point, arrived: Int, heading: Int) -> Int {
  cell = @cells[@index(from)]
  length = if heading % 2 == 0 { 10 } else { 14 }
  crowding = cell.stations_near * near_station_cost
  beside = cell.lines[heading]
  if beside.has(line) { return length + crowding + doubling_back_cost }
  if not beside.is_empty() { return (length + crowding) * @dials.shared_percent() / 100 }

  came_alone = cell.lines[(arrived + 4) % 8].is_empty()
  crosses = came_alone and cell.track_count > 0 and not cell.is_station
  length + crowding + (if crosses { crossing_cost } else { 0 })
}
