// Turns lists of named stops into numbered stations, and says which of them each line calls at.
import unicode

// Two stops are the same place if they have the same key, whatever their capitals, spacing and
// apostrophes. Pins are saved by key, so `Design.from_saved` has to follow any change here.
pub data Stop { name: Text, key: Text }

pub fn Stop.new(typed: Str) -> Stop {
  name = unicode.words(typed).join(" ")
  Stop { key: with_straight_apostrophes(unicode.name_key(name)), name }
}

// Phones and keyboards differ in which of these marks they type for an apostrophe.
pub fn with_straight_apostrophes(take text: Text) -> Text {
  for mark in ["’", "‘", "ʼ", "`", "´"] { text = text.replace(mark, "'") }

  text
}

// Reads one stop from each row that isn't blank.
pub fn typed_stops(text: Str) -> List<Stop> {
  text.lines().map(row => Stop(row)).filter(stop => not stop.key.is_blank())
}

// No train runs from a station to itself, so a stop that's typed twice running is one call.
pub fn read_stops(text: Str) -> List<Stop> {
  var stops = List<Stop>()
  for stop in typed_stops(text) {
    if stops.last()?.key != stop.key { stops.push(stop) }
  }

  stops
}

// A route lists the stations of one line in order, by their positions in `stations`.
pub type Network { pub readonly stations: List<Stop>, pub readonly routes: List<List<Int>> }
  claim have_distinct_keys(@stations)
  claim every route in @routes {
    every station in route { 0 <= station < @stations.size }
  }

spec fn have_distinct_keys(stations: [Stop]) -> Bool {
  every later in 0..stations.size {
    every earlier in 0..later { stations[earlier].key != stations[later].key }
  }
}

// The route's stations are exactly these stops, in this order.
pub spec fn spells(route: [Int], stations: [Stop], stops: [Stop]) -> Bool {
  route.size == stops.size and every i in 0..stops.size {
    0 <= route[i] < stations.size and stations[route[i]].key == stops[i].key
  }
}

pub fn Network.new(lines: [List<Stop>]) -> Network {
  claim result.routes.size == lines.size
  claim every i in 0..lines.size { spells(result.routes[i], result.stations, lines[i]) }

  var stations = List<Stop>(), routes = List<List<Int>>()
  for stops in lines { routes.push(add_route(edit stations, stops)) }

  Network { stations, routes }
}

fn add_route(edit stations: List<Stop>, stops: [Stop]) -> List<Int> {
  var route = List<Int>()
  for stop in stops {
    if stations.find_where(station => station.key == stop.key) is some(known) {
      route.push(known)
    } else {
      route.push(stations.size)
      stations.push(stop)
    }
  }

  route
}

pub fn Network.find(self, key: Str) -> Int? { @stations.find_where(station => station.key == key) }

// The lines that call at a station. It's an interchange if there are several.
pub fn Network.lines_at(self, station: Int) -> List<Int> {
  var lines = List<Int>()
  for line, route in @routes {
    if route.has(station) { lines.push(line) }
  }

  lines
}
