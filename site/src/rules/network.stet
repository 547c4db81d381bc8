// Turns lists of named stops into numbered stations, and says which of them each line calls at.
import unicode
import ./invisibles { controls_as_spaces, looks_blank, without_invisibles }
import ./punctuation { are_alike, with_plain_marks }
import ./years { Dated }

// Two stops are the same place if they have the same key, whatever their capitals, spacing,
// invisible marks and style of quotes or dashes. Pins and moved names are saved by key, so a change
// here needs one in editions.stet too.
pub data Stop { name: Text, key: Text }

// A row's year is no part of its stop, so the network is the same without it.
pub fn Stop.new(row: Str) -> Stop { Stop.named(Dated(row).name) }

pub fn Stop.named(typed: Str) -> Stop {
  Stop { key: with_plain_marks(folded(typed)), name: single_spaced(typed) }
}

fn single_spaced(text: Str) -> Text { unicode.words(controls_as_spaces(text)).join(" ") }

// A name without its capitals, extra spaces and invisible marks. It's spaced first too, since a
// byte order mark is shown as a space.
fn folded(typed: Str) -> Text {
  unicode.name_key(single_spaced(without_invisibles(single_spaced(typed))))
}

// Two rows match just when their names have the same letters, counting all apostrophes as one mark,
// the double quotes as another, and the dashes as a third.
pub proof fn names_match_letter_for_letter(first: Str, second: Str) {
  spec a = utf8_chars(folded(Dated(first).name))
  spec b = utf8_chars(folded(Dated(second).name))
  claim (Stop(first).key == Stop(second).key)
    == (a.size == b.size and every i in 0..a.size { are_alike(a[i], b[i]) })

  spec first_key = Stop(first).key
  spec second_key = Stop(second).key

  // Texts that have the same letters have the same bytes.
  unicode.utf8_round_trips_text(first_key)
  unicode.utf8_round_trips_text(second_key)
  prove (first_key == second_key) == (utf8_chars(first_key) == utf8_chars(second_key))
}

// Reads one stop from each row that isn't blank.
pub fn typed_stops(text: Str) -> List<Stop> {
  spec rows = text.lines().filter(row => not looks_blank(row))
  claim result.size == rows.size and every i, row in rows { result[i] == Stop(row) }

  text.lines().filter(row => not looks_blank(row)).map(row => Stop(row))
}

// Some row of the text has a name with this key.
pub spec fn lists(text: Str, key: Str) -> Bool {
  any row in text.lines() { not looks_blank(row) and Stop(row).key == key }
}

spec fn without_repeats(stops: [Stop]) -> [Stop] {
  last = stops.last() else return []
  earlier = stops[..stops.size - 1]
  without_repeats(earlier) + if earlier.last()?.key == last.key { [] } else { [last] }
}

// No train runs from a station to itself, so a stop that's typed twice running is one call.
pub fn read_stops(text: Str) -> List<Stop> {
  claim result == without_repeats(typed_stops(text))
  claim every i in 1..result.size { result[i - 1].key != result[i].key }

  // No typed name is lost, and none is invented.
  claim every key: Text {
    lists(text, key) == any stop in result { stop.key == key }
  }

  var stops = List<Stop>()
  typed = typed_stops(text)
  for i, stop in typed {
    invariant stops == without_repeats(typed[..i]) and stops.last()?.key == typed[..i].last()?.key
    invariant every j in 0..i {
      any kept in stops { kept.key == typed[j].key }
    }

    if stops.last()?.key != stop.key { stops.push(stop) }
  }

  stops
}

// A route lists the stations of one line in order, by their positions in `stations`.
pub type Network { pub readonly stations: List<Stop>, pub readonly routes: List<List<Int>> }
  claim have_distinct_keys(@stations)
  claim every route in @routes {
    every station in route { 0 <= station < @stations.size }
  }

spec fn have_distinct_keys(stations: [Stop]) -> Bool {
  every later in 0..stations.size {
    every earlier in 0..later { stations[earlier].key != stations[later].key }
  }
}

// The route's stations are exactly these stops, in this order.
pub spec fn spells(route: [Int], stations: [Stop], stops: [Stop]) -> Bool {
  route.size == stops.size and every i in 0..stops.size {
    0 <= route[i] < stations.size and stations[route[i]].key == stops[i].key
  }
}

pub fn Network.new(lines: [List<Stop>]) -> Network {
  claim result.routes.size == lines.size
  claim every i in 0..lines.size { spells(result.routes[i], result.stations, lines[i]) }

  // There's no station but those that were listed.
  claim every station in result.stations {
    any stops in lines { stops.has(station) }
  }

  var stations = List<Stop>(), routes = List<List<Int>>()
  for stops in lines { routes.push(add_route(edit stations, stops)) }

  Network { stations, routes }
}

fn add_route(edit stations: List<Stop>, stops: [Stop]) -> List<Int> {
  var route = List<Int>()
  for stop in stops {
    if stations.find_where(station => station.key == stop.key) is some(known) {
      route.push(known)
    } else {
      route.push(stations.size)
      stations.push(stop)
    }
  }

  route
}

pub fn Network.find(self, key: Str) -> Int? { @stations.find_where(station => station.key == key) }

// The lines that call at a station.
pub fn Network.lines_at(self, station: Int) -> List<Int> {
  claim result == range_list(0, @routes.size).filter(line => @routes[line].has(station))

  var lines = List<Int>()
  for line, route in @routes {
    if route.has(station) { lines.push(line) }
  }

  lines
}

// Several lines call there. One that comes back to a station doesn't make it an interchange.
pub fn Network.is_interchange(self, station: Int) -> Bool {
  @routes.count(route => route.has(station)) > 1
}
