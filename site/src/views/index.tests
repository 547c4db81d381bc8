import test_tabs { css }
import ../testing/acting { type_stops }
import ../testing/opening { open_crossroads, open_from_scratch, open_homes }
import ../testing/reading { years_under }

with test_tabs

test "the index has each stop once, from A to Z, with its zone, square and lines" {
  tab = open_crossroads()
  expect tab.texts(css(".index .stop")) == ["Attic", "bus", "École", "Eden", "Hub", "Pier", "Zoo"]
  expect tab.texts(css(".index small")) == [1, 1, 1, 3, 1, 2, 3].map(zone => "Zone {zone}")

  // Zone 3 starts 7 steps above and left of Hub, and the frame half a step further. A square is 4.
  expect tab.texts(css(".squares text")) == ["1", "2", "3", "4", "A", "B", "C"]
  expect tab.texts(css(".index b")) == ["B2", "B3", "B2", "C2", "B2", "B3", "B4"]
  expect tab.texts(css(".index li:has([aria-label=Jobs]) .stop")) == ["École", "Eden", "Hub"]
  expect tab.texts(css(".index .interchange")) == ["Hub"]
}

test "picking a stop finds it on the map" {
  tab = open_crossroads()
  tab.click(css(".index .stop", text: "Pier"))
  expect tab.is_focused(css("#map [aria-label=Pier]"))
}

test "a name is one interchange, whatever its style of apostrophe" {
  tab = open_from_scratch()
  type_stops(tab, "Class of '99, Leeds")
  for stops in ["Class of ‘99, York", "CLASS OF ´99, Hull"] {
    tab.click("Add a line")
    type_stops(tab, stops)
  }

  expect tab.texts(css(".figures li"))[..2] == ["4 stations", "1 interchange"]
  expect tab.texts(css(".index .stop")) == ["Class of '99", "Hull", "Leeds", "York"]
  expect tab.count(css(".index li:first-child [role=img]")) == 3
}

test "what can't be seen in a pasted name makes no second station, and no nameless one" {
  tab = open_from_scratch()
  type_stops(tab, "Leeds, \u{200e}, York")
  tab.click("Add a line")
  type_stops(tab, "Leeds\u{200b}, Hull, \u{200e}, \u{202a}York\u{202c}")
  expect tab.texts(css(".index .stop")) == ["Hull", "Leeds", "York"]
  expect tab.texts(css(".index .interchange")) == ["Leeds", "York"]
}

test "letters with strokes and numbers are in their places, in the index and the other stops" {
  tab = open_from_scratch()
  type_stops(tab, "Zürich, Łódź, Flat 10, Ørsted, Leeds, Flat 9, École, Paris, Đà Nẵng")
  expected = "Đà Nẵng, École, Flat 9, Flat 10, Leeds, Łódź, Ørsted, Paris, Zürich"
  expect tab.texts(css(".index .stop")).join(", ") == expected

  tab.click("Add a line")
  tab.press_in("Add a stop from another line", "down")
  expect tab.texts(css("[role=option]")).join(", ") == expected
}

test "a name is one interchange, whatever its style of quotes or dashes" {
  tab = open_from_scratch()
  type_stops(tab, `"The Shed", Stoke-on-Trent, Izmir`)
  tab.click("Add a line")
  type_stops(tab, "“The Shed”, Stoke–on—Trent, İzmir, The Shed")
  expect tab.texts(css(".figures li"))[..2] == ["5 stations", "2 interchanges"]
  expect tab.texts(css(".index .interchange")) == [`"The Shed"`, "Stoke-on-Trent"]
}

test "a long name is cut short on the map, and whole in the index" {
  name = "The Royal Northern College of Music and Dramatic Arts Club"
  tab = open_homes("Leeds, {name} (1980-1990), Bath")
  expect tab.texts(css("#map [aria-label='{name}'] .name tspan")).join(" ")
    == "The Royal Northern College of Music and Dramati…"
  expect years_under(tab, name) == ["1980–1990"]
  expect tab.texts(css(".index li:last-child :is(.stop, .years)")) == [name, "1980–1990"]
}

test "a map has a fourth zone from 45 stations, and the index has a stop in each zone" {
  set_time_limit(120s)
  (stop_count, zone_count) = each((44, 3), (45, 4))
  tab = open_homes(List.filled_by(stop_count, i => "Stop {i + 1}").join(", "))
  numbers = List.filled_by(zone_count, i => "{i + 1}")
  expect tab.count(css(".zone")) == zone_count
    and tab.texts(css(".zone-number")).sorted() == numbers
  expect Set.of(tab.texts(css(".index small"))) == Set.of(numbers.map(it => "Zone {it}"))
}
