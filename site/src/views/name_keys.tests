// Moving names with the keys, and putting them back.
import test_tabs { BrowserTab, css, wait }
import ../design { Design }
import ../rules/grid { Point }
import ../samples
import ../testing/acting { type_stops }
import ../testing/opening { open_design, open_three_homes }
import ../testing/reading {
  drawn_network, drawn_station, expect_name_at, led_names, name_middle, number_of, pinned_names,
}

with test_tabs

fn nudge(tab: BrowserTab, name: Str, arrow: Str, times: Int) {
  for _ in 0..times { tab.press_in(name, "shift+{arrow}") }

  wait(1s)
}

// The square whose letter and number, in the margins, are nearest to a station.
fn square_of(tab: BrowserTab, name: Str) -> Text {
  at = drawn_station(tab, name)
  var row: (F64, Text) = (1e9, ""), column: (F64, Text) = (1e9, "")
  for i, words in tab.texts(css("#map .squares text")) {
    selector = "#map .squares text:nth-of-type({i + 1})"
    if words.to_int() is none {
      row = min(row, ((number_of(tab, selector, "y") - 45.0 - at.y).abs(), words))
    } else {
      column = min(column, ((number_of(tab, selector, "x") - at.x).abs(), words))
    }
  }

  row.1 + column.1
}

test "Shift and an arrow moves a name up to three blocks, the sheet grows, and Delete puts it back" {
  set_time_limit(120s)
  tab = open_three_homes()
  (network, home) = (drawn_network(tab), name_middle(tab, "Bath"))
  nudge(tab, "Bath", "right", 8)
  expect name_middle(tab, "Bath") == (home.0 + 1.0, home.1) and drawn_network(tab) == network
  nudge(tab, "Bath", "right", 30)
  expect name_middle(tab, "Bath") == (6.0, home.1) and led_names(tab) == ["Bath"]
  expect tab.texts(css(".index b")) == ["Bath", "Leeds", "York"].map(name => square_of(tab, name))

  tab.click("Poster")
  for svg in ["#map", "#poster svg"] {
    sheet = tab.bounding_box(css("{svg} .squares > :last-child"))
    for name in tab.bounding_boxes(css("{svg} .name")) {
      expect sheet.x < name.x and name.x + name.width < sheet.x + sheet.width
    }
  }

  tab.click("Close")
  tab.press_in("Bath", "delete")
  wait(1s)
  expect name_middle(tab, "Bath") == home and led_names(tab) == []
  expect drawn_network(tab) == network and tab.count(css(".pin")) == 3
}

test "each arrow moves a name its own way, and one button puts every name back" {
  tab = open_three_homes()
  expect tab.has_text(css(".readout"), "To put it back, drop it on its marker or press Delete.")
  (leeds, york) = (name_middle(tab, "Leeds"), name_middle(tab, "York"))
  for (arrow, times) in [("up", 6), ("left", 4), ("down", 2)] { nudge(tab, "Leeds", arrow, times) }

  expect name_middle(tab, "Leeds").0 == leeds.0 - 0.5
  expect (name_middle(tab, "Leeds").1 - leeds.1 + 0.5).abs() < 1e-9
  nudge(tab, "York", "up", 1)
  tab.click("Put back 2 names")
  wait(1s)
  expect (name_middle(tab, "Leeds"), name_middle(tab, "York")) == (leeds, york)
  expect not tab.has_text(css(".readout"), "Put back")
}

test "moving a name moves no station, even on a map that runs over the edge" {
  set_time_limit(120s)
  stops = List.filled_by(12, i => "Stop {i}")
  var design = Design { lines: [samples.line("", :red, stops.join("\n"))] }
  design.pin("stop 5", Point(100, 100))
  tab = open_design(design)
  expect stops.any(stop => max(drawn_station(tab, stop).x, drawn_station(tab, stop).y) > 40_400.0)
  network = drawn_network(tab)
  for _ in 0..3 {
    nudge(tab, "Stop 5", "up", 1)
    expect drawn_network(tab) == network
  }
}

test "a moved name keeps its rows, even where one would do, and when it becomes an interchange" {
  tab = open_three_homes()
  type_stops(tab, "Leeds, Old Town Hall York, Bath")
  rows = css("[aria-label='Old Town Hall York'] tspan")
  before = tab.texts(rows)
  nudge(tab, "Old Town Hall York", "up", 12)
  middle = name_middle(tab, "Old Town Hall York")
  expect before.size == 2 and tab.texts(rows) == before
  tab.click("Add a line")
  type_stops(tab, "Bath, Old Town Hall York")
  expect tab.texts(rows) == before and name_middle(tab, "Old Town Hall York") == middle
}

test "each Shift and arrow is one Undo, Backspace puts a name back, and the space bar unpins" {
  tab = open_three_homes()
  (x, y) = name_middle(tab, "York")
  nudge(tab, "York", "up", 3)
  tab.click("Undo")
  wait(1s)
  expect_name_at(tab, "York", (x, y - 0.25))

  tab.press_in("York", "backspace")
  wait(1s)
  expect name_middle(tab, "York") == (x, y) and pinned_names(tab) == ["Leeds", "York", "Bath"]
  tab.press_in("York", "space")
  wait(1s)
  expect pinned_names(tab) == ["Leeds", "Bath"]
}
