import test_tabs { BrowserTab, css, wait }
import ./testing/acting { stops_field, type_stops }
import ./testing/opening { link_to, maya_lines, open_from_scratch, open_studio }
import ./testing/reading { drawn_track, expect_drawn }

with test_tabs

test "a map made from scratch is the same after a reload" {
  tab = open_from_scratch()
  wait(1s)
  expect tab.is_visible("No stations yet. Type a few stops, and the first line will open here.")
  expect tab.texts(css(".figures li"))
    == ["0 stations", "0 interchanges", "0 bends", "0 × 0 blocks"]

  type_stops(tab, "Cork, Oslo, Rome, Cork, Lima")
  tab.press_in("Oslo", "up")
  wait(1s)
  before = drawn_track(tab, 1)
  tab.reload()
  wait(1s)
  expect_drawn(tab, ["Cork, Oslo, Rome, Cork, Lima"])
  expect drawn_track(tab, 1) == before and tab.count(css(".pin")) == 1
}

test "a burst of typing is one step, and undoing it brings back the very same map" {
  tab = open_studio()
  before = drawn_track(tab, 1)
  expect tab.is_disabled("Undo")
  type_stops(tab, "Leeds, Hull")
  tab.click("Undo")
  wait(1s)
  expect drawn_track(tab, 1) == before and tab.is_disabled("Undo")
  tab.press("ctrl+shift+z")
  wait(1s)
  expect_drawn(tab, ["Leeds, Hull"] + maya_lines[1..])
}

test "a new map can be undone, even before it has grown" {
  tab = open_studio()
  tab.click("Edit Adventures")
  tab.click("New map")
  tab.click("Sample: Biscuit’s Metro")
  expect tab.value("Line name") == "Walkies"
  tab.click("Undo")
  wait(1s)
  expect_drawn(tab, maya_lines)
}

test "a second tab follows along, and can't undo the first's work" {
  (first, second) = (open_studio(), open_studio())
  second.type("Title", "Hers")
  wait(1s)
  first.click("Regrow")
  wait(1s)
  expect first.value("Title") == "Hers" and drawn_track(second, 1) == drawn_track(first, 1)
  expect second.is_disabled("Undo") and not first.is_disabled("Undo")
}

test "the page still works when what's saved is damaged, and storage is full" {
  tab = open_studio()
  tab.store(:local, "design", `{"dials": {"compactness": 99}}`)
  tab.reload()
  tab.set_storage_full(true)
  type_stops(tab, "Leeds, Hull")
  expect_drawn(tab, ["Leeds, Hull"] + maya_lines[1..])
}

test "a look at a sample doesn't cost someone their own map" {
  tab = open_studio()
  type_stops(tab, "Cork, Oslo")
  tab.click("New map")
  tab.click("Sample: Biscuit’s Metro")
  wait(1s)
  tab.reload()
  wait(1s)
  expect tab.value(stops_field) == "Cork\nOslo"
}

type Work =
  | title
  | dedication
  | river
  | line_name
  | ink
  | stops
  | new_line
  | dial
  | regrow
  | pin
  | moved_name

fn Work.make(self, tab: BrowserTab) {
  match self {
    :title => tab.type("Title", "Mine")
    :dedication => tab.type("Dedication", "Mine")
    :river => tab.type("The river’s name", "Mine")
    :line_name => tab.type("Line name", "Mine")
    :ink => tab.click("Teal")
    :stops => type_stops(tab, "Mine")
    :new_line => tab.click("Add a line")
    :dial => tab.type("Bundled", "2")
    :regrow => tab.click("Regrow")
    :pin => tab.press_in("Leeds", "enter")
    :moved_name => tab.press_in("Lisbon", "shift+up")
  }

  wait(1s)
}

// Tries the link, and then each item of the New map menu.
fn ask_for_another_map(tab: BrowserTab, way: Int) {
  if way == 0 {
    tab.visit(link_to(`{"title": "Theirs"}`))
  } else {
    tab.click("New map")
    tab.click(tab.texts(css("[role=menuitem]"))[way - 1])
  }

  wait(1s)
}

const way_count = 5

test "whatever someone has changed, no other map replaces it until they agree" {
  set_time_limit(120s)
  tab = open_studio()
  each(Work.all).make(tab)
  own = tab.stored(:local, "design")
  for way in 0..way_count {
    ask_for_another_map(tab, way)
    expect tab.stored(:local, "design") == own
    tab.click("Keep mine")
    wait(1s)
    expect tab.stored(:local, "design") == own
  }

  tab.click("New map")
  expect own is not none and tab.count(css("[role=menuitem]")) == way_count - 1
}

test "a map that's replaced by agreement comes back with Undo" {
  set_time_limit(120s)
  tab = open_studio()
  Work.title.make(tab)
  ask_for_another_map(tab, each(0..way_count))
  tab.click("Open it")
  expect tab.value("Title") != "Mine"
  tab.click("Undo")
  expect tab.value("Title") == "Mine"
}
