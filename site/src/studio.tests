import test_tabs { css, wait }
import ./reading { drawn_track, expect_drawn, maya_lines, open_studio, type_stops }

with test_tabs

test "a map made from scratch is the same after a reload" {
  tab = open_studio()
  tab.click("New map")
  tab.click("Start from scratch")
  wait(1s)
  expect tab.is_visible("No stations yet. Type a few stops, and the first line will open here.")
  expect tab.texts(css(".figures li"))
    == ["0 stations", "0 interchanges", "0 bends", "0 × 0 blocks"]

  type_stops(tab, "Cork, Oslo, Rome, Cork, Lima")
  tab.press_in("Oslo", "up")
  wait(1s)
  before = drawn_track(tab, 1)
  tab.reload()
  wait(1s)
  expect_drawn(tab, ["Cork, Oslo, Rome, Cork, Lima"])
  expect drawn_track(tab, 1) == before and tab.count(css(".pin")) == 1
}

test "a burst of typing is one step, and undoing it brings back the very same map" {
  tab = open_studio()
  before = drawn_track(tab, 1)
  expect tab.is_disabled("Undo")
  type_stops(tab, "Leeds, Hull")
  tab.click("Undo")
  wait(1s)
  expect drawn_track(tab, 1) == before and tab.is_disabled("Undo")
  tab.press("ctrl+shift+z")
  wait(1s)
  expect_drawn(tab, ["Leeds, Hull"] + maya_lines[1..])
}

test "a new map can be undone, even before it has grown" {
  tab = open_studio()
  tab.click("Edit Adventures")
  tab.click("New map")
  tab.click("Sample: Biscuit’s Metro")
  expect tab.value("Line name") == "Walkies"
  tab.click("Undo")
  wait(1s)
  expect_drawn(tab, maya_lines)
}

test "a second tab follows along, and can't undo the first's work" {
  (first, second) = (open_studio(), open_studio())
  second.type("Title", "Hers")
  wait(1s)
  first.click("Regrow")
  wait(1s)
  expect first.value("Title") == "Hers" and drawn_track(second, 1) == drawn_track(first, 1)
  expect second.is_disabled("Undo") and not first.is_disabled("Undo")
}

test "the page still works when what's saved is damaged, and storage is full" {
  tab = open_studio()
  tab.store(:local, "design", `{"dials": {"compactness": 99}}`)
  tab.reload()
  tab.set_storage_full(true)
  type_stops(tab, "Leeds, Hull")
  expect_drawn(tab, ["Leeds, Hull"] + maya_lines[1..])
}

test "a look at a sample doesn't cost someone their own map" {
  tab = open_studio()
  type_stops(tab, "Cork, Oslo")
  tab.click("New map")
  tab.click("Sample: Biscuit’s Metro")
  wait(1s)
  tab.reload()
  wait(1s)
  expect tab.value("Stops, one on each row") == "Cork\nOslo"
}
