import test_tabs { BrowserTab, css, wait }
import ../testing/acting { lift, press, stops_field, type_stops }
import ../testing/opening { maya_lines, open_crossroads, open_pinned_homes, open_studio }
import ../testing/reading { drawn_track, expect_drawn, site_of }

with test_tabs

fn pinned(tab: BrowserTab) -> List<Text> { tab.texts(css(".station[aria-pressed=true] .name")) }

test "a click pins a station without moving anything, and a second frees it" {
  tab = open_studio()
  before = drawn_track(tab, 1)
  for expected in [1, 0] {
    lift(tab, "Lisbon", site_of(tab, "Lisbon"))
    tab.pointer_up()
    wait(1s)
    expect tab.count(css(".pin")) == expected and drawn_track(tab, 1) == before
  }
}

test "a station that's dropped on a line that doesn't serve it forces a detour" {
  tab = open_studio()
  (london, lisbon) = (site_of(tab, "London"), site_of(tab, "Lisbon"))
  between = ((london.0 + lisbon.0) / 2, (london.1 + lisbon.1) / 2)
  for name in ["London", "Lisbon"] { tab.press_in(name, "enter") }

  lift(tab, "Karaoke", between)
  tab.pointer_up()
  wait(1s)
  expect pinned(tab) == ["London", "Lisbon", "Karaoke"]
  expect ["London", "Karaoke", "Lisbon"].map(name => site_of(tab, name))
    == [london, between, lisbon]
  expect_drawn(tab, maya_lines)
}

test "Escape cancels a drag, and a drop on a pinned station is refused" {
  tab = open_studio()
  home = site_of(tab, "Choir")
  lift(tab, "Choir", (0, 0))
  expect tab.count(css(".guide")) == 1
  tab.press("escape")
  tab.pointer_up()
  wait(1s)
  expect tab.count(css(".guide")) == 0 and pinned(tab) == []

  tab.press_in("Leeds", "enter")
  lift(tab, "Choir", site_of(tab, "Leeds"))
  tab.pointer_up()
  wait(1s)
  expect tab.is_visible("Another station is pinned there. Unpin it first.")
  expect pinned(tab) == ["Leeds"] and site_of(tab, "Choir") == home
}

test "a finger moves a station on a map that's zoomed in" {
  tab = open_studio()
  tab.click("Zoom in")
  wait(1s)
  (x, y) = site_of(tab, "London")
  tab.finger_down(css("#map"), F64(800 * x), F64(800 * y))
  for down in [300, 600, 900] {
    tab.finger_move(css("#map"), F64(800 * x), F64(800 * y + down))
  }

  tab.finger_up()
  wait(1s)
  expect pinned(tab) == ["London"] and site_of(tab, "London") == (x, y + 1)
}

test "a pin from the arrow keys outlasts dials, Regrow, retyping and a new name" {
  set_time_limit(120s)
  tab = open_studio()
  (x, y) = site_of(tab, "Number 42")
  for key in ["up", "up", "left"] { tab.press_in("Number 42", key) }

  tab.type("Compact", "10")
  type_stops(tab, maya_lines[0])
  tab.click("Regrow")
  press(tab, "ctrl+end b")
  wait(1s)
  expect pinned(tab).size == 1 and site_of(tab, "Number 42b") == (x - 1, y - 2)
  tab.click("Unpin 1 station")
  expect pinned(tab) == []
}

test "a station keeps the focus when an arrow key takes it to the last unpinned one's place" {
  tab = open_crossroads()
  for name in ["École", "Eden", "Hub", "Zoo", "Attic", "bus"] { tab.press_in(name, "enter") }

  tab.press("right")
  wait(1s)
  tab.press("up")
  wait(1s)
  expect site_of(tab, "bus") == (2, -1)
}

type Upheaval = regrow | compact | bundled | new_stop | all_new_stops | undo | other_tab

test "however the map is changing, a station that stays on it keeps the focus" {
  set_time_limit(120s)
  tab = open_crossroads()
  match each(Upheaval.all) {
    :regrow => tab.click("Regrow")
    :compact => tab.type("Compact", "9")
    :bundled => tab.type("Bundled", "0")
    :new_stop => tab.type(stops_field, "Ely\nAttic\nHub\nbus\nPier\nZoo")
    :all_new_stops => tab.type(stops_field, "A\nB\nC\nD\nE")
    :undo => for button in ["Regrow", "Regrow", "Undo"] { tab.click(button) }
    :other_tab =>
      tab.store(:local, "design", `{"lines": [{"name": "", "ink": "red", "stops": "Eden\nB"}]}`)
  }

  eden = css("#map [aria-label=Eden]")
  tab.focus(eden)
  expect tab.is_visible("Laying track…")
  wait(1s)
  expect tab.is_focused(eden) and not tab.is_visible("Laying track…")
}

test "an arrow key can't take a station beyond the edge" {
  tab = open_pinned_homes([("Leeds", 49), ("York", 50)])
  tab.press_in("York", "right")
  wait(1s)
  expect tab.is_visible("That’s beyond the edge of the map.")
  expect pinned(tab) == ["Leeds", "York"] and tab.count(css(".pin")) == 2
  expect site_of(tab, "Leeds") == (49, 0) and site_of(tab, "York") == (50, 0)
}
