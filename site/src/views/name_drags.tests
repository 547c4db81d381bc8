// Moving names with a mouse or a finger.
import test_tabs { BrowserTab, becomes_true, css, wait }
import ../testing/acting { drag_name, lift, lift_name }
import ../testing/opening { open_three_homes }
import ../testing/reading {
  drawn_network, expect_name_at, led_names, name_middle, number_of, site_of,
}

with test_tabs

fn listed(tab: BrowserTab) -> List<Text> { tab.texts(css(".unclear li")) }

test "a dragged name gets a leader and travels with its station, and each drag is one Undo" {
  set_time_limit(120s)
  tab = open_three_homes()
  (network, home) = (drawn_network(tab), name_middle(tab, "York"))
  expect led_names(tab) == []
  lift_name(tab, "York", (2.0, 2.0))
  expect_name_at(tab, "York", (2.0, 2.0))
  expect led_names(tab) == ["York"]
  tab.point_at(css("#map"), 800.0, 800.0)
  tab.pointer_up()
  for pause in [0s, 1s] {
    wait(pause)
    expect_name_at(tab, "York", (1.0, 1.0))
    expect led_names(tab) == ["York"] and listed(tab) == [] and drawn_network(tab) == network
  }

  lift(tab, "York", (2, 0))
  tab.pointer_up()
  wait(1s)
  expect_name_at(tab, "York", (2.0, 1.0))
  for _ in 0..2 { tab.click("Undo") }

  wait(1s)
  expect name_middle(tab, "York") == home and drawn_network(tab) == network
  expect led_names(tab) == [] and tab.is_disabled("Undo") and tab.count(css(".pin")) == 3
}

test "a name that's left on the track stays and is listed, until it's dropped on its marker" {
  set_time_limit(120s)
  tab = open_three_homes()
  home = name_middle(tab, "York")
  drag_name(tab, "York", (2.0, 0.0))
  expect_name_at(tab, "York", (2.0, 0.0))
  expect led_names(tab) == ["York"] and listed(tab) == ["York"]

  tab.click("Poster")
  expect tab.has_text(css("dialog .alert"), "1 name isn’t clear: York.") and tab.is_enabled("Print")
  tab.click("Download SVG")
  expect becomes_true(30s, () => tab.downloads().size == 1)
  expect tab.downloads()[0].text().contains(">York<")
    and not tab.downloads()[0].text().contains("clear")
  tab.set_printing(true)
  expect tab.is_visible(css("#poster")) and not tab.is_visible(css("dialog .alert"))
  tab.set_printing(false)
  tab.click("Close")

  drag_name(tab, "York", (1.0, 0.0))
  expect name_middle(tab, "York") == home and led_names(tab) == [] and listed(tab) == []
  expect tab.count(css(".pin")) == 3
}

test "a name that's left by another's marker has a leader to its own, and the other makes way" {
  set_time_limit(120s)
  tab = open_three_homes()
  drag_name(tab, "York", (0.0, -1.0 / 3.0))
  expect_name_at(tab, "York", (0.0, -1.0 / 3.0))
  expect led_names(tab) == ["York"] and listed(tab) == [] and name_middle(tab, "Leeds").1 > -0.1
  expect ["x2", "y2"].map(end => number_of(tab, "#map .leader", end)) == [800.0, 0.0]
}

test "Regrow puts back only the names of unpinned stations, and Undo moves them again" {
  set_time_limit(120s)
  tab = open_three_homes()
  tab.press_in("Bath", "enter")
  drag_name(tab, "York", (1.0, 1.0))
  drag_name(tab, "Bath", (3.0, 1.0))
  expect tab.attribute("Bath", "aria-pressed") == "false"
  tab.type("Bundled", "2")
  tab.type("Title", "Mine")
  wait(1s)
  expect_name_at(tab, "York", (1.0, 1.0))
  expect_name_at(tab, "Bath", (3.0, 1.0))
  tab.click("Regrow")
  wait(1s)
  expect_name_at(tab, "York", (1.0, 1.0))
  expect led_names(tab) == ["York"] and tab.is_visible("Put back 1 name")
  tab.click("Undo")
  wait(1s)
  expect_name_at(tab, "Bath", (3.0, 1.0))
}

test "a drag stops at three blocks, Escape cancels one, and a click on a name still pins" {
  set_time_limit(120s)
  tab = open_three_homes()
  drag_name(tab, "Bath", (-1.0, 1.0))
  expect_name_at(tab, "Bath", (0.0, 1.0))
  lift_name(tab, "Bath", (2.0, -1.0))
  tab.press("escape")
  tab.pointer_up()
  wait(1s)
  expect_name_at(tab, "Bath", (0.0, 1.0))
  for pins in [2, 3] {
    drag_name(tab, "Bath", name_middle(tab, "Bath"))
    expect_name_at(tab, "Bath", (0.0, 1.0))
    expect tab.count(css(".pin")) == pins
  }
}

test "a name beside a later station's marker can be taken up again, and so can that marker" {
  set_time_limit(120s)
  tab = open_three_homes()
  drag_name(tab, "Leeds", (3.0, 0.25))
  drag_name(tab, "Leeds", (2.9, 0.25))
  expect_name_at(tab, "Leeds", (2.9, 0.25))
  tab.point_at(css("#map"), 2600.0, 0.0)
  tab.pointer_down()
  tab.point_at(css("#map"), 3400.0, 0.0)
  tab.pointer_up()
  wait(1s)
  expect site_of(tab, "Bath") == (4, 0)
}

test "a finger moves a name on a map that's zoomed in, from wherever it took hold" {
  set_time_limit(120s)
  tab = open_three_homes()
  tab.click("Zoom in")
  wait(1s)
  (x, y) = name_middle(tab, "York")
  tab.finger_down(css("#map"), 800.0 * x + 120.0, 800.0 * y)
  tab.finger_move(css("#map"), 1720.0, 800.0)
  tab.finger_up()
  wait(1s)
  expect_name_at(tab, "York", (2.0, 1.0))

  // The finger is on the marker, though the name's middle is well to its left.
  tab.finger_down(css("#map"), 1755.0, 800.0)
  tab.finger_move(css("#map"), 790.0, 0.0)
  tab.finger_up()
  wait(1s)
  expect name_middle(tab, "York") == (x, y) and site_of(tab, "York") == (1, 0)
}
