import test_tabs { css, wait }
import ../testing/opening { maya_lines, open_studio }
import ../testing/reading { drawn_station, drawn_track, expect_drawn }

with test_tabs

test "at each end of the dials, the rules hold and the figures match the picture" {
  set_time_limit(120s)
  (compact, straight, bundled) = each((10, 0, 10), (0, 10, 0), (10, 10, 5), (0, 0, 5))
  tab = open_studio()
  before = drawn_track(tab, 1)
  tab.type("Compact", "{compact}")
  tab.type("Straight", "{straight}")
  tab.type("Bundled", "{bundled}")
  wait(1s)
  expect tab.texts(css(".dial text")) == ["{compact}", "{straight}", "{bundled}"]
  expect drawn_track(tab, 1) != before
  expect_drawn(tab, maya_lines)

  bends = [1, 2, 3, 4, 5].sum(line => drawn_track(tab, line).size - 2)
  places = maya_lines.join(", ").split_text(", ").list().map(name => drawn_station(tab, name))
  expect tab.texts(css(".figures li")) == [
    "30 stations",
    "10 interchanges",
    "{bends} bends",
    "{blocks(places.map(it => it.x))} × {blocks(places.map(it => it.y))} blocks",
  ]
}

// Sites are 800 apart on the paper.
fn blocks(positions: [F64]) -> Int {
  sites = positions.map(it => (it / 800.0).round().to_int_clamped(-99, 99)).sorted()
  sites[sites.size - 1] - sites[0] + 1
}

test "turning a dial back brings the same map back, and Regrow finds another" {
  tab = open_studio()
  first = drawn_track(tab, 4)
  for setting in ["9", "5"] {
    tab.type("Compact", setting)
    wait(1s)
    expect (drawn_track(tab, 4) == first) == (setting == "5")
  }

  tab.click("Regrow")
  tab.click("Regrow")
  expect tab.is_visible("Laying track…")
  wait(1s)
  expect drawn_track(tab, 4) != first and not tab.is_visible("Laying track…")
  expect_drawn(tab, maya_lines)
}

test "a knob follows the pointer only while it's held, and stops at its end" {
  tab = open_studio()
  knob = css(".dial:first-child svg")
  tab.point_at(knob, 30, 0)
  tab.pointer_down()
  expect tab.value("Compact") == "8"
  tab.point_at(knob, 6, 32)
  tab.point_at(knob, -6, 32)
  expect tab.value("Compact") == "10"
  tab.pointer_up()
  tab.point_at(knob, 0, -32)
  expect tab.value("Compact") == "10"
}
