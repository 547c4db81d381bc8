import test_tabs { css, wait }
import ./reading { expect_drawn, maya_lines, open_studio, type_stops }

with test_tabs

test "the page opens on a finished sample" {
  tab = open_studio()
  expect tab.value("Title") == "The Maya Underground"
  expect_drawn(tab, maya_lines)
  expect tab.texts(css(".zone-number")) == ["3", "2", "1"]
  expect tab.texts(css(".river-name")) == ["River of Time"]
  expect tab.texts(css(".heading small"))
    == ["9 stops", "9 stops", "8 stops", "10 stops", "7 stops"]
}

test "a new line is drawn in its color, and shares the stops that others have" {
  tab = open_studio()
  tab.click("Add a line")
  expect tab.is_focused("Line name")
  tab.click("Teal")
  type_stops(tab, "Chess Club, LEEDS , leeds")
  expect_drawn(tab, maya_lines + ["Chess Club, Leeds"])
  expect tab.attribute(css(".track:last-child"), "stroke") == "#12a5a0"
  expect tab.is_visible("A stop that’s typed twice in a row counts once.")

  tab.click("Remove this line")
  wait(1s)
  expect tab.count(css(".track")) == 5 and tab.count(css(".marker")) == 30
}

test "another line's stop can be picked from a list" {
  tab = open_studio()
  type_stops(tab, "Day One, ")
  tab.type("Add a stop from another line", "glas")
  tab.press("enter")
  expect tab.value("Stops, one on each row") == "Day One\nGlastonbury"
}
