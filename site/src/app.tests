import test_tabs { css, wait }
import ./reading { expect_drawn, maya_lines, open_studio, type_stops }

with test_tabs

test "the page opens on a finished sample" {
  tab = open_studio()
  expect tab.value("Title") == "The Maya Underground"
  expect_drawn(tab, maya_lines)
  expect tab.texts(css(".zone-number")) == ["3", "2", "1"]
  expect tab.texts(css(".river-name")) == ["River of Time"]
  expect tab.texts(css(".heading small"))
    == ["9 stops", "9 stops", "8 stops", "10 stops", "7 stops"]
}

test "a new line is drawn in its color, and shares the stops that others have" {
  tab = open_studio()
  tab.click("Add a line")
  expect tab.is_focused("Line name")
  tab.click("Teal")
  type_stops(tab, "Chess Club, LEEDS , leeds")
  expect_drawn(tab, maya_lines + ["Chess Club, Leeds"])
  expect tab.attribute(css(".track:last-child"), "stroke") == "#12a5a0"
  expect tab.is_visible("A stop that’s typed twice in a row counts once.")

  tab.click("Remove this line")
  wait(1s)
  expect tab.count(css(".track")) == 5 and tab.count(css(".marker")) == 30
}

test "another line's stop can be picked from a list" {
  tab = open_studio()
  type_stops(tab, "Day One, ")
  tab.type("Add a stop from another line", "glas")
  tab.press("enter")
  expect tab.value("Stops, one on each row") == "Day One\nGlastonbury"
}

test "pointing at a line's heading dims the others" {
  tab = open_studio()
  tab.hover("Edit Music")
  expect tab.attribute(css(".track[opacity='1']"), "stroke") == "#0c8a4a"
  tab.hover("Add a line")
  expect tab.count(css(".track[opacity='1']")) == 5
}

test "every line can be removed, and another added" {
  tab = open_studio()
  for name in ["Work", "Homes", "Adventures", "Music", "Love"] {
    tab.click("Edit {name}")
    tab.click("Remove this line")
  }

  wait(1s)
  expect tab.is_visible("Your stops will be listed here, from A to Z.")
  tab.click("Add a line")
  type_stops(tab, "東京, 🎸, <b>")
  expect_drawn(tab, ["東京, 🎸, <b>"])
}

test "the page fits a phone, even with a very long name" {
  set_time_limit(120s)
  tab = open_studio()
  tab.resize(360, 740)
  tab.paste("Stops, one on each row", "\n" + "Llanfair".repeat(12))
  wait(1s)
  expect not tab.overflows_horizontally(css("html"))
}

test "clicking and typing at random breaks nothing" {
  set_time_limit(120s)
  open_studio().run_random_steps(80)
}
