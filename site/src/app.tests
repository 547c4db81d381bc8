import test_tabs { BrowserTab, css, wait }
import ./testing/acting { download_both, stops_field, type_stops }
import ./testing/opening { maya_lines, open_crossroads, open_from_scratch, open_studio }
import ./testing/reading { drawn_station, expect_drawn, years_under }

with test_tabs

test "the page opens on a finished sample" {
  tab = open_studio()
  expect tab.value("Title") == "The Maya Underground"
  expect_drawn(tab, maya_lines)
  expect tab.texts(css(".zone-number")) == ["3", "2", "1"]
  expect tab.texts(css(".river-name")) == ["River of Time"]
  expect tab.texts(css(".heading small"))
    == ["9 stops", "9 stops", "8 stops", "10 stops", "7 stops"]
}

test "the README's example goes from a few typed lines to a poster" {
  set_time_limit(120s)
  tab = open_from_scratch()
  expect tab.value("Line name") == "Homes"
  type_stops(tab, "Cork (1972), Leeds, Oslo (1994-1997)")
  tab.click("Add a line")
  tab.type("Line name", "Jobs")
  type_stops(tab, "Paper Round, Leeds, The Bakery")
  expect_drawn(tab, ["Cork, Leeds, Oslo", "Paper Round, Leeds, The Bakery"])
  expect tab.is_visible("5 stations") and tab.texts(css(".index .interchange")) == ["Leeds"]
  expect years_under(tab, "Cork") == ["1972"] and years_under(tab, "Oslo") == ["1994–1997"]

  tab.type("Title", "The Ada Line")
  wait(1s)
  tab.click("Poster")
  (_, png) = download_both(tab)
  expect png.name == "The Ada Line.png"
}

test "a new line is drawn in its color, and shares the stops that others have" {
  tab = open_studio()
  tab.click("Add a line")
  expect tab.is_focused("Line name")
  tab.click("Teal")
  type_stops(tab, "Chess Club, LEEDS , leeds")
  expect_drawn(tab, maya_lines + ["Chess Club, Leeds"])
  expect tab.attribute(css(".track:last-child"), "stroke") == "#12a5a0"
  expect tab.is_visible("A stop that’s typed twice in a row counts once.")

  tab.click("Remove this line")
  wait(1s)
  expect tab.count(css(".track")) == 5 and tab.count(css(".marker")) == 30
}

test "another line's stop can be picked from a list" {
  tab = open_studio()
  type_stops(tab, "Day One, ")
  tab.type("Add a stop from another line", "glas")
  tab.press("enter")
  expect tab.value(stops_field) == "Day One\nGlastonbury"
}

test "pointing at a line's heading dims the others" {
  tab = open_studio()
  tab.hover("Edit Music")
  expect tab.attribute(css(".track[opacity='1']"), "stroke") == "#0c8a4a"
  tab.hover("Add a line")
  expect tab.count(css(".track[opacity='1']")) == 5
}

test "every line can be removed, and another added" {
  tab = open_studio()
  for name in ["Work", "Homes", "Adventures", "Music", "Love"] {
    tab.click("Edit {name}")
    tab.click("Remove this line")
  }

  wait(1s)
  expect tab.is_visible("Your stops will be listed here, from A to Z.")
  tab.click("Add a line")
  type_stops(tab, "東京, 🎸, <b>")
  expect_drawn(tab, ["東京, 🎸, <b>"])
}

test "the page fits a phone, even with a very long name" {
  set_time_limit(120s)
  tab = open_studio()
  tab.resize(360, 740)
  tab.paste(stops_field, "\n" + "Llanfair".repeat(12))
  wait(1s)
  expect not tab.overflows_horizontally(css("html"))
}

test "clicking and typing at random breaks nothing" {
  set_time_limit(300s)
  open_studio().run_random_steps(80)
}

test "each station has its own name beside it, and its line's color unless it's an interchange" {
  tab = open_crossroads()
  for (name, rim) in [("Zoo", "#dc2f2a"), ("Eden", "#1453a8"), ("Hub", "#1b2340")] {
    station = "#map [aria-label={name}]"
    expect tab.attribute(css("{station} .marker"), "stroke") == rim
    words = css("{station} tspan")
    expect tab.texts(words) == [name]
    at = drawn_station(tab, name)
    for (axis, position) in [("x", at.x), ("y", at.y)] {
      drawn = tab.attribute(words, axis)?.to_float() else panic("a name has a position")
      expect (drawn - position).abs() < 300.0
    }
  }
}

test "the river's name and the dedication reach the poster" {
  tab = open_crossroads()
  tab.type("The river’s name", "The Lee")
  tab.type("Dedication", "Fifty!")
  tab.click("Poster")
  wait(1s)
  expect tab.texts(css(".river-name")) == ["The Lee", "The Lee"]
  expect tab.texts(css(".banner text")) == ["Subway of Your Life", "Fifty!"]
}

test "tabbing to a line's heading dims the others" {
  tab = open_studio()
  tab.press_in("Edit Work", "tab")
  expect tab.is_focused("Edit Music") and tab.count(css(".track[opacity='1']")) == 1
}

// For each line, whether it's at full strength.
fn bright_lines(tab: BrowserTab) -> List<Bool> {
  List.filled_by(
    tab.count(css(".track")),
    i => tab.attribute(css(".track:nth-child({i + 1})"), "opacity") == "1",
  )
}

test "wherever Tab stops among the lines, the map shows what the pointer would show there" {
  tab = open_crossroads()
  tab.click("Edit Homes")
  stops = ["Edit Homes", "Edit Unused", "Edit Jobs", "Add a line"]
  pointed = stops.map(label => {
    tab.hover(label)
    bright_lines(tab)
  })

  expect Set.of(pointed).size == stops.size
  for i in [1, 2, 3, 2, 1, 0] {
    tab.press(if i > 0 and tab.is_focused(stops[i - 1]) { "tab" } else { "shift+tab" })
    expect tab.is_focused(stops[i]) and bright_lines(tab) == pointed[i]
  }
}

test "the map isn't left dim when Undo removes the line that was picked out" {
  tab = open_crossroads()
  tab.click("Add a line")
  tab.press("shift+tab")
  wait(1s)
  expect bright_lines(tab) == [false, false, false, true]
  tab.press("ctrl+z")
  wait(1s)
  expect bright_lines(tab) == [true, true, true]
}
