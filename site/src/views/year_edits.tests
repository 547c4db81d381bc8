// Years move nothing, even when they're typed so slowly that the map is redrawn at each key.
import test_tabs { css, wait }
import ../design { Design }
import ../rules/grid { Point }
import ../samples
import ../testing/acting { drag_name, press_slowly, spell_slowly }
import ../testing/opening { open_design, open_studio, open_three_homes }
import ../testing/reading { drawn_network, drawn_station, expect_name_at, name_middle, years_under }

with test_tabs

test "a year that's typed, changed and rubbed out leaves the pins and a moved name as they were" {
  set_time_limit(120s)
  tab = open_three_homes()
  drag_name(tab, "York", (1.0, 1.0))
  expect_name_at(tab, "York", (1.0, 1.0))
  names: List<Text> = ["Leeds", "York", "Bath"]
  (network, places) = (drawn_network(tab), names.map(name => name_middle(tab, name)))
  saved = tab.stored(:local, "design")
  press_slowly(tab, "ctrl+home down end")
  spell_slowly(tab, " (1998)")
  expect drawn_network(tab) == network and tab.count(css(".pin")) == 3
  expect name_middle(tab, "York") == places[1] and years_under(tab, "York") == ["1998"]

  press_slowly(tab, "left backspace 9")
  expect drawn_network(tab) == network and name_middle(tab, "York") == places[1]
  expect years_under(tab, "York") == ["1999"] and not tab.screen().contains("1998")

  press_slowly(tab, "end {"backspace ".repeat(7)}")
  expect drawn_network(tab) == network and names.map(name => name_middle(tab, name)) == places
  expect tab.count(css(".years")) == 0 and tab.stored(:local, "design") == saved
}

type Slip = enter | reload | other_year | undo

test "a slip before an interchange's year is closed moves nothing" {
  set_time_limit(120s)
  tab = open_studio()
  network = drawn_network(tab)
  to_glastonbury = "ctrl+end up up up end"
  tab.click("Edit Music")
  press_slowly(tab, to_glastonbury)
  for letter in " (2007".chars {
    spell_slowly(tab, "{letter}")
    expect tab.is_visible("30 stations") and drawn_network(tab) == network
    expect years_under(tab, "Glastonbury") == []
  }

  match each(Slip.all) {
    :enter => press_slowly(tab, "enter backspace")
    :reload => {
      tab.reload()
      tab.click("Edit Music")
    }
    :other_year => {
      press_slowly(tab, "ctrl+home end")
      spell_slowly(tab, " (1995)")
    }
    :undo => {
      wait(2s)
      spell_slowly(tab, "-20")
      tab.click("Undo")
    }
  }

  press_slowly(tab, to_glastonbury)
  spell_slowly(tab, ")")
  expect drawn_network(tab) == network and years_under(tab, "Glastonbury") == ["2007"]
}

test "an interchange that comes apart while its year is being changed is put back as it was" {
  set_time_limit(120s)
  tab = open_studio()
  tab.press_in("London", "shift+up")
  wait(1s)
  (network, place) = (drawn_network(tab), name_middle(tab, "London"))
  press_slowly(tab, "ctrl+end up up up end")
  spell_slowly(tab, "(2008)")
  press_slowly(tab, "left backspace")
  expect tab.is_visible("31 stations")
  spell_slowly(tab, "7")
  expect drawn_network(tab) == network and name_middle(tab, "London") == place
  expect years_under(tab, "London") == ["2007"]
}

// A station that's beyond the edge isn't remembered in its place.
test "a year moves no station, even on a map that runs over the edge" {
  set_time_limit(120s)
  stops = List.filled_by(12, i => "Stop {i}")
  var design = Design {
    lines: [samples.line("", :red, stops.join("\n")), samples.line("", :blue, "Stop 11, Stop 2")],
  }

  design.pin("stop 5", Point(100, 100))
  tab = open_design(design)
  expect stops.any(stop => max(drawn_station(tab, stop).x, drawn_station(tab, stop).y) > 40_400.0)

  // The year is for a plain stop, an interchange, or a stop that has only just been typed.
  (keys, name) = each(("ctrl+home end", ""), ("ctrl+end", ""), ("ctrl+end", "\nEly"))
  press_slowly(tab, keys)
  spell_slowly(tab, name)
  network = drawn_network(tab)
  spell_slowly(tab, " (1998)")
  expect drawn_network(tab) == network and tab.texts(css("#map .years")) == ["1998"]

  // This ends the run, and loses the caret.
  tab.click("Undo")
  tab.click("Redo")
  press_slowly(tab, "{keys} {"backspace ".repeat(7)}")
  expect drawn_network(tab) == network and tab.count(css(".years")) == 0
}
