// What becomes of the pins when stops are retyped, with the keys that a person would press.
import test_tabs { BrowserTab, css, wait }
import ../testing/acting { lift, press, spell_slowly, stops_field, type_stops }
import ../testing/opening { open_saved, open_studio }
import ../testing/reading { drawn_track, site_of }

with test_tabs

fn pin(tab: BrowserTab, name: Str) -> (Int, Int) {
  tab.press_in(name, "enter")
  wait(1s)
  site_of(tab, name)
}

fn drag_two_down(tab: BrowserTab, name: Str) -> (Int, Int) {
  (x, y) = site_of(tab, name)
  lift(tab, name, (x, y + 2))
  tab.pointer_up()
  wait(1s)
  (x, y + 2)
}

fn expect_pins(tab: BrowserTab, pins: [(Text, (Int, Int))]) {
  wait(1s)
  expect tab.count(css(".pin")) == pins.size
  for (name, site) in pins {
    expect tab.count(css("[aria-label=\"{name}\"] .pin")) == 1 and site_of(tab, name) == site
  }
}

test "a stop that's rubbed out keeps its pin, and a new stop doesn't get it" {
  set_time_limit(120s)
  tab = open_studio()
  site = pin(tab, "Day One")
  press(tab, "ctrl+home end {"backspace ".repeat(7)} delete")
  tab.click("Edit Work")
  press(tab, "ctrl+end enter")
  spell_slowly(tab, "Director")
  expect_pins(tab, [])

  tab.click("Edit Homes")
  press(tab, "ctrl+home enter up")
  spell_slowly(tab, "Day One")
  expect_pins(tab, [("Day One", site)])
}

test "a name that's rubbed out and retyped keeps its pin, however slowly" {
  set_time_limit(120s)
  tab = open_studio()
  site = drag_two_down(tab, "Number 42")
  press(tab, "ctrl+end {"backspace ".repeat(9)}")
  wait(5s)
  expect tab.is_visible("29 stations")
  spell_slowly(tab, "Rose Cottage")
  expect_pins(tab, [("Rose Cottage", site)])
  tab.click("Regrow")
  expect_pins(tab, [("Rose Cottage", site)])
  tab.reload()
  expect_pins(tab, [("Rose Cottage", site)])
}

test "a name that spells another station's on the way disturbs nothing" {
  set_time_limit(120s)
  tab = open_studio()
  site = drag_two_down(tab, "Number 42")
  (london, homes) = (site_of(tab, "London"), drawn_track(tab, 1))
  press(tab, "ctrl+end shift+home")
  spell_slowly(tab, "London Road")
  expect_pins(tab, [("London Road", site)])
  expect site_of(tab, "London") == london and drawn_track(tab, 1) == homes
}

test "an interchange's pin passes to its new name when the last line is corrected" {
  set_time_limit(120s)
  tab = open_studio()
  site = pin(tab, "Hackney")
  press(tab, "ctrl+end up end")
  spell_slowly(tab, " Wick")
  expect_pins(tab, [("Hackney", site)])
  expect tab.is_visible("31 stations")

  tab.click("Edit Love")
  press(tab, "ctrl+end up up up end")
  spell_slowly(tab, " Wick")
  expect_pins(tab, [("Hackney Wick", site)])
  expect tab.is_visible("30 stations")
}

test "a name that has a pin of its own keeps it" {
  set_time_limit(120s)
  tab = open_studio()
  _ = pin(tab, "Marathon")
  site = pin(tab, "Karaoke")
  tab.click("Edit Adventures")
  press(tab, "ctrl+end shift+home")
  spell_slowly(tab, "Karaoke")
  expect_pins(tab, [("Karaoke", site)])
  expect tab.is_visible("29 stations")
}

test "a pin that's waiting isn't taken by a name that begins like its own" {
  set_time_limit(120s)
  tab = open_studio()
  site = pin(tab, "Choir")
  tab.click("Edit Music")
  press(tab, "ctrl+home down down shift+down ctrl+x")
  tab.click("Edit Adventures")
  press(tab, "ctrl+end enter")
  spell_slowly(tab, "Choir Tour")
  expect_pins(tab, [])

  tab.click("Edit Music")
  press(tab, "ctrl+home down down ctrl+v")
  expect_pins(tab, [("Choir", site)])
}

fn open_short_line(stops: Str = `Hull\nYork\nBath`) -> BrowserTab {
  open_saved(`{"lines": [{"name": "", "ink": "red", "stops": "` + stops + `"}]}`)
}

test "a row that's removed when it's half rubbed out leaves its pin for the whole name" {
  set_time_limit(120s)
  tab = open_short_line()
  site = pin(tab, "Hull")
  press(tab, "ctrl+home end backspace backspace home shift+down delete ctrl+end enter")
  spell_slowly(tab, "Hu")
  expect_pins(tab, [])
  spell_slowly(tab, "ll")
  expect_pins(tab, [("Hull", site)])
}

type Interruption = title | other_row | added_row | undo_and_redo | other_tab

test "any other change ends a run, so that the pin then waits for the corrected name" {
  set_time_limit(120s)
  interruption = each(Interruption.all)
  tab = open_short_line()
  site = pin(tab, "Bath")
  press(tab, "ctrl+end s")
  match interruption {
    :title => tab.type("Title", "Mine")
    :other_row => press(tab, "ctrl+home x")
    :added_row => press(tab, "enter backspace")
    :undo_and_redo => for button in ["Undo", "Redo"] { tab.click(button) }
    :other_tab => open_studio().type("Title", "Hers")
  }

  wait(1s)
  press(tab, "ctrl+end shift+home backspace ctrl+home enter up")
  spell_slowly(tab, "Baths")
  expect_pins(tab, [("Baths", site)])
}

test "a new stop can be typed in front of a pinned one, before the Enter that parts them" {
  set_time_limit(120s)
  tab = open_short_line()
  site = pin(tab, "Hull")
  press(tab, "ctrl+home")
  spell_slowly(tab, "Ely")
  press(tab, "enter")
  expect_pins(tab, [("Hull", site)])
}

test "a name that's typed over several rows doesn't take the pin of its first letter" {
  set_time_limit(120s)
  tab = open_short_line()
  type_stops(tab, "B, York")
  site = pin(tab, "B")
  press(tab, "ctrl+a")
  spell_slowly(tab, "Bath")
  expect_pins(tab, [])
  press(tab, "enter B")
  expect_pins(tab, [("B", site)])
}

test "a name that's corrected, cut at once and pasted lower down keeps its pin" {
  set_time_limit(120s)
  tab = open_short_line(stops: `Leeds\nNumber 42\nYork\nBath`)
  site = drag_two_down(tab, "Number 42")
  press(tab, "ctrl+home down shift+end")
  spell_slowly(tab, "Rose Cottage")
  press(tab, "home {each("shift+down", "shift+end")} ctrl+x ctrl+end enter ctrl+v")
  expect_pins(tab, [("Rose Cottage", site)])

  press(tab, "ctrl+end enter")
  spell_slowly(tab, "Number 42")
  expect_pins(tab, [("Rose Cottage", site)])
  expect tab.is_visible("5 stations")
}

// Each selects all of the middle row's name, starting from the end of it.
table Selection   | keys: Str {
  name            | "shift+home"
  with_next_break | "home shift+down"
  with_last_break | "shift+home shift+left"
  with_next_row   | "home ctrl+shift+end"
  with_some_more  | "right right shift+home shift+up shift+left shift+left"
  everything      | "ctrl+a"
}

// York is pinned, and has just been corrected to Yorks.
fn open_correction() -> (BrowserTab, (Int, Int)) {
  tab = open_short_line()
  site = pin(tab, "York")
  press(tab, "ctrl+home down end s")
  (tab, site)
}

test "whatever is cut with a corrected name, its pin waits for that name and not the old one" {
  set_time_limit(120s)
  (tab, site) = open_correction()
  press(tab, "{each(Selection.all).keys} ctrl+x")
  expect not tab.value(stops_field).contains("Y")
  press(tab, "ctrl+end enter")
  tab.paste(stops_field, "York")
  expect_pins(tab, [])
  press(tab, "enter")
  tab.paste(stops_field, "Yorks")
  expect_pins(tab, [("Yorks", site)])
}

test "whatever is deleted with a corrected name, its pin waits for the old one" {
  set_time_limit(120s)
  (tab, site) = open_correction()
  press(tab, "{each(Selection.all).keys} delete ctrl+end enter")
  tab.paste(stops_field, "Yorks")
  expect_pins(tab, [])
  press(tab, "enter")
  tab.paste(stops_field, "York")
  expect_pins(tab, [("York", site)])
}

test "copying a name, or cutting only some of it, doesn't end the run" {
  set_time_limit(120s)
  (tab, site) = open_correction()
  press(tab, each("shift+home ctrl+c", "shift+left shift+left ctrl+x", "ctrl+x"))
  press(tab, "end shift+home backspace ctrl+end enter")
  tab.paste(stops_field, "York")
  expect_pins(tab, [("York", site)])
}

test "a corrected name that's dragged to another row keeps its pin" {
  set_time_limit(120s)
  tab = open_short_line(stops: `Hull\nYork\nBath\n`)
  site = pin(tab, "York")
  press(tab, "ctrl+home down end s shift+home")

  // The rows are 24 pixels apart, and the last is blank.
  tab.point_at(stops_field, 50.0, 37.0)
  tab.pointer_down()
  for y in [49.0, 61.0, 85.0] { tab.point_at(stops_field, 50.0, y) }

  tab.pointer_up()
  expect tab.value(stops_field) == "Hull\nBath\nYorks"
  expect_pins(tab, [("Yorks", site)])
}
