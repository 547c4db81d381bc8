// What a person does on the page, for the page tests.
import test_tabs { BrowserTab, TestFile, becomes_true, css, wait }
import ./reading { name_middle, site_of }

pub const stops_field = "Stops, one on each row"

// Long enough for the map to be redrawn.
const slow_pause = 200ms

// Replaces the open line's stops, which are written as "A, B, C".
pub fn type_stops(tab: BrowserTab, stops: Str) {
  tab.type(stops_field, stops.replace(", ", "\n"))
  wait(1s)
}

// Presses keys in the list of stops. They're written as "ctrl+home down".
pub fn press(tab: BrowserTab, keys: Str) {
  for key in keys.words() { tab.press_in(stops_field, key) }
}

pub fn press_slowly(tab: BrowserTab, keys: Str) {
  for key in keys.words() {
    press(tab, key)
    wait(slow_pause)
  }
}

// Types wherever the focus is, a key at a time.
pub fn spell(tab: BrowserTab, text: Str) {
  for letter in text.chars {
    tab.press(if letter == '\n' { "enter" } else { "{letter}" })
  }
}

pub fn spell_slowly(tab: BrowserTab, text: Str) {
  for letter in text.chars {
    spell(tab, "{letter}")
    wait(slow_pause)
  }
}

fn point_at_site(tab: BrowserTab, site: (Int, Int)) {
  tab.point_at(css("#map"), F64(800 * site.0), F64(800 * site.1))
}

// Takes a station by its marker, and holds it over that column and row.
pub fn lift(tab: BrowserTab, name: Str, to: (Int, Int)) {
  point_at_site(tab, site_of(tab, name))
  tab.pointer_down()
  point_at_site(tab, to)
}

fn point_at_block(tab: BrowserTab, at: (F64, F64)) {
  tab.point_at(css("#map"), 800.0 * at.0, 800.0 * at.1)
}

// Takes a name by its middle, and holds it there. The place is in blocks.
pub fn lift_name(tab: BrowserTab, name: Str, to: (F64, F64)) {
  point_at_block(tab, name_middle(tab, name))
  tab.pointer_down()
  point_at_block(tab, to)
}

pub fn drag_name(tab: BrowserTab, name: Str, to: (F64, F64)) {
  lift_name(tab, name, to)
  tab.pointer_up()
  wait(1s)
}

// Returns the link without its site, as a tab opens it.
pub fn copy_link_in(tab: BrowserTab) -> Text {
  tab.click("Copy link")
  copied = tab.copied() else panic("a link was copied")
  "/#{copied.cut('#').1 else ""}"
}

// Downloads the poster that's open, as an SVG and then as a PNG.
pub fn download_both(tab: BrowserTab) -> (TestFile, TestFile) {
  tab.click("Download SVG")
  tab.click("Download PNG")
  expect becomes_true(30s, () => tab.downloads().size == 2)
  [svg, png] = tab.downloads() else panic("there are two")
  (svg, png)
}

// The browser makes the PNG from this SVG, so the PNG's coming shows that the SVG can be read.
pub fn downloaded_svg(tab: BrowserTab) -> Text { download_both(tab).0.text() }
