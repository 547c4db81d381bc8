// What a person does on the page, for the page tests.
import test_tabs { BrowserTab, css, wait }
import ./reading { name_middle, site_of }

pub fn type_stops(tab: BrowserTab, stops: Str) {
  tab.type("Stops, one on each row", stops.replace(", ", "\n"))
  wait(1s)
}

fn point_at_site(tab: BrowserTab, site: (Int, Int)) {
  tab.point_at(css("#map"), F64(800 * site.0), F64(800 * site.1))
}

pub fn lift(tab: BrowserTab, name: Str, to: (Int, Int)) {
  point_at_site(tab, site_of(tab, name))
  tab.pointer_down()
  point_at_site(tab, to)
}

fn point_at_block(tab: BrowserTab, at: (F64, F64)) {
  tab.point_at(css("#map"), 800.0 * at.0, 800.0 * at.1)
}

// Takes a name by its middle, and holds it there. The place is in blocks.
pub fn lift_name(tab: BrowserTab, name: Str, to: (F64, F64)) {
  point_at_block(tab, name_middle(tab, name))
  tab.pointer_down()
  point_at_block(tab, to)
}

pub fn drag_name(tab: BrowserTab, name: Str, to: (F64, F64)) {
  lift_name(tab, name, to)
  tab.pointer_up()
  wait(1s)
}
