import test_tabs { BrowserTab, css, wait }
import ../design { Design }
import ../drawing/chart { Chart }
import ../drawing/legibility { busy_life, crowded_design }
import ../editions { to_saved }
import ../rules/grid { Point }
import ../samples
import ../testing/opening { open_crossroads, open_design, open_studio }

with test_tabs

// A square of stations, a block apart, whose names are too long to go between them.
fn open_crush() -> BrowserTab {
  names = List.filled_by(81, i => "{"w".repeat(20)} {81 - i}")
  var design = Design {
    lines: names.chunks(9).map(row => samples.line("", :red, row.join("\n"))),
    is_settled: true,
  }

  for i, name in names { design.pin(name, Point(i % 9, i / 9).times(2)) }

  open_design(design)
}

test "names that aren't clear are listed in the index's order, and each leads to its station" {
  set_time_limit(120s)
  tab = open_crush()
  listed = tab.texts(css(".unclear li"))
  expect listed.size > 10 and tab.is_visible("{listed.size} names aren’t clear:")
  expect tab.texts(css(".index .stop")).filter(name => listed.has(name)) == listed
  tab.click("Go to {listed[3]}")
  expect tab.is_focused(css("#map [aria-label='{listed[3]}']"))

  tab.click("Poster")
  expect tab.has_text(css("dialog .alert"), listed.join(", ")) and tab.is_enabled("Print")
}

test "when every name is clear, there's no list and no warning" {
  tab = open_crossroads()
  tab.click("Poster")
  expect tab.count(css(".unclear, dialog .alert")) == 0
}

test "the page lists just the names that its chart finds unclear, and none of a busy life's" {
  set_time_limit(120s)
  seed = each(0..4)
  design = if seed == 0 { busy_life() } else { crowded_design(u32(seed)) }
  unclear = Chart(design).stations.filter(it => not it.is_clear).map(it => it.name)
  tab = open_studio()
  tab.store(:local, "design", to_saved(design))
  wait(1s)
  expect tab.texts(css(".unclear li")).sorted() == unclear.sorted()
  expect unclear.is_empty() == (seed == 0) and tab.count(css(".unclear")) == min(1, unclear.size)
}
