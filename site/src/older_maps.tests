// Maps that earlier editions of the page saved, as the page opens them today.
import test_tabs { BrowserTab, css, wait }
import ./testing/acting { copy_link_in, stops_field }
import ./testing/opening { link_to, open_link, open_saved }
import ./testing/reading {
  drawn_network, expect_drawn, name_middle, pinned_names, site_of, years_under,
}

with test_tabs

fn open_stored_or_linked(saved: Str, is_link: Bool) -> BrowserTab {
  if is_link { open_link(link_to(saved)) } else { open_saved(saved) }
}

// The page saved this when ‘ didn't yet count as an apostrophe.
const older_map = `{"title":"","subtitle":"","river":"River of Time",`
  + `"lines":[{"name":"Homes","ink":"red","stops":"Class of ‘99\nYork"}],`
  + `"dials":{"compactness":5,"straightness":5,"bundling":7},"seed":1,`
  + `"spots":[{"key":"class of ‘99","point":{"x":-2,"y":-4},"is_pinned":true},`
  + `{"key":"york","point":{"x":0,"y":-2},"is_pinned":false}],"is_settled":true}`

test "an older map opens with its pins, from storage or from a link" {
  tab = open_stored_or_linked(older_map, each(false, true))
  expect tab.count(css(".pin")) == 1 and tab.count(css("[aria-label=\"Class of ‘99\"] .pin")) == 1
  expect site_of(tab, "Class of ‘99") == (-1, -2) and site_of(tab, "York") == (0, -1)
}

test "a link that pins two stations to one place opens with only the first one pinned" {
  clashing = older_map.replace(`"x":0,"y":-2},"is_pinned":false`, `"x":-2,"y":-4},"is_pinned":true`)
  tab = open_link(link_to(clashing))
  expect clashing != older_map and tab.count(css(".pin")) == 1
  expect site_of(tab, "Class of ‘99") == (-1, -2) and site_of(tab, "York") == (0, -2)
}

test "an older link still brings its waiting pin, even to a map that's otherwise the same" {
  waiting = older_map.replace(`Class of ‘99\nYork`, "York")
  tab = open_link(link_to(waiting.replace("true},", "false},")))
  tab.visit(link_to(waiting))
  tab.click("Open it")
  tab.paste(stops_field, "\nClass of '99")
  wait(1s)
  expect tab.count(css(".pin")) == 1 and site_of(tab, "Class of '99") == (-1, -2)
}

// The page saved this when the two styles of quotes still made two stations.
const older_sheds = `{"lines":[{"name":"Homes","ink":"red","stops":"\"The Shed\"\nYork"},`
  + `{"name":"Work","ink":"blue","stops":"“The Shed”\nBank"}],`
  + `"spots":[{"key":"\"the shed\"","point":{"x":0,"y":0},"is_pinned":false},`
  + `{"key":"york","point":{"x":2,"y":0},"is_pinned":false},`
  + `{"key":"“the shed”","point":{"x":4,"y":4},"is_pinned":true},`
  + `{"key":"bank","point":{"x":6,"y":4},"is_pinned":false}],"is_settled":true}`

test "an older map's stations that differ only in their quotes open as one, on the pin" {
  tab = open_stored_or_linked(older_sheds, each(false, true))
  expect tab.texts(css(".figures li"))[..2] == ["3 stations", "1 interchange"]
  expect tab.texts(css(".index .interchange")) == [`"The Shed"`]
  expect tab.texts(css(".station:has(.pin)")) == [`"The Shed"`]
  expect site_of(tab, `\"The Shed\"`) == (2, 2)
}

// The page saved this when a year was part of a name. A pin is waiting for plain York too.
const older_year = `{"title":"","subtitle":"","river":"River of Time",`
  + `"lines":[{"name":"Homes","ink":"red","stops":"Leeds\nYork (1998)\nBath"}],`
  + `"dials":{"compactness":5,"straightness":5,"bundling":7},"seed":1,`
  + `"spots":[{"key":"leeds","point":{"x":0,"y":0},"is_pinned":false},`
  + `{"key":"york","point":{"x":2,"y":0},"is_pinned":true},`
  + `{"key":"bath","point":{"x":6,"y":0},"is_pinned":false},`
  + `{"key":"york (1998)","point":{"x":2,"y":2},"is_pinned":true}],"is_settled":true,`
  + `"moved_names":{"york (1998)":{"offset":{"x":0,"y":800},"wrap":"wide","anchor":"middle"}}}`

// The page saved this when an open year was part of a name.
const older_open_year = `{"title":"","subtitle":"","river":"River of Time",`
  + `"lines":[{"name":"Homes","ink":"red","stops":"Leeds\nYork (19\nBath"}],`
  + `"dials":{"compactness":5,"straightness":5,"bundling":7},"seed":1,`
  + `"spots":[{"key":"york (19","point":{"x":2,"y":2},"is_pinned":true},`
  + `{"key":"leeds","point":{"x":0,"y":0},"is_pinned":false},`
  + `{"key":"bath","point":{"x":6,"y":0},"is_pinned":false}],"is_settled":true,`
  + `"moved_names":{"york (19":{"offset":{"x":0,"y":800},"wrap":"wide","anchor":"middle"}},`
  + `"keys_omit_years":true}`

test "an older map's stop that has a year, or an open one, keeps its pin and its name's place" {
  (saved, years) = each((older_year, "1998"), (older_open_year, ""))
  tab = open_stored_or_linked(saved, each(false, true))
  for _ in 0..2 {
    expect pinned_names(tab) == ["York"]
    expect ["Leeds", "York", "Bath"].map(name => site_of(tab, name)) == [(0, 0), (1, 1), (3, 0)]
    expect name_middle(tab, "York") == (1.0, 2.0) and years_under(tab, "York").join(", ") == years
    tab.type("Title", "Mine")
    tab.reload()
    wait(1s)
  }
}

// This is from before there were years, and before ‘ counted as an apostrophe.
const older_attic = `{"lines":[{"name":"Homes","ink":"red",`
  + `"stops":"Leeds\nNan‘s Attic (1998)\nBath"}],`
  + `"spots":[{"key":"nan‘s attic (1998)","point":{"x":2,"y":2},"is_pinned":true}]}`

test "a key that's old in two ways keeps its pin, and so does a link that's copied afterward" {
  mine = open_saved(older_attic)
  theirs = open_link(copy_link_in(mine), browser: "friend")
  for tab in [mine, theirs] {
    expect_drawn(tab, ["Leeds, Nan‘s Attic, Bath"])
    expect pinned_names(tab) == ["Nan‘s Attic"] and site_of(tab, "Nan‘s Attic") == (1, 1)
    expect years_under(tab, "Nan‘s Attic") == ["1998"]
  }

  expect drawn_network(theirs) == drawn_network(mine)
}
