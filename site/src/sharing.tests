import test_tabs { BrowserTab, css, open_blank_tab, open_tab, wait }
import ./reading { drawn_track, open_studio, site_of }

with test_tabs

fn link_from(tab: BrowserTab) -> Text {
  tab.click("Copy link")
  copied = tab.copied() else panic("a link was copied")
  "/#{copied.cut('#').1 else ""}"
}

test "a link opens the very same map in another browser, and only once" {
  mine = open_studio()
  mine.type("Title", "Für Zoë 🎂")
  mine.press_in("Leeds", "down")
  wait(1s)
  theirs = open_tab(link_from(mine), browser: "friend")
  wait(1s)
  expect theirs.value("Title") == "Für Zoë 🎂" and theirs.count(css(".pin")) == 1
  for line in 1..=5 { expect drawn_track(theirs, line) == drawn_track(mine, line) }

  theirs.type("Title", "Changed")
  theirs.reload()
  wait(1s)
  expect theirs.value("Title") == "Changed" and not theirs.is_visible("Keep mine")
}

test "a link asks before it replaces someone's own map" {
  (answer, title) = each(("Keep mine", "Mine"), ("Open it", "The Maya Underground"))
  tab = open_studio()
  link = link_from(tab)
  tab.type("Title", "Mine")
  tab.visit(link)
  tab.click(answer)
  expect tab.value("Title") == title
}

test "a link that's cut short says so" {
  tab = open_studio()
  tab.visit(link_from(tab)[..200])
  expect tab.is_visible("That link is damaged, or has been cut short.")
}

// The page saved this when ‘ didn't yet count as an apostrophe.
const older_map = `{"title":"","subtitle":"","river":"River of Time",`
  + `"lines":[{"name":"Homes","ink":"red","stops":"Class of ‘99\nYork"}],`
  + `"dials":{"compactness":5,"straightness":5,"bundling":7},"seed":1,`
  + `"spots":[{"key":"class of ‘99","point":{"x":-2,"y":-4},"is_pinned":true},`
  + `{"key":"york","point":{"x":0,"y":-2},"is_pinned":false}],"is_settled":true}`

test "an older map opens with its pins, from storage or from a link" {
  tab = open_blank_tab()
  is_link = each(false, true)
  if not is_link { tab.store(:local, "design", older_map) }
  tab.visit(if is_link { "/#map={codec.base64_url(older_map)}" } else { "/" })
  wait(1s)
  expect tab.count(css(".pin")) == 1 and tab.count(css("[aria-label=\"Class of ‘99\"] .pin")) == 1
  expect site_of(tab, "Class of ‘99") == (-1, -2) and site_of(tab, "York") == (0, -1)
}

test "a link that pins two stations to one place opens with only the first one pinned" {
  clashing = older_map.replace(`"x":0,"y":-2},"is_pinned":false`, `"x":-2,"y":-4},"is_pinned":true`)
  tab = open_tab("/#map={codec.base64_url(clashing)}")
  wait(1s)
  expect clashing != older_map and tab.count(css(".pin")) == 1
  expect site_of(tab, "Class of ‘99") == (-1, -2) and site_of(tab, "York") == (0, -2)
}
