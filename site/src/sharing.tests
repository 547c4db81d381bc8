import test_tabs { BrowserTab, css, open_tab, wait }
import ./reading { drawn_track, open_studio }

with test_tabs

fn link_from(tab: BrowserTab) -> Text {
  tab.click("Copy link")
  copied = tab.copied() else panic("a link was copied")
  "/#{copied.cut('#').1 else ""}"
}

test "a link opens the very same map in another browser, and only once" {
  mine = open_studio()
  mine.type("Title", "Für Zoë 🎂")
  mine.press_in("Leeds", "down")
  wait(1s)
  theirs = open_tab(link_from(mine), browser: "friend")
  wait(1s)
  expect theirs.value("Title") == "Für Zoë 🎂" and theirs.count(css(".pin")) == 1
  for line in 1..=5 { expect drawn_track(theirs, line) == drawn_track(mine, line) }

  theirs.type("Title", "Changed")
  theirs.reload()
  wait(1s)
  expect theirs.value("Title") == "Changed" and not theirs.is_visible("Keep mine")
}

test "a link asks before it replaces someone's own map" {
  (answer, title) = each(("Keep mine", "Mine"), ("Open it", "The Maya Underground"))
  tab = open_studio()
  link = link_from(tab)
  tab.type("Title", "Mine")
  tab.visit(link)
  tab.click(answer)
  expect tab.value("Title") == title
}

test "a link that's cut short says so" {
  tab = open_studio()
  tab.visit(link_from(tab)[..200])
  expect tab.is_visible("That link is damaged, or has been cut short.")
}
