import test_tabs { BrowserTab, css, open_tab, wait }
import ./samples
import ./testing/acting { copy_link_in, drag_name, press, spell, spell_slowly, stops_field }
import ./testing/opening {
  link_to, open_design, open_link, open_saved, open_studio, open_three_homes,
}
import ./testing/reading { drawn_track, expect_name_at, name_middle, site_of }

with test_tabs

test "a link opens the very same map in another browser, and only once" {
  mine = open_studio()
  mine.type("Title", "Für Zoë 🎂")
  mine.press_in("Leeds", "down")
  wait(1s)
  theirs = open_link(copy_link_in(mine), browser: "friend")
  expect theirs.value("Title") == "Für Zoë 🎂" and theirs.count(css(".pin")) == 1
  for line in 1..=5 { expect drawn_track(theirs, line) == drawn_track(mine, line) }

  theirs.type("Title", "Changed")
  theirs.reload()
  wait(1s)
  expect theirs.value("Title") == "Changed" and not theirs.is_visible("Keep mine")
}

test "a link asks before it replaces someone's own map" {
  (answer, title) = each(("Keep mine", "Mine"), ("Open it", "The Maya Underground"))
  tab = open_studio()
  link = copy_link_in(tab)
  tab.type("Title", "Mine")
  tab.visit(link)
  tab.click(answer)
  expect tab.value("Title") == title
}

test "a link that's cut short says so" {
  tab = open_studio()
  tab.visit(copy_link_in(tab)[..200])
  expect tab.is_visible("That link is damaged, or has been cut short.")
}

fn inside(link: Str) -> Text {
  bytes = codec.from_base64(link["/#{prefix}".size..]) else panic("a link is in base 64")
  bytes.utf8_lossy()
}

test "a map is saved, and put in a link, in just the form that earlier releases wrote" {
  saved = `{"title":"T","subtitle":"S","river":"R",`
    + `"lines":[{"name":"Homes","ink":"red","stops":"Class (1999) (2005)"}],`
    + `"dials":{"compactness":1,"straightness":2,"bundling":3},"seed":4,`
    + `"spots":[{"key":"class (1999)","point":{"x":2,"y":0},"is_pinned":true}],"is_settled":true,`
    + `"moved_names":{"class (1999)":{"offset":{"x":0,"y":800},"wrap":"wide","anchor":"end"}},`
    + `"keys_omit_years":true,"keys_omit_open_years":true}`
  tab = open_saved(saved.replace(`"T"`, `""`))
  tab.type("Title", "T")
  wait(1s)
  expect tab.stored(:local, "design") == saved and inside(copy_link_in(tab)) == saved
}

fn open_courtship() -> BrowserTab {
  love = samples.line("Love", :pink, "School Disco, Dating Sam, Wedding")
  open_design(Design { lines: [love, samples.line("Work", :blue, "Shop, Wedding")] })
}

fn add_dating_sam(tab: BrowserTab) {
  press(tab, "ctrl+end enter")
  tab.paste(stops_field, "Dating Sam")
  wait(1s)
  expect tab.is_visible("4 stations")
}

test "a pinned stop that's deleted isn't in the link, and its pin still waits at home" {
  set_time_limit(120s)
  mine = open_courtship()
  mine.press_in("Dating Sam", "up")
  wait(1s)
  site = site_of(mine, "Dating Sam")
  press(mine, "ctrl+home down shift+down delete")
  wait(each(0s, 1s))
  link = copy_link_in(mine)
  expect inside(link).contains("School Disco") and not inside(link).lower_ascii().contains("sam")

  theirs = open_link(link, browser: "friend")
  expect theirs.texts(css(".index .stop")) == ["School Disco", "Shop", "Wedding"]
  for line in 1..=2 { expect drawn_track(theirs, line) == drawn_track(mine, line) }

  add_dating_sam(theirs)
  expect theirs.count(css(".pin")) == 0

  mine.visit(link)
  wait(1s)
  expect not mine.is_visible("Keep mine")
  mine.reload()
  wait(1s)
  add_dating_sam(mine)
  expect mine.count(css("[aria-label='Dating Sam'] .pin")) == 1
  expect site_of(mine, "Dating Sam") == site
}

type Removal = rows | renamed | merged | whole_line

// Takes Dating Sam off the map.
fn Removal.make(self, tab: BrowserTab) {
  match self {
    :rows => tab.type(stops_field, "Wedding")
    :renamed => tab.type(stops_field, "School Disco\nGap Year\nWedding")
    :merged => tab.type(stops_field, "School Disco\nShop\nWedding")
    :whole_line => tab.click("Remove this line")
  }
}

// The paths of the track, the markers and the pins, and the names in the index.
fn picture(tab: BrowserTab) -> List<Text?> {
  var parts = List<Text?>()
  for line in 1..=tab.count(css(".track")) {
    parts.push(tab.attribute(css(".track:nth-child({line})"), "d"))
  }

  for name in tab.texts(css(".index .stop")) {
    station = "#map [aria-label='{name}']"
    parts.push(name)
    parts.push(tab.attribute(css("{station} .marker"), "d"))
    parts.push(tab.attribute(css(station), "aria-pressed"))
  }

  parts
}

test "however a stop goes, and however soon the link is copied, it holds the map and no more" {
  set_time_limit(120s)
  mine = open_courtship()
  if each(false, true) {
    for name in ["Dating Sam", "Shop"] { mine.press_in(name, "enter") }
  }

  wait(1s)
  each(Removal.all).make(mine)
  wait(each(0s, 1s))
  link = copy_link_in(mine)
  theirs = open_link(link, browser: "friend")
  expect picture(theirs) == picture(mine)

  // Wherever a name might hide in the link, it's there just if it's on the map.
  listed = mine.texts(css(".index .stop")).join("\n").lower_ascii()
  for word in ["disco", "dating", "sam", "gap", "shop", "wedding"] {
    expect inside(link).lower_ascii().contains(word) == listed.contains(word)
  }

  saved = mine.stored(:local, "design")
  mine.visit(link)
  for tab in [mine, open_tab(link)] {
    wait(1s)
    expect not tab.is_visible("Keep mine") and tab.stored(:local, "design") == saved
    expect picture(tab) == picture(theirs)
  }
}

fn expect_a_block_below(tab: BrowserTab, name: Str) {
  (x, y) = site_of(tab, name)
  expect_name_at(tab, name, (F64(x), F64(y + 1)))
}

test "an unpinned name's place passes to its new spelling, and then waits at home but not in a link" {
  set_time_limit(120s)
  tab = open_three_homes()
  tab.press_in("York", "enter")
  drag_name(tab, "York", (1.0, 1.0))
  press(tab, "ctrl+home down shift+end")
  spell_slowly(tab, "Old York")
  wait(1s)
  expect_name_at(tab, "Old York", (1.0, 1.0))
  expect tab.attribute("Old York", "aria-pressed") == "false"

  tab.type("Title", "Mine")
  press(tab, "ctrl+home down shift+down delete")
  link = copy_link_in(tab)
  expect inside(link).contains("Leeds") and not inside(link).lower_ascii().contains("york")
  tab.visit(link)
  wait(1s)
  expect not tab.is_visible("Keep mine")

  tab.reload()
  wait(1s)
  press(tab, "ctrl+end enter")
  spell(tab, "Old York")
  wait(1s)
  expect_a_block_below(tab, "Old York")
}

test "a saved map or a link with a name nine blocks up opens with it put back" {
  tab = open_studio()
  home = name_middle(tab, "Lisbon")
  (up, is_kept) = each((1600, true), (7200, false))
  moved = editions.to_saved(samples.maya())
    .replace(`"moved_names":{}`, `"moved_names":{"lisbon":{"offset":{"x":0,"y":-` + "{up}" + "}}}")
  if each(false, true) { tab.store(:local, "design", moved) } else { tab.visit(link_to(moved)) }

  wait(1s)
  expect (name_middle(tab, "Lisbon") != home) == is_kept and tab.count(css(".station")) == 30
  expect not tab.is_visible("That link is damaged, or has been cut short.")
}
