import test_tabs { BrowserTab, css, open_blank_tab, open_tab, wait }
import ./samples
import ./testing/acting {
  copy_link_in, downloaded_svg, drag_name, press, spell, spell_slowly, stops_field,
}
import ./testing/opening { link_to, open_design, open_link, open_studio, open_three_homes }
import ./testing/reading {
  drawn_network, drawn_track, expect_name_at, name_middle, site_of, years_under,
}

with test_tabs

test "a link opens the very same map in another browser, and only once" {
  mine = open_studio()
  mine.type("Title", "Für Zoë 🎂")
  mine.press_in("Leeds", "down")
  wait(1s)
  theirs = open_link(copy_link_in(mine), browser: "friend")
  expect theirs.value("Title") == "Für Zoë 🎂" and theirs.count(css(".pin")) == 1
  for line in 1..=5 { expect drawn_track(theirs, line) == drawn_track(mine, line) }

  theirs.type("Title", "Changed")
  theirs.reload()
  wait(1s)
  expect theirs.value("Title") == "Changed" and not theirs.is_visible("Keep mine")
}

test "a link asks before it replaces someone's own map" {
  (answer, title) = each(("Keep mine", "Mine"), ("Open it", "The Maya Underground"))
  tab = open_studio()
  link = copy_link_in(tab)
  tab.type("Title", "Mine")
  tab.visit(link)
  tab.click(answer)
  expect tab.value("Title") == title
}

test "a link that's cut short says so" {
  tab = open_studio()
  tab.visit(copy_link_in(tab)[..200])
  expect tab.is_visible("That link is damaged, or has been cut short.")
}

// The page saved this when ‘ didn't yet count as an apostrophe.
const older_map = `{"title":"","subtitle":"","river":"River of Time",`
  + `"lines":[{"name":"Homes","ink":"red","stops":"Class of ‘99\nYork"}],`
  + `"dials":{"compactness":5,"straightness":5,"bundling":7},"seed":1,`
  + `"spots":[{"key":"class of ‘99","point":{"x":-2,"y":-4},"is_pinned":true},`
  + `{"key":"york","point":{"x":0,"y":-2},"is_pinned":false}],"is_settled":true}`

test "an older map opens with its pins, from storage or from a link" {
  tab = open_blank_tab()
  is_link = each(false, true)
  if not is_link { tab.store(:local, "design", older_map) }
  tab.visit(if is_link { link_to(older_map) } else { "/" })
  wait(1s)
  expect tab.count(css(".pin")) == 1 and tab.count(css("[aria-label=\"Class of ‘99\"] .pin")) == 1
  expect site_of(tab, "Class of ‘99") == (-1, -2) and site_of(tab, "York") == (0, -1)
}

test "a link that pins two stations to one place opens with only the first one pinned" {
  clashing = older_map.replace(`"x":0,"y":-2},"is_pinned":false`, `"x":-2,"y":-4},"is_pinned":true`)
  tab = open_link(link_to(clashing))
  expect clashing != older_map and tab.count(css(".pin")) == 1
  expect site_of(tab, "Class of ‘99") == (-1, -2) and site_of(tab, "York") == (0, -2)
}

fn inside(link: Str) -> Text {
  bytes = codec.from_base64(link["/#{prefix}".size..]) else panic("a link is in base 64")
  bytes.utf8_lossy()
}

fn open_courtship() -> BrowserTab {
  love = samples.line("Love", :pink, "School Disco, Dating Sam, Wedding")
  design = Design { lines: [love, samples.line("Work", :blue, "Shop, Wedding")] }
  open_design(design)
}

fn add_dating_sam(tab: BrowserTab) {
  press(tab, "ctrl+end enter")
  tab.paste(stops_field, "Dating Sam")
  wait(1s)
  expect tab.is_visible("4 stations")
}

test "a pinned stop that's deleted isn't in the link, and its pin still waits at home" {
  set_time_limit(120s)
  mine = open_courtship()
  mine.press_in("Dating Sam", "up")
  wait(1s)
  site = site_of(mine, "Dating Sam")
  press(mine, "ctrl+home down shift+down delete")
  wait(each(0s, 1s))
  link = copy_link_in(mine)
  expect inside(link).contains("School Disco") and not inside(link).lower_ascii().contains("sam")

  theirs = open_link(link, browser: "friend")
  expect theirs.texts(css(".index .stop")) == ["School Disco", "Shop", "Wedding"]
  for line in 1..=2 { expect drawn_track(theirs, line) == drawn_track(mine, line) }

  add_dating_sam(theirs)
  expect theirs.count(css(".pin")) == 0

  mine.visit(link)
  wait(1s)
  expect not mine.is_visible("Keep mine")
  mine.reload()
  wait(1s)
  add_dating_sam(mine)
  expect mine.count(css("[aria-label='Dating Sam'] .pin")) == 1
  expect site_of(mine, "Dating Sam") == site
}

type Removal = rows | renamed | merged | whole_line

// Takes Dating Sam off the map.
fn Removal.make(self, tab: BrowserTab) {
  match self {
    :rows => tab.type(stops_field, "Wedding")
    :renamed => tab.type(stops_field, "School Disco\nGap Year\nWedding")
    :merged => tab.type(stops_field, "School Disco\nShop\nWedding")
    :whole_line => tab.click("Remove this line")
  }
}

// The paths of the track, the markers and the pins, and the names in the index.
fn picture(tab: BrowserTab) -> List<Text?> {
  var parts = List<Text?>()
  for line in 1..=tab.count(css(".track")) {
    parts.push(tab.attribute(css(".track:nth-child({line})"), "d"))
  }

  for name in tab.texts(css(".index .stop")) {
    station = "#map [aria-label='{name}']"
    parts.push(name)
    parts.push(tab.attribute(css("{station} .marker"), "d"))
    parts.push(tab.attribute(css(station), "aria-pressed"))
  }

  parts
}

test "however a stop goes, and however soon the link is copied, it holds the map and no more" {
  set_time_limit(120s)
  mine = open_courtship()
  if each(false, true) {
    for name in ["Dating Sam", "Shop"] { mine.press_in(name, "enter") }
  }

  wait(1s)
  each(Removal.all).make(mine)
  wait(each(0s, 1s))
  link = copy_link_in(mine)
  theirs = open_link(link, browser: "friend")
  expect picture(theirs) == picture(mine)

  // Wherever a name might hide in the link, it's there just if it's on the map.
  listed = mine.texts(css(".index .stop")).join("\n").lower_ascii()
  for word in ["disco", "dating", "sam", "gap", "shop", "wedding"] {
    expect inside(link).lower_ascii().contains(word) == listed.contains(word)
  }

  saved = mine.stored(:local, "design")
  mine.visit(link)
  for tab in [mine, open_tab(link)] {
    wait(1s)
    expect not tab.is_visible("Keep mine") and tab.stored(:local, "design") == saved
    expect picture(tab) == picture(theirs)
  }
}

test "an older link still brings its waiting pin, even to a map that's otherwise the same" {
  waiting = older_map.replace(`Class of ‘99\nYork`, "York")
  tab = open_link(link_to(waiting.replace("true},", "false},")))
  tab.visit(link_to(waiting))
  tab.click("Open it")
  tab.paste(stops_field, "\nClass of '99")
  wait(1s)
  expect tab.count(css(".pin")) == 1 and site_of(tab, "Class of '99") == (-1, -2)
}

// The page saved this when the two styles of quotes still made two stations.
const older_sheds = `{"lines":[{"name":"Homes","ink":"red","stops":"\"The Shed\"\nYork"},`
  + `{"name":"Work","ink":"blue","stops":"“The Shed”\nBank"}],`
  + `"spots":[{"key":"\"the shed\"","point":{"x":0,"y":0},"is_pinned":false},`
  + `{"key":"york","point":{"x":2,"y":0},"is_pinned":false},`
  + `{"key":"“the shed”","point":{"x":4,"y":4},"is_pinned":true},`
  + `{"key":"bank","point":{"x":6,"y":4},"is_pinned":false}],"is_settled":true}`

test "an older map's stations that differ only in their quotes open as one, on the pin" {
  tab = open_blank_tab()
  is_link = each(false, true)
  if not is_link { tab.store(:local, "design", older_sheds) }
  tab.visit(if is_link { link_to(older_sheds) } else { "/" })
  wait(1s)
  expect tab.texts(css(".figures li"))[..2] == ["3 stations", "1 interchange"]
  expect tab.texts(css(".index .interchange")) == [`"The Shed"`]
  expect tab.texts(css(".station:has(.pin)")) == [`"The Shed"`]
  expect site_of(tab, `\"The Shed\"`) == (2, 2)
}

fn expect_a_block_below(tab: BrowserTab, name: Str) {
  (x, y) = site_of(tab, name)
  expect_name_at(tab, name, (F64(x), F64(y + 1)))
}

test "an unpinned name's place passes to its new spelling, and then waits at home but not in a link" {
  set_time_limit(120s)
  tab = open_three_homes()
  tab.press_in("York", "enter")
  drag_name(tab, "York", (1.0, 1.0))
  press(tab, "ctrl+home down shift+end")
  spell_slowly(tab, "Old York")
  wait(1s)
  expect_name_at(tab, "Old York", (1.0, 1.0))
  expect tab.attribute("Old York", "aria-pressed") == "false"

  tab.type("Title", "Mine")
  press(tab, "ctrl+home down shift+down delete")
  link = copy_link_in(tab)
  expect inside(link).contains("Leeds") and not inside(link).lower_ascii().contains("york")
  tab.visit(link)
  wait(1s)
  expect not tab.is_visible("Keep mine")

  tab.reload()
  wait(1s)
  press(tab, "ctrl+end enter")
  spell(tab, "Old York")
  wait(1s)
  expect_a_block_below(tab, "Old York")
}

// Where each name's rows and each leader are, as the attributes in a poster's SVG give them.
fn names_in(svg: Str) -> List<Text> {
  tags =
    svg.split('<').list().filter(tag => tag.starts_with("tspan") or tag.contains(`class="leader"`))
  tags.flat_map(tag => ["x", "y", "textLength", "x1", "y1", "x2", "y2"].filter_map(name => {
    rest = try tag.cut_text(" {name}=\"").1
    "{rest.cut('"').0}"
  }))
}

// The same, from the page. `svg` is "#map" or "#poster".
fn names_on(tab: BrowserTab, svg: Str) -> List<Text> {
  var values = List<Text>()
  for i in 0..tab.count(css("{svg} .name")) {
    name = if svg == "#map" { "#station-{i} .name" } else { "#poster :nth-child({i + 1} of .name)" }
    leader = if svg == "#map" {
      "#station-{i} .leader"
    } else {
      "#poster .leader:has(+ :nth-child({i + 1} of .marker))"
    }

    if tab.count(css(leader)) == 1 {
      values.append(["x1", "y1", "x2", "y2"].filter_map(it => tab.attribute(css(leader), it)))
    }

    for row in 1..=tab.count(css("{name} tspan")) {
      values.append(
        ["x", "y", "textLength"].filter_map(
          it => tab.attribute(css("{name} :nth-child({row})"), it)
        )
      )
    }
  }

  values
}

test "a moved name, and every other, is in the same place wherever the map is shown" {
  set_time_limit(300s)
  tab = open_studio()
  (x, y) = name_middle(tab, "Lisbon")
  drag_name(tab, "Lisbon", (x, y - 2.0))
  expect_name_at(tab, "Lisbon", (x, y - 2.0))
  expect tab.count(css("[aria-label=Lisbon] .leader")) == 1 and tab.count(css(".pin")) == 0
  shown = names_on(tab, "#map")

  tab.reload()
  wait(1s)
  theirs = open_link(copy_link_in(tab), browser: "friend")
  expect names_on(tab, "#map") == shown and names_on(theirs, "#map") == shown

  tab.click("Poster")
  expect names_on(tab, "#poster") == shown
  tab.set_printing(true)
  expect names_on(tab, "#poster") == shown and tab.is_visible(css("#poster .leader"))
  tab.set_printing(false)

  expect names_in(downloaded_svg(tab)) == shown
}

test "a saved map or a link with a name nine blocks up opens with it put back" {
  tab = open_studio()
  home = name_middle(tab, "Lisbon")
  (up, is_kept) = each((1600, true), (7200, false))
  moved = json.encode(samples.maya())
    .replace(`"moved_names":{}`, `"moved_names":{"lisbon":{"offset":{"x":0,"y":-` + "{up}" + "}}}")
  if each(false, true) { tab.store(:local, "design", moved) } else { tab.visit(link_to(moved)) }

  wait(1s)
  expect (name_middle(tab, "Lisbon") != home) == is_kept and tab.count(css(".station")) == 30
  expect not tab.is_visible("That link is damaged, or has been cut short.")
}

// The page saved this when a year was part of a name. A pin is waiting for plain York too.
const older_year = `{"title":"","subtitle":"","river":"River of Time",`
  + `"lines":[{"name":"Homes","ink":"red","stops":"Leeds\nYork (1998)\nBath"}],`
  + `"dials":{"compactness":5,"straightness":5,"bundling":7},"seed":1,`
  + `"spots":[{"key":"leeds","point":{"x":0,"y":0},"is_pinned":false},`
  + `{"key":"york","point":{"x":2,"y":0},"is_pinned":true},`
  + `{"key":"bath","point":{"x":6,"y":0},"is_pinned":false},`
  + `{"key":"york (1998)","point":{"x":2,"y":2},"is_pinned":true}],"is_settled":true,`
  + `"moved_names":{"york (1998)":{"offset":{"x":0,"y":800},"wrap":"wide","anchor":"middle"}}}`

test "an older map's stop that has a year keeps its pin and its name's place" {
  tab = open_blank_tab()
  is_link = each(false, true)
  if not is_link { tab.store(:local, "design", older_year) }
  tab.visit(if is_link { link_to(older_year) } else { "/" })
  for _ in 0..2 {
    wait(1s)
    expect tab.texts(css(".station:has(.pin) .name")) == ["York"]
    expect ["Leeds", "York", "Bath"].map(name => site_of(tab, name)) == [(0, 0), (1, 1), (3, 0)]
    expect name_middle(tab, "York") == (1.0, 2.0) and years_under(tab, "York") == ["1998"]
    tab.type("Title", "Mine")
    tab.reload()
  }
}

// The page saved this when an open year was part of a name.
const older_open_year = `{"title":"","subtitle":"","river":"River of Time",`
  + `"lines":[{"name":"Homes","ink":"red","stops":"Leeds\nYork (19\nBath"}],`
  + `"dials":{"compactness":5,"straightness":5,"bundling":7},"seed":1,`
  + `"spots":[{"key":"york (19","point":{"x":2,"y":2},"is_pinned":true},`
  + `{"key":"leeds","point":{"x":0,"y":0},"is_pinned":false},`
  + `{"key":"bath","point":{"x":6,"y":0},"is_pinned":false}],"is_settled":true,`
  + `"moved_names":{"york (19":{"offset":{"x":0,"y":800},"wrap":"wide","anchor":"middle"}},`
  + `"keys_omit_years":true}`

test "an older map's stop that has an open year keeps its pin and its name's place" {
  tab = open_blank_tab()
  is_link = each(false, true)
  if not is_link { tab.store(:local, "design", older_open_year) }
  tab.visit(if is_link { link_to(older_open_year) } else { "/" })
  for _ in 0..2 {
    wait(1s)
    expect tab.texts(css(".station:has(.pin) .name")) == ["York"]
    expect ["Leeds", "York", "Bath"].map(name => site_of(tab, name)) == [(0, 0), (1, 1), (3, 0)]
    expect name_middle(tab, "York") == (1.0, 2.0) and years_under(tab, "York") == []
    tab.type("Title", "Mine")
    tab.reload()
  }
}

// Each name that has a year, and then that year.
fn dated_in(tab: BrowserTab, part: Str) -> Text {
  tab.texts(css("{part} :has(+ .years), {part} .years")).join(", ")
}

test "years move nothing in a sample, and are the same wherever the map is shown" {
  set_time_limit(300s)
  tab = open_studio()
  network = drawn_network(tab)
  tab.click("Edit Work")
  for (keys, year) in [("ctrl+end up up end", " (2011)"), ("ctrl+end", " (2019-2024)")] {
    press(tab, keys)
    spell(tab, year)
  }

  wait(1s)
  expect drawn_network(tab) == network
  tab.reload()
  theirs = open_link(copy_link_in(tab), browser: "friend")
  dated = "Burnout, 2011, Own Studio, 2019–2024"
  for one in [tab, theirs] {
    expect dated_in(one, "#map") == dated and dated_in(one, ".index") == dated
    expect drawn_network(one) == network
  }

  tab.click("Poster")
  for is_printing in [true, false] {
    tab.set_printing(is_printing)
    expect dated_in(tab, "#poster svg") == dated
    expect tab.texts(css(".index-row text:has(.years)")) == ["Burnout 2011", "Own Studio 2019–2024"]
    expect tab.texts(css(".key-row text")).has("Paper Round to Own Studio")
  }

  words = downloaded_svg(tab).split('<').list().map(tag => "{(tag.cut('>').1 else "").trim()}")
  expect words.filter(it => it.contains("201")) == ["2011", "2019–2024", "2011", "2019–2024"]
}
