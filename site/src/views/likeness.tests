// The page, a link, the poster's preview, its print and its download all show the same map.
import test_tabs { BrowserTab, css, wait }
import ../testing/acting { copy_link_in, downloaded_svg, drag_name, press, spell }
import ../testing/opening { open_link, open_studio }
import ../testing/reading { drawn_network, expect_name_at, name_middle }

with test_tabs

// Where each name's rows and each leader are, as the attributes in a poster's SVG give them.
fn names_in(svg: Str) -> List<Text> {
  tags =
    svg.split('<').list().filter(tag => tag.starts_with("tspan") or tag.contains(`class="leader"`))
  tags.flat_map(tag => ["x", "y", "textLength", "x1", "y1", "x2", "y2"].filter_map(name => {
    rest = try tag.cut_text(" {name}=\"").1
    "{rest.cut('"').0}"
  }))
}

// The same, from the page. `svg` is "#map" or "#poster".
fn names_on(tab: BrowserTab, svg: Str) -> List<Text> {
  var values = List<Text>()
  for i in 0..tab.count(css("{svg} .name")) {
    name = if svg == "#map" { "#station-{i} .name" } else { "#poster :nth-child({i + 1} of .name)" }
    leader = if svg == "#map" {
      "#station-{i} .leader"
    } else {
      "#poster .leader:has(+ :nth-child({i + 1} of .marker))"
    }

    if tab.count(css(leader)) == 1 {
      values.append(["x1", "y1", "x2", "y2"].filter_map(it => tab.attribute(css(leader), it)))
    }

    for row in 1..=tab.count(css("{name} tspan")) {
      values.append(
        ["x", "y", "textLength"].filter_map(
          it => tab.attribute(css("{name} :nth-child({row})"), it)
        )
      )
    }
  }

  values
}

test "a moved name, and every other, is in the same place wherever the map is shown" {
  set_time_limit(300s)
  tab = open_studio()
  (x, y) = name_middle(tab, "Lisbon")
  drag_name(tab, "Lisbon", (x, y - 2.0))
  expect_name_at(tab, "Lisbon", (x, y - 2.0))
  expect tab.count(css("[aria-label=Lisbon] .leader")) == 1 and tab.count(css(".pin")) == 0
  shown = names_on(tab, "#map")

  tab.reload()
  wait(1s)
  theirs = open_link(copy_link_in(tab), browser: "friend")
  expect names_on(tab, "#map") == shown and names_on(theirs, "#map") == shown

  tab.click("Poster")
  expect names_on(tab, "#poster") == shown
  tab.set_printing(true)
  expect names_on(tab, "#poster") == shown and tab.is_visible(css("#poster .leader"))
  tab.set_printing(false)

  expect names_in(downloaded_svg(tab)) == shown
}

// Each name that has a year, and then that year.
fn dated_in(tab: BrowserTab, part: Str) -> Text {
  tab.texts(css("{part} :has(+ .years), {part} .years")).join(", ")
}

test "years move nothing in a sample, and are the same wherever the map is shown" {
  set_time_limit(300s)
  tab = open_studio()
  network = drawn_network(tab)
  tab.click("Edit Work")
  for (keys, year) in [("ctrl+end up up end", " (2011)"), ("ctrl+end", " (2019-2024)")] {
    press(tab, keys)
    spell(tab, year)
  }

  wait(1s)
  expect drawn_network(tab) == network
  tab.reload()
  theirs = open_link(copy_link_in(tab), browser: "friend")
  dated = "Burnout, 2011, Own Studio, 2019–2024"
  for one in [tab, theirs] {
    expect dated_in(one, "#map") == dated and dated_in(one, ".index") == dated
    expect drawn_network(one) == network
  }

  tab.click("Poster")
  for is_printing in [true, false] {
    tab.set_printing(is_printing)
    expect dated_in(tab, "#poster svg") == dated
    expect tab.texts(css(".index-row text:has(.years)")) == ["Burnout 2011", "Own Studio 2019–2024"]
    expect tab.texts(css(".key-row text")).has("Paper Round to Own Studio")
  }

  words = downloaded_svg(tab).split('<').list().map(tag => "{(tag.cut('>').1 else "").trim()}")
  expect words.filter(it => it.contains("201")) == ["2011", "2019–2024", "2011", "2019–2024"]
}
