import test_tabs { BrowserTab, becomes_true, css, wait }
import ../design { Design, Line }
import ../testing/acting { download_both, downloaded_svg, stops_field, type_stops }
import ../testing/opening { open_crossroads, open_design, open_from_scratch, open_three_homes }

with test_tabs

test "the poster has the same track as the map, with a key and an index" {
  tab = open_crossroads()
  tab.click("Poster")
  expect tab.texts(css(".key-row text")) == ["Homes", "Attic to Zoo", "Jobs", "École to Eden"]
  expect tab.texts(css(".index-row text")).join(" ")
    == "Attic Zone 1 B2 bus Zone 1 B3 École Zone 1 B2 Eden Zone 3 C2 Hub Zone 1 B2 Pier Zone 2 B3 Zoo Zone 3 B4"
  expect tab.count(css(".index-row [fill='#1453a8']")) == 3
  expect tab.attribute(css("#poster .track:last-child"), "d")
    == tab.attribute(css("#map .track:last-child"), "d")
}

test "there's no poster of an empty map, and the key describes a loop or a lone stop" {
  (stops, ends) = each(("Cork", "Cork only"), ("Cork, Oslo, Rome, Cork", "Cork and back"))
  tab = open_from_scratch()
  wait(1s)
  expect tab.is_disabled("Poster")
  type_stops(tab, stops)
  tab.click("Poster")
  expect tab.texts(css(".key-row text")) == ["Homes", ends]
}

test "the poster downloads as an SVG that stands alone, and as a PNG" {
  set_time_limit(120s)
  tab = open_crossroads()
  tab.type("Title", "Al & <Bo>")
  wait(1s)
  tab.click("Poster")
  (svg, png) = download_both(tab)
  expect svg.name == "Al & <Bo>.svg" and svg.text().contains(">Al &amp; &lt;Bo&gt;<")
  expect svg.text().contains(`xmlns="http://www.w3.org/2000/svg"`)
  expect png.body[1..4] == "PNG".bytes and png.body.be32(16) == 3500
}

test "a poster that's downloaded at the first chance has the stop that was just typed" {
  set_time_limit(120s)
  tab = open_crossroads()
  tab.type(stops_field, "Attic\nHub\nWedding")
  tab.click("Poster")
  expect becomes_true(30s, () => not tab.is_disabled("Download SVG"))
  tab.click("Download SVG")
  expect tab.downloads().map(file => file.text().contains(">Wedding<")) == [true]
}

type Change = stop | line_name | ink | removed_line | pin | dial | regrow | undo | other_tab

fn Change.make(self, tab: BrowserTab) {
  match self {
    :stop => tab.type(stops_field, "Attic\nHub\nWedding")
    :line_name => tab.type("Line name", "Houses")
    :ink => tab.click("Teal")
    :removed_line => tab.click("Remove this line")
    :pin => tab.press_in("Zoo", "up")
    :dial => tab.type("Compact", "10")
    :regrow => tab.click("Regrow")
    :undo => {
      type_stops(tab, "Cork")
      tab.click("Undo")
    }
    :other_tab => {
      tab.click("Poster")
      tab.store(:local, "design", `{"lines": [{"name": "", "ink": "red", "stops": "A\nB"}]}`)
      return
    }
  }

  tab.click("Poster")
}

// The poster's words, and the color and path of its first line. It's none if there's no poster.
fn shown_poster(tab: BrowserTab) -> List<Text>? {
  if tab.count(css("#poster")) == 0 { return none }
  track = css("#poster .track:first-child")
  tab.texts(css("#poster text")) + ["stroke", "d"].filter_map(name => tab.attribute(track, name))
}

test "after any change, the only poster that can be seen, saved or printed is the finished one" {
  set_time_limit(120s)
  tab = open_crossroads()
  each(Change.all).make(tab)
  var shown = Set<List<Text>>()
  for _ in 0..20 {
    poster = shown_poster(tab)
    if poster is some(it) { _ = shown.add(it) }
    for button in ["Download PNG", "Download SVG", "Print"] {
      expect tab.is_disabled(button) == (poster is none)
    }

    wait(50ms)
  }

  expect shown.size == 1 and shown_poster(tab) is not none
}

// Word processors and slides use a vertical tab for a line break within a paragraph.
test "a dedication that's pasted with a soft line break can be downloaded" {
  set_time_limit(120s)
  tab = open_crossroads()
  tab.paste("Dedication", "Happy\u{b}birthday")
  wait(1s)
  tab.click("Poster")
  expect downloaded_svg(tab).contains(">Happy birthday<")
}

test "the poster can be downloaded with any awkward character, in any field" {
  set_time_limit(120s)
  codes = List.filled_by(256, code => code) + [0x2028, 0xfdd0, 0xfeff, 0xfffe, 0xffff, 0x10ffff]
  var words = "First"
  for letter in codes.filter_map(code => Char.of(u32(code))) { words.push_char(letter) }

  words.add("🎂 Last")
  line = Line { name: words, ink: :red, stops: words }
  design = Design { title: words, subtitle: words, river: words, lines: [line] }
  tab = open_design(design)
  tab.click("Poster")

  // It ends the four names and the line's route in the key. The index breaks it between two rows.
  svg = downloaded_svg(tab)
  expect ["🎂 Last<", "🎂<", ">Last<"].map(it => svg.split_text(it).list().size - 1) == [5, 1, 1]
}

test "a control character is a space in the preview, the print, the download and a stop's name" {
  set_time_limit(120s)
  lines: List<Line> = [
    Line { name: "Homes", ink: :red, stops: "Leeds\nNew\u{1}York\n\u{2}" },
    Line { name: "Work", ink: :blue, stops: "New York\nBank" },
  ]
  design = Design { title: "The Tom\u{b}Line", lines }
  tab = open_design(design)
  expect tab.texts(css(".index .stop")) == ["Bank", "Leeds", "New York"]
  expect tab.texts(css(".index .interchange")) == ["New York"]
  expect tab.count(css("#map [aria-label='New York']")) == 1

  tab.click("Poster")
  expect downloaded_svg(tab).contains(">The Tom Line<")
  expect tab.downloads().map(file => file.name) == ["The Tom Line.svg", "The Tom Line.png"]
  tab.set_printing(each(false, true))
  expect tab.texts(css(".banner text"))[0] == "The Tom Line"
}

// All that's shown outside the boxes, and all that's downloaded, of a map that has each of these
// gaps between the words of every field. One line's name and one row have nothing else.
fn shown_with(gaps: [Char], browser: Str) -> List<Text> {
  words = gaps.map(gap => "{gap}W").join("")
  (row, blank) = (words.replace("\n", " "), gaps.map(gap => "{gap}").join(""))
  lines: List<Line> = [
    Line { name: words, ink: :red, stops: "Leeds\n{blank}" },
    Line { name: blank, ink: :blue, stops: "Leeds\n{row}" },
    Line { name: "Work", ink: :green, stops: "Bank\n{"W ".repeat(gaps.size)}" },
  ]
  design = Design { title: words, subtitle: words, river: words, lines }
  tab = open_design(design, browser: browser)
  tab.press_in("Add a stop from another line", "down")
  expect tab.count(css("[role=option]")) == 2

  // `screen` writes a box as <Label: "text">.
  var shown = tab.screen().split('<').list().map(part => "{part.cut_last('>').1 else part}")
  shown.append(tab.texts(css("#map text")))
  tab.press("escape")
  tab.click("Poster")
  shown.push(downloaded_svg(tab))
  shown.append(tab.downloads().map(file => file.name))
  for is_printing in [false, true] {
    tab.set_printing(is_printing)
    shown.append(tab.texts(css("#poster text")))

    // `texts` reads some control characters as spaces, but a box is wider than one.
    shown.append(tab.bounding_boxes(css("#poster text")).map(box => box.width.to_fixed(1)))
  }

  shown
}

test "outside its box, any control character in any field is just what a space would be" {
  set_time_limit(120s)

  // A downloaded file can't have the last two either.
  codes = List.filled_by(0xa0, code => code).filter(code => code is not 0x20..=0x7e)
  controls = (codes + [0xfffe, 0xffff]).filter_map(code => Char.of(u32(code)))
  expect shown_with(controls, "pasted") == shown_with(controls.map(_ => ' '), "typed")
}

test "a title of spaces is no title, on the banner and in the files' names" {
  set_time_limit(120s)
  tab = open_three_homes()
  tab.type("Title", "   ")
  wait(1s)
  tab.click("Poster")
  expect tab.texts(css(".banner text"))[0] == "Subway of Your Life"
  (svg, png) = download_both(tab)
  expect svg.name == "Subway map.svg" and png.name == "Subway map.png"
}
