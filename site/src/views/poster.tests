// The poster's index, as Chromium lays it out.
import random
import test_tabs { BrowserTab, css }
import ../design { Design }
import ../samples
import ../testing/acting { downloaded_svg }
import ../testing/opening { open_design, open_homes }
import ../testing/reading { number_of }

with test_tabs

// Returns the rows of each entry's name, with any year that's beside it. They have to be full size,
// and to touch nothing.
fn legible_entries(tab: BrowserTab) -> List<List<Text>> {
  sheet = tab.bounding_box(css("#poster > rect:first-child"))
  boxes = tab.bounding_boxes(css(".index-row"))
  var entries = List<List<Text>>()
  for i, box in boxes {
    expect boxes.count(other => other.overlaps(box)) == 1
    expect box.x + box.width < sheet.x + sheet.width and box.y + box.height < sheet.y + sheet.height

    entry = "#poster :nth-child({i + 1} of .index-row)"
    name = "{entry} text:has(~ circle):not(.years)"
    parts = tab.bounding_boxes(css("{entry} > *"))
    for row, part in tab.bounding_boxes(css(name)) {
      expect number_of(tab, "{entry} > :nth-child({row + 1})", "font-size") == 160.0
      expect parts.count(other => other.overlaps(part)) == 1
    }

    entries.push(tab.texts(css(name)))
  }

  entries
}

test "a long entry goes on further rows, in the preview, the print and the download" {
  set_time_limit(120s)
  entries: List<Text> = [
    "Bath",
    "King Edward's Grammar 1998–2005",
    "Leeds",
    "Moscow Commonwealth Museum 1980–1990",
    "The Royal Northern College of Music and Dramatic Arts Club 1980–1990",
  ]
  tab = open_homes(
    "Leeds, Moscow Commonwealth Museum (1980-1990), King Edward's Grammar (1998-2005), "
      + "The Royal Northern College of Music and Dramatic Arts Club (1980-1990), Bath"
  )
  tab.click("Poster")
  previewed = legible_entries(tab)
  expect previewed.map(rows => rows.join(" ")) == entries
  expect previewed.map(rows => rows.size) == [1, 2, 1, 2, 4]
  expect tab.texts(css(".index-row .years")) == ["1998–2005", "1980–1990", "1980–1990"]
  tab.set_printing(true)
  expect legible_entries(tab) == previewed
  tab.set_printing(false)

  index = downloaded_svg(tab).cut_text("Index of stops").1 else panic("the poster has an index")
  rows = index.split_text("<text ")
    .list()
    .filter(text => text.cut('>').0.contains(`font-size="160"`))
    .map(text => "<{text}".split('<').list().map(tag => tag.cut('>').1 else "").join(""))
  expect rows == previewed.flat_map(entry => entry)
}

// Some are much wider than the page would guess, and some have no gap to break at.
const words: List<Text> = [
  "of", "Hill", "Road", "Museum", "Commonwealth", "WOMAD", "Щукино", "東京", "🎸", "100%", "—",
  "Café", "القاهرة", "Stratford-upon-Avon", "Llanfairpwllgwyngyllgogerychwyrndrobwll",
]

const years: List<List<Text>> = [[], ["1985"], ["1980–1990"], ["1970", "1971–1972", "1973", "1974"]]

fn without_spaces(text: Str) -> Text { text.replace(" ", "") }

test "whatever its name, years and lines, an entry is whole, full size and touches nothing" {
  set_time_limit(120s)
  var rng = random.new(each(1, 2, 3))
  var design = Design { lines: List.filled(10, samples.line("", :red, "")) }
  var expected = List<Text>(), all_years = List<Text>()
  for letter in "ABCDEFGHIJKL".chars {
    var name = "{letter}"
    for _ in 0..rng.between(0, 7) {
      name.add(" " + words[rng.below(words.size)].repeat(if rng.chance(0.2) { 5 } else { 1 }))
    }

    own = years[rng.below(years.size)]
    for edit line in design.lines[..[1, 1, 2, 10][rng.below(4)]] {
      line.stops.add("{name}\n" + own.map(year => "{name} ({year})\n").join(""))
    }

    expected.push(without_spaces(if own is [only] { name + only } else { name }))
    all_years.extend(own)
  }

  tab = open_design(design)
  tab.click("Poster")
  expect legible_entries(tab).map(rows => without_spaces(rows.join(""))) == expected
  expect tab.texts(css(".index-row .years")).join(", ") == all_years.join(", ")
}
