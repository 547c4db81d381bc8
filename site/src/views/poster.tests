// The poster's index, as Chromium lays it out.
import test_tabs { BrowserTab, becomes_true, css }
import ../reading { number_of, open_homes }

with test_tabs

// Returns the rows of each entry's name, with any year that's beside it. They have to be full size,
// and to touch nothing.
fn legible_entries(tab: BrowserTab) -> List<List<Text>> {
  sheet = tab.bounding_box(css("#poster > rect:first-child"))
  boxes = tab.bounding_boxes(css(".index-row"))
  var entries = List<List<Text>>()
  for i, box in boxes {
    expect boxes.count(other => other.overlaps(box)) == 1
    expect box.x + box.width < sheet.x + sheet.width and box.y + box.height < sheet.y + sheet.height

    entry = "#poster :nth-child({i + 1} of .index-row)"
    name = "{entry} text:has(~ circle):not(.years)"
    parts = tab.bounding_boxes(css("{entry} > *"))
    for row, part in tab.bounding_boxes(css(name)) {
      expect number_of(tab, "{entry} > :nth-child({row + 1})", "font-size") == 160.0
      expect parts.count(other => other.overlaps(part)) == 1
    }

    entries.push(tab.texts(css(name)))
  }

  entries
}

test "a long entry goes on further rows, in the preview, the print and the download" {
  set_time_limit(120s)
  entries: List<Text> = [
    "Bath",
    "King Edward's Grammar 1998–2005",
    "Leeds",
    "Moscow Commonwealth Museum 1980–1990",
    "The Royal Northern College of Music and Dramatic Arts Club 1980–1990",
  ]
  tab = open_homes(
    "Leeds, Moscow Commonwealth Museum (1980-1990), King Edward's Grammar (1998-2005), "
      + "The Royal Northern College of Music and Dramatic Arts Club (1980-1990), Bath"
  )
  tab.click("Poster")
  previewed = legible_entries(tab)
  expect previewed.map(rows => rows.join(" ")) == entries
  expect previewed.map(rows => rows.size) == [1, 2, 1, 2, 3]
  expect tab.texts(css(".index-row .years")) == ["1998–2005", "1980–1990", "1980–1990"]
  tab.set_printing(true)
  expect legible_entries(tab) == previewed
  tab.set_printing(false)

  // The PNG is made from the SVG.
  tab.click("Download SVG")
  tab.click("Download PNG")
  expect becomes_true(30s, () => tab.downloads().size == 2)
  rows = tab.downloads()[0]
    .text()
    .split_text("<text ")
    .list()
    .filter(text => text.cut('>').0.contains(`font-size="160"`))
    .map(text => "<{text}".split('<').list().map(tag => tag.cut('>').1 else "").join(""))
  expect rows == previewed.flat_map(entry => entry)
}
