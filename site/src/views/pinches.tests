// Pinching, on a phone's screen.
import test_tabs { BrowserTab, css, open_blank_tab, wait }
import ../reading { Place, name_middle, number_of, site_of }

with test_tabs

fn open_phone() -> BrowserTab {
  tab = open_blank_tab()
  tab.add_touch_screen()
  tab.resize(390, 844)
  tab.visit("/")
  wait(1s)
  tab
}

// Where a place that's given in blocks is showing now, in pixels from the corner of the stage.
fn on_stage(tab: BrowserTab, block: (F64, F64)) -> Place {
  (stage, map) = (tab.bounding_box(css(".stage")), tab.bounding_box(css("#map")))
  view_box = tab.attribute(css("#map"), "viewBox") else panic("the map has one")
  [left, top, width, height] =
    view_box.words().list().filter_map(it => it.to_float()) else panic("it has four numbers")
  scale = min(map.width / width, map.height / height)
  Place {
    x: map.x - stage.x + map.width / 2.0 + (800.0 * block.0 - left - width / 2.0) * scale,
    y: map.y - stage.y + map.height / 2.0 + (800.0 * block.1 - top - height / 2.0) * scale,
  }
}

fn touch(tab: BrowserTab, finger: Int, at: Place) {
  tab.finger_down(css(".stage"), at.x, at.y, finger: finger)
}

fn slide(tab: BrowserTab, finger: Int, to: Place) {
  tab.finger_move(css(".stage"), to.x, to.y, finger: finger)
}

fn scale_of(tab: BrowserTab) -> F64 {
  tab.bounding_box(css("#map")).width / tab.bounding_box(css(".stage")).width
}

// Nothing is saved until the first change.
fn expect_untouched(tab: BrowserTab) {
  wait(1s)
  expect tab.stored(:local, "design") is none and tab.is_disabled("Undo")
  expect tab.count(css(".pin, .guide, .leader")) == 0
}

type Spot = paper | london | londons_name | paper_round

fn Spot.place(self, tab: BrowserTab) -> Place {
  (x, y) = site_of(tab, "Paper Round")
  on_stage(tab, match self {
    :paper => (-1.75, 3.25)
    :london => (0.0, 0.0)
    :londons_name => name_middle(tab, "London")
    :paper_round => (F64(x), F64(y))
  })
}

test "a pinch zooms and changes nothing, though a finger is on a station or a name" {
  set_time_limit(120s)
  tab = open_phone()
  (first, second) = each(
    (Spot.paper, Spot.london),
    (Spot.london, Spot.paper),
    (Spot.paper, Spot.londons_name),
    (Spot.paper_round, Spot.london),
  )
  (a, b, name) = (first.place(tab), second.place(tab), name_middle(tab, "London"))
  touch(tab, 1, a)
  touch(tab, 2, b)
  slide(tab, 1, Place { x: a.x + (a.x - b.x) / 2.0, y: a.y + (a.y - b.y) / 2.0 })
  slide(tab, 2, Place { x: b.x + (b.x - a.x) / 2.0, y: b.y + (b.y - a.y) / 2.0 })
  for finger in [1, 2] { tab.finger_up(finger) }

  expect_untouched(tab)
  expect scale_of(tab) > 1.5
  expect site_of(tab, "London") == (0, 0) and name_middle(tab, "London") == name
}

test "a second finger cancels a drag, and then one finger still pins and drags" {
  set_time_limit(120s)
  tab = open_phone()
  touch(tab, 1, on_stage(tab, (2.0, 2.0)))
  slide(tab, 1, on_stage(tab, (3.0, 2.0)))
  expect tab.count(css(".guide")) == 1
  touch(tab, 2, Spot.paper.place(tab))
  expect tab.count(css(".guide")) == 0
  for finger in each([1, 2], [2, 1]) { tab.finger_up(finger) }

  expect_untouched(tab)
  expect site_of(tab, "Marathon") == (2, 2)

  touch(tab, 1, on_stage(tab, (0.0, 2.0)))
  tab.finger_up()
  wait(1s)
  touch(tab, 1, on_stage(tab, (2.0, 2.0)))
  slide(tab, 1, on_stage(tab, (3.0, 3.0)))
  tab.finger_up()
  wait(1s)
  expect tab.texts(css(".station:has(.pin) .name")) == ["Burnout", "Marathon"]
  expect site_of(tab, "Burnout") == (0, 2) and site_of(tab, "Marathon") == (3, 3)
}
