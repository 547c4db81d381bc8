// Pinching, on a phone's screen.
import random { Rng }
import test_tabs { BrowserTab, css, open_blank_tab, wait }
import ../testing/reading { Place, name_middle, pinned_names, site_of }

with test_tabs

fn open_phone() -> BrowserTab {
  tab = open_blank_tab()
  tab.add_touch_screen()
  tab.resize(390, 844)
  tab.visit("/")
  wait(1s)
  tab
}

// Where a place that's given in blocks is showing now, in pixels from the corner of the stage.
fn on_stage(tab: BrowserTab, block: (F64, F64)) -> Place {
  (stage, map) = (tab.bounding_box(css(".stage")), tab.bounding_box(css("#map")))
  view_box = tab.attribute(css("#map"), "viewBox") else panic("the map has one")
  [left, top, width, height] =
    view_box.words().list().filter_map(it => it.to_float()) else panic("it has four numbers")
  scale = min(map.width / width, map.height / height)
  Place {
    x: map.x - stage.x + map.width / 2.0 + (800.0 * block.0 - left - width / 2.0) * scale,
    y: map.y - stage.y + map.height / 2.0 + (800.0 * block.1 - top - height / 2.0) * scale,
  }
}

fn touch(tab: BrowserTab, finger: Int, at: Place) {
  tab.finger_down(css(".stage"), at.x, at.y, finger: finger)
}

fn slide(tab: BrowserTab, finger: Int, to: Place) {
  tab.finger_move(css(".stage"), to.x, to.y, finger: finger)
}

fn scale_of(tab: BrowserTab) -> F64 {
  tab.bounding_box(css("#map")).width / tab.bounding_box(css(".stage")).width
}

// Nothing is saved until the first change.
fn expect_untouched(tab: BrowserTab) {
  wait(1s)
  expect tab.stored(:local, "design") is none and tab.is_disabled("Undo")
  expect tab.count(css(".pin, .guide, .leader")) == 0
}

type Spot = paper | london | londons_name | paper_round

fn Spot.place(self, tab: BrowserTab) -> Place {
  (x, y) = site_of(tab, "Paper Round")
  on_stage(tab, match self {
    :paper => (-1.75, 3.25)
    :london => (0.0, 0.0)
    :londons_name => name_middle(tab, "London")
    :paper_round => (F64(x), F64(y))
  })
}

test "a pinch zooms and changes nothing, though a finger is on a station or a name" {
  set_time_limit(120s)
  tab = open_phone()
  (first, second) = each(
    (Spot.paper, Spot.london),
    (Spot.london, Spot.paper),
    (Spot.paper, Spot.londons_name),
    (Spot.paper_round, Spot.london),
  )
  (a, b, name) = (first.place(tab), second.place(tab), name_middle(tab, "London"))
  touch(tab, 1, a)
  touch(tab, 2, b)
  slide(tab, 1, Place { x: a.x + (a.x - b.x) / 2.0, y: a.y + (a.y - b.y) / 2.0 })
  slide(tab, 2, Place { x: b.x + (b.x - a.x) / 2.0, y: b.y + (b.y - a.y) / 2.0 })
  for finger in [1, 2] { tab.finger_up(finger) }

  expect_untouched(tab)
  expect scale_of(tab) > 1.5
  expect site_of(tab, "London") == (0, 0) and name_middle(tab, "London") == name
}

test "a second finger cancels a drag, and then one finger still pins and drags" {
  set_time_limit(120s)
  tab = open_phone()
  touch(tab, 1, on_stage(tab, (2.0, 2.0)))
  slide(tab, 1, on_stage(tab, (3.0, 2.0)))
  expect tab.count(css(".guide")) == 1
  touch(tab, 2, Spot.paper.place(tab))
  expect tab.count(css(".guide")) == 0
  for finger in each([1, 2], [2, 1]) { tab.finger_up(finger) }

  expect_untouched(tab)
  expect site_of(tab, "Marathon") == (2, 2)

  touch(tab, 1, on_stage(tab, (0.0, 2.0)))
  tab.finger_up()
  wait(1s)
  touch(tab, 1, on_stage(tab, (2.0, 2.0)))
  slide(tab, 1, on_stage(tab, (3.0, 3.0)))
  tab.finger_up()
  wait(1s)
  expect pinned_names(tab) == ["Burnout", "Marathon"]
  expect site_of(tab, "Burnout") == (0, 2) and site_of(tab, "Marathon") == (3, 3)
}

type Ground = marker | name | paper

// The stations that are given are near the middle, so they show when the map is zoomed in.
fn Ground.near(self, tab: BrowserTab, names: [Str], edit rng: Rng) -> Place {
  name = names[rng.below(names.size)]
  (x, y) = site_of(tab, name)
  on_stage(tab, match self {
    :marker => (F64(x), F64(y))
    :name => name_middle(tab, name)

    // A finger that lands within some 15 pixels of a station counts as being on it.
    :paper => if x < 0 { (-1.75, 2.2) } else { (2.0, 3.0) }
  })
}

fn any_place(tab: BrowserTab, names: [Str], edit rng: Rng) -> Place {
  at = Ground.all[rng.below(3)].near(tab, names, edit rng)

  // It may have been panned out of sight. This keeps off the zoom buttons too.
  Place { x: at.x.clamp(30.0, 360.0), y: at.y.clamp(30.0, 220.0) }
}

fn nearby(at: Place, edit rng: Rng) -> Place {
  Place { x: at.x + F64(rng.between(-25, 25)), y: at.y + F64(rng.between(-25, 25)) }
}

test "wherever fingers land and however they lift, two or more only zoom and pan" {
  set_time_limit(120s)
  tab = open_phone()
  (ground, seed) = each((Ground.marker, 1), (Ground.name, 2), (Ground.paper, 3))
  var rng = random.new(seed)
  sides: List<List<Str>> = [["The Band", "The Damp Flat"], ["Glastonbury", "London"]]
  for (is_zoomed, has_moved) in [(false, false), (false, true), (true, false), (true, true)] {
    tab.press_in(css(".zoomable-frame"), "0")
    if is_zoomed { tab.press("+") }
    wait(1s)
    side = if ground == :paper { 0 } else { rng.below(2) }
    var first = ground.near(tab, sides[side], edit rng)
    touch(tab, 1, first)
    if has_moved {
      first.x += if side == 0 { -36.0 } else { 36.0 }
      slide(tab, 1, first)
    }

    (second, before) = (any_place(tab, sides[1 - side], edit rng), scale_of(tab))
    touch(tab, 2, second)
    first = Place {
      x: first.x + (first.x - second.x) / 4.0,
      y: first.y + (first.y - second.y) / 4.0,
    }

    slide(tab, 1, first)

    // If there's nothing to drag or pan, the browser takes a finger that moves, to scroll the page.
    is_scrolling = ground == :paper and has_moved and not is_zoomed
    expect (scale_of(tab) / before - if is_scrolling { 1.0 } else { 1.25 }).abs() < 0.02

    var down: List<Int> = [1, 2], landed = 2
    while not down.is_empty() {
      (i, at) = (rng.below(down.size), any_place(tab, ["London", "The Startup"], edit rng))
      match rng.below(4) {
        0 if landed < 5 => {
          landed += 1
          touch(tab, landed, at)
          down.push(landed)
        }
        1 => slide(tab, down[i], nearby(at, edit rng))
        else => tab.finger_up(down.remove(i))
      }
    }

    expect_untouched(tab)
  }
}

test "a pinch changes nothing though one finger has missed the map" {
  set_time_limit(120s)
  tab = open_phone()
  for finger in each([1, 2], [2, 1]) {
    if finger == 1 {
      touch(tab, 1, Spot.london.place(tab))
    } else {
      tab.finger_down(css("h1"), 5.0, 5.0, finger: 2)
    }
  }

  slide(tab, 1, on_stage(tab, (0.0, 3.0)))
  for finger in [1, 2] { tab.finger_up(finger) }

  expect_untouched(tab)
}

test "a finger whose station goes from under it isn't counted once it has lifted" {
  set_time_limit(120s)
  tab = open_phone()
  touch(tab, 2, Spot.london.place(tab))
  tab.store(:local, "design", `{"lines": [{"name": "", "ink": "red", "stops": "Ely\nRye"}]}`)
  wait(1s)
  tab.finger_up(2)
  (x, y) = site_of(tab, "Ely")
  touch(tab, 1, on_stage(tab, (F64(x), F64(y))))
  tab.finger_up()
  expect tab.count(css(".pin")) == 1
}
