// The ways that a page test opens a map, and the maps that several of them use.
import codec
import json
import test_tabs { BrowserTab, open_blank_tab, open_tab, wait }
import ./acting { type_stops }
import ../design { Design }
import ../editions { to_saved }

// Opens a tab, and waits for its map to grow.
pub fn open_link(address: Str, browser: Str = "tab") -> BrowserTab {
  tab = open_tab(address, browser: browser)
  wait(1s)
  tab
}

pub fn open_studio() -> BrowserTab { open_link("/") }

pub fn open_from_scratch() -> BrowserTab {
  tab = open_studio()
  tab.click("New map")
  tab.click("Start from scratch")
  tab
}

// Here and below, `saved` is a design's JSON.
pub fn link_to(saved: Str) -> Text { "/#map={codec.base64_url(saved)}" }

pub fn open_design(design: Design, browser: Str = "tab") -> BrowserTab {
  open_link(link_to(to_saved(design)), browser: browser)
}

// Opens the page in a browser that has this map in its storage. Fewer frames make the waits quick.
pub fn open_saved(saved: Str) -> BrowserTab {
  tab = open_blank_tab()
  tab.store(:local, "design", saved)
  tab.visit("/")
  tab.set_frame_rate(4)
  wait(1s)
  tab
}

// The lines of the sample that the studio opens on.
pub const maya_lines: List<Text> = [
  "Day One, Elm Road, Nan’s Attic, Leeds, The Damp Flat, London, Lisbon, Hackney, Number 42",
  "Paper Round, Chip Shop, Leeds, The Damp Flat, London, The Startup, Burnout, Freelance, Own Studio",
  "Recorder, Elm Road, Choir, The Band, Glastonbury, Met Sam, Karaoke, Lullabies",
  "First Crush, The Band, The Damp Flat, London, Met Sam, Lisbon, Hackney, I Do, Baby Ida, Lullabies",
  "Brownie Camp, Interrail, Glastonbury, Lost in Peru, Lisbon, Surf School, Marathon",
]

// A map whose one line is Homes.
pub fn open_homes(stops: Str) -> BrowserTab {
  tab = open_saved(`{"lines": [{"name": "Homes", "ink": "red", "stops": ""}]}`)
  type_stops(tab, stops)
  tab
}

// A map whose stations are in known places, two steps to a column or a row.
//
//             École
//     Attic    Hub     bus     Pier     .     Zoo
//               .
//              Eden
pub fn open_crossroads() -> BrowserTab {
  places = [
    ("attic", -2, 0), ("hub", 0, 0), ("bus", 2, 0), ("pier", 4, 0), ("zoo", 8, 0), ("école", 0, -2),
    ("eden", 0, 4),
  ]
  spots = places.map(((key, x, y)) => "\{\"key\": \"{key}\", \"point\": \{\"x\": {x}, \"y\": {y}}}")
  lines = [
    `{"name": "Homes", "ink": "red", "stops": "Attic\nHub\nbus\nPier\nZoo"}`,
    `{"name": "Unused", "ink": "green", "stops": ""}`,
    `{"name": "Jobs", "ink": "blue", "stops": "École\nhub\nEden"}`,
  ]
  tab = open_tab("/")
  tab.store(
    :local,
    "design",
    "\{\"is_settled\": true, \"lines\": [{lines.join(",")}], \"spots\": [{spots.join(",")}]}",
  )
  wait(1s)
  tab
}

// A map whose one line is Homes. Each stop is pinned on row 0, this many blocks across.
pub fn open_pinned_homes(stops: [(Str, Int)]) -> BrowserTab {
  spots = stops.map(
    ((name, x)) => json.fill(
      `{"key": ?, "point": {"x": ?, "y": 0}, "is_pinned": true}`,
      name.lower_ascii(),
      2 * x,
    )
  )
  line = json.fill(`{"name": "Homes", "ink": "red", "stops": ?}`, stops.map(it => it.0).join("\n"))
  open_saved("\{\"lines\": [{line}], \"spots\": [{spots.join(",")}]}")
}

pub fn open_three_homes() -> BrowserTab {
  open_pinned_homes([("Leeds", 0), ("York", 1), ("Bath", 3)])
}
