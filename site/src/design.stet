// Everything that a person has typed and chosen. This is what's saved, shared and undone.
// This file has its lines, and the parts in design/ have the rest of what it does.
import json { Json }
import ./edits
import ./layout/dials { Dials }
import ./layout/placement { Footing }
import ./layout/router
import ./rules/diagram { Diagram }
import ./rules/grid { Point }
import ./rules/invisibles { controls_as_spaces, looks_blank }
import ./rules/name_places { NamePlace, NamePlaces }
import ./rules/network { Network, Stop, lists, read_stops, spells }
import ./rules/sites { Sites }
import ./rules/spots { Spot, Spots, is_within_edge }
import ./rules/years { Dated }

part design/growth, design/links, design/names, design/pins, design/stops, design/years

pub data Design {
  title: Text = "",
  subtitle: Text = "",
  river: Text = "River of Time",
  lines: List<Line> = [],
  dials: Dials = Dials {},
  // Regrow changes this, to get another layout.
  seed: u32 = 1,
  // Where the stations stand, and which are pinned.
  spots: Spots = Spots(),
  // Whether the spots are the layout's last word. If not, they're where it starts from.
  is_settled: Bool = false,
  moved_names: NamePlaces = NamePlaces(),
}

spec fn Design.is_listed(self, key: Str) -> Bool {
  any line in @lines { lists(line.stops, key) }
}

pub fn Design.network(self) -> Network {
  claim result.routes.size == @lines.size
  claim every i, line in @lines {
    spells(result.routes[i], result.stations, read_stops(line.stops))
  }

  // There's a station for each name that's typed on some row, and for no other.
  claim every key: Text { (result.find(key) is not none) == @is_listed(key) }

  Network(@lines.map(line => read_stops(line.stops)))
}

pub fn Design.add_line(edit self) {
  claim @spots.has_pins_of(old @spots)
  claim @moved_names.is_same_as(old @moved_names)

  ink = Ink.all.min_by(ink => @lines.count(line => line.ink == ink)) else Ink.red
  @lines.push(Line { name: "", ink, stops: "" })
}

pub fn Design.remove_line(edit self, line: Int) {
  claim @spots.has_pins_of(old @spots) and @lines == (old @lines).without(line)
  claim @moved_names.is_same_as(old @moved_names)

  _ = @lines.remove(line)
  @is_settled = false
}

// `stops` is the text as it was typed, with a stop on each row.
pub data Line { name: Text, ink: Ink, stops: Text }
pub Line is Json

pub fn Line.title(self) -> Text {
  if looks_blank(@name) { "{@ink.label} line" } else { controls_as_spaces(@name).trim() }
}

pub table Ink | label: Str | color: Literal {
  red         | "Red"      | "#dc2f2a"
  blue        | "Blue"     | "#1453a8"
  green       | "Green"    | "#0c8a4a"
  yellow      | "Yellow"   | "#f4b400"
  purple      | "Purple"   | "#8c3a9e"
  sky         | "Sky blue" | "#23a8e0"
  orange      | "Orange"   | "#f07818"
  pink        | "Pink"     | "#ee7fa9"
  brown       | "Brown"    | "#94582a"
  lime        | "Lime"     | "#86b925"
  teal        | "Teal"     | "#12a5a0"
  gray        | "Gray"     | "#747f88"
}

pub Ink is Json

// Save a design through editions.stet, which writes and reads these two fields itself.
pub Design is Json { removed = ["keys_omit_years", "keys_omit_open_years"] }
