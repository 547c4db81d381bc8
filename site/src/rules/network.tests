fn names(text: Str) -> List<Text> { read_stops(text).map(stop => stop.name) }

expect names("") == []
expect names("  Elm   Road \r\n\n \u{200b} \nParis, Texas") == ["Elm Road", "Paris, Texas"]
expect names("Home\nhome\nAway\nHome") == ["Home", "Away", "Home"]

expect Stop("CAFÉ").key == Stop("cafe\u{301}").key
expect Stop("Nan’s").key == Stop("nan's").key
expect Stop("Flat 1").key != Stop("Flat l").key
expect Stop("🎸").key != Stop("🎹").key

test "a shared name is one station, spelled as it was first typed" {
  network = Network(["Leeds\nYork", "", "Hull\nYORK\nLeeds\nHull"].map(read_stops))
  expect network.stations.map(station => station.name) == ["Leeds", "York", "Hull"]
  expect network.routes == [[0, 1], [], [2, 1, 0, 2]]
  expect network.lines_at(1) == [0, 2]
  expect network.lines_at(2) == [2]
  expect [0, 1, 2].map(station => network.is_interchange(station)) == [true, true, false]
}

// The first way to write each piece is the plain one.
table Piece  | ways: Str {
  letter     | "n,N"
  accented   | "é,É,e\u{301}"
  apostrophe | "',’,‘,ʼ,`,´"
  quote      | `",“,”,„`
  dash       | "-,‐,–,—"
  next_word  | " x,   X,\tx,\u{a0}x,\u{1}x, \u{9f}\u{b}X"
}

fn Piece.written(self, style: u8) -> Text {
  ways = @ways.split(',').list()
  ways[Int(style) % ways.size]
}

test "a name has its plain key, whatever its capitals, spacing, quotes and dashes" (
  pieces: List<(Piece, u8)>,
) {
  plain = pieces.map(((piece, _)) => piece.written(0)).join("")
  styled = pieces.map(((piece, style)) => piece.written(style)).join("")
  expect Stop(" {styled} ").key == plain.trim()
}

// The claims take the Unicode library's word for capitals and spacing. These names are close to
// each other, and each is written in several ways.
table Place   | ways: Str {
  nowhere     | ", ,\t,\u{a0}\u{200b}"
  elm_road    | "Elm Road,ELM\u{a0}ROAD, elm \t road "
  elmroad     | "Elmroad,ElmRoad"
  nans        | "Nans,NANS "
  nan_s       | "Nan's,nan’s,Nan´S"
  rose        | "Rose,rose"
  rose_accent | "Rosé,ROSE\u{301}"
}

test "the routes are the rows that were typed, however each is written" (
  lines: List<List<(Place, u8)>>,
  is_from_windows: Bool,
) {
  var texts = List<Text>(), places = List<Place>(), routes = List<List<Int>>()
  for rows in lines {
    var route = List<Int>(), written = List<Text>()
    for (place, style) in rows {
      ways = place.ways.split(',').list()
      written.push(ways[Int(style) % ways.size])
      if place == :nowhere { continue }
      if not places.has(place) { places.push(place) }
      station = places.find(place) else panic("it has just been added")
      if route.last() != station { route.push(station) }
    }

    texts.push(written.join(if is_from_windows { "\r\n" } else { "\n" }))
    routes.push(route)
  }

  network = Network(texts.map(text => read_stops(text)))
  expect network.routes == routes and network.stations.size == places.size
}

test "a row that isn't blank has a key that isn't" (row: Text) {
  expect looks_blank(row) == Stop(row).key.is_blank()
  expect looks_blank(row) or not row.is_blank()
}

// Unicode's own list of what isn't drawn. It's without the byte order mark, which counts as a
// space, and the tags that spell out a flag.
fn undrawn_marks() -> List<Char> {
  ranges = unicode.property_ranges("Default_Ignorable_Code_Point") else panic("Unicode has this")
  var marks = List<Char>()
  for range in ranges.chunks(2) {
    for code in range[0]..=range[1] {
      if code is 0xfeff | 0xe0020..=0xe007f { continue }
      marks.push(Char.of(u32(code)) else panic("none is a surrogate"))
    }
  }

  marks
}

test "no mark that isn't drawn makes a stop, or changes which station a stop is" {
  plain = "Nan’s Cafe\u{301}\n\nYork \nYork"
  for mark in undrawn_marks() {
    var marked = "{mark}"
    for letter in plain.chars { marked.add("{letter}{mark}") }

    expect Network([plain, marked].map(text => read_stops(text))).routes == [[0, 1], [0, 1]]
  }
}

test "no control character makes a stop, and each is a space in a name" {
  ranges = unicode.category_ranges("Cc") else panic("Unicode has this")
  for range in ranges.chunks(2) {
    for code in range[0]..=range[1] {
      control = Char.of(u32(code)) else panic("none is a surrogate")
      if control == '\n' { continue }
      expect read_stops("{control}\n{control}New{control}York {control}") == [Stop("New York")]
    }
  }
}

test "the flags of England and Scotland are different names" {
  england = "🏴\u{e0067}\u{e0062}\u{e0065}\u{e006e}\u{e0067}\u{e007f}"
  scotland = "🏴\u{e0067}\u{e0062}\u{e0073}\u{e0063}\u{e0074}\u{e007f}"
  expect Stop(england).key != Stop(scotland).key
}

test "a stop can be called ???, and Why? isn't Why" {
  network = Network(["Leeds\n???\nYork", "Why?\nWhy"].map(text => read_stops(text)))
  expect network.stations.map(station => station.name) == ["Leeds", "???", "York", "Why?", "Why"]
  expect network.routes == [[0, 1, 2], [3, 4]]
}

// Every letter, accent, number, punctuation mark and symbol that Unicode says is drawn.
fn visible_marks() -> List<Char> {
  var marks = List<Char>()
  for code in 0x21..=0x10ffff {
    mark = Char.of(u32(code)) else continue
    if unicode.is_printable(mark) and not unicode.is_default_ignorable(mark) { marks.push(mark) }
  }

  marks
}

test "any visible mark is a stop by itself, and counts wherever it is in a name" {
  set_time_limit(120s)
  for mark in visible_marks() {
    rows: List<Text> = [
      "{mark}",
      "{mark}{mark}",
      "{mark}Home",
      "Ho{mark}me",
      "Home{mark}",
      "Home",
      "Ho me",
    ]

    // At the end of a row, an open bracket is the start of a year.
    typed = rows.map(row => if row is "((" | "Home(" { "{row} (1998)" } else { row })
    expect Network([read_stops(typed.join("\n"))]).stations.map(station => station.name) == rows
  }
}

test "two visible marks match only if they're one letter, or one kind of quote or dash" {
  set_time_limit(120s)
  var spellings = Map<Text, Set<Text>>()
  for mark in visible_marks() {
    _ = spellings.get_or_insert(Stop("{mark}").key, Set()).add(unicode.name_key("{mark}"))
  }

  merged = spellings.values().filter(marks => marks.size > 1).map(marks => marks.keys().join(""))
  expect merged == [`"“”„`, "'`´ʼ‘’", "-‐–—"]
}
