import unicode
import ./design { Line }
import ./rules/grid { Point }
import ./samples { line }

const below = NamePlace { offset: Point(0, 800), wrap: :narrow, anchor: :end }

test "an older design's stations that differ only in their apostrophes keep the first pin" {
  (first, second, x) = each((false, false, 0), (true, false, 0), (false, true, 8), (true, true, 0))
  waiting = Spot { key: "jo´s", point: Point(4, 4), is_pinned: true }
  older = Design {
    lines: [line("", :red, "Nan`s"), line("", :blue, "Nan's")],
    spots: Spots.of([
      Spot { key: "nan`s", point: Point(0, 0), is_pinned: first },
      Spot { key: "nan's", point: Point(8, 0), is_pinned: second },
      waiting,
    ]),
  }

  expect from_saved(to_saved(older))?.spots.list() == some([
    Spot { key: "nan's", point: Point(x, 0), is_pinned: first or second },
    Spot { ..waiting, key: "jo's" },
  ])
}

// Keys were saved like this, with their invisible marks, and at first with their own punctuation.
test "a pin is still its station's when a design is opened, whichever way its key was saved" (
  words: List<Text>,
) {
  name = "A" + words.join(
    each("", "\u{200b}", " \u{200e} ", "\u{feff}", "’", "“", "–", "\u{1}", "❤\u{fe0f}")
  )
  point = Point(4, 4)
  for key in [unicode.name_key(unicode.words(name).join(" ")), Stop.named(name).key] {
    saved = Design { spots: Spots.of([Spot { key, point, is_pinned: true }]) }
    expect from_saved(to_saved(saved))?.spots.pin_of(Stop.named(name).key) == point
  }
}

// Each age of the page, and the fields that it didn't save.
table Age           | lacks: Str {
  before_years      | `,"keys_omit_years":true,"keys_omit_open_years":true`
  before_open_years | `,"keys_omit_open_years":true`
  today             | ""
}

fn opened_from(age: Age, design: Design) -> Design {
  saved = to_saved(design).strip_suffix(age.lacks + "}") else panic("those fields come last")
  from_saved(saved + "}") else panic("it can be read")
}

test "a pin and a name's place stay with their stop, whether or not it was saved with its year" (
  name: Text,
) {
  ending =
    each("", " (1998)", "( 1998 — 2003\u{200b})", " (1999) (2005)", " (", " (19", "( 1998 — 2003")
  row = "A{name.replace("\n", "")}{ending}"
  (age, is_waiting) = (each(Age.all), each(false, true))
  key = match age {
    :before_years => Stop.named(row).key
    :before_open_years if Dated(row).year is none => Stop.named(row).key
    else => Stop(row).key
  }

  var design = Design {
    lines: [Line { name: "", ink: :red, stops: if is_waiting { "" } else { row } }],
  }

  design.pin(key, Point(4, 4))
  design.move_name(key, below)
  opened = opened_from(age, design)

  // Cutting "A ( (1998)" saved just what cutting "A (" did, and the second is far likelier.
  is_lookalike =
    age == :before_open_years and is_waiting and Dated(key).year is none and Dated(key).name != key
  new_key = Stop(if is_lookalike { key } else { row }).key
  expect opened.spots.pin_of(new_key) == Point(4, 4) and opened.moved_names.get(new_key) == below
}

test "an older pin that waited for a name with an open year waits for the name alone" {
  var design = Design {}
  design.pin("a(", Point(4, 4))
  expect opened_from(:before_open_years, design).spots.pin_of("a") == Point(4, 4)
}

test "a design from before open years is just as it was, unless a row ends in one" {
  var design = Design {
    lines: [line("", :red, "York, Ely (19 (2005), Class (1999) (2005), Flat (2)")],
  }

  for i, key in ["ely (19", "class (1999)", "york (19", "hull (1999)"] {
    design.pin(key, Point(2 * i, 0))
    design.move_name(key, below)
  }

  design.settle(design.grow())
  expect opened_from(:before_open_years, design) == design
}

test "an older design's stations that differ only in their years keep the first pin and its name" {
  (age, bracket) = each((Age.before_years, ")"), (Age.before_open_years, ""))
  keys: List<Text> = ["york", "york (2003{bracket}", "york (1998{bracket}"]
  pinned = each([0, 1, 2].list(), [0, 1].list(), [1].list(), List<Int>())
  var older = Design {
    lines: [line("", :red, "York (1998{bracket}, Bath, York (2003{bracket}")],
    is_settled: true,
  }

  for i, key in keys {
    older.spots.remember(key, Point(2 * i, 0))
    if pinned.has(i) { older.pin(key, Point(2 * i, 0)) }
    older.move_name(key, below.moved_to(Point(i, 800)))
  }

  opened = opened_from(age, older)
  kept = pinned.last() else 2
  expect opened.spots.list()
    == [Spot { key: "york", point: Point(2 * kept, 0), is_pinned: not pinned.is_empty() }]
  expect opened.moved_names.by_key.keys() == ["york"] and not opened.is_settled
  expect opened.moved_names.get("york")?.offset == Point(kept, 800)
}

test "a stamp that isn't true or false can't be read" {
  saved = to_saved(Design {})
  expect from_saved(saved) == Design {}
  for stamp in ["null", "1"] { expect from_saved(saved.replace("true", stamp)) is none }
}
