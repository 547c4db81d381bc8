// The years that are typed after the stops.
part of design

// Some row gives this year to the name with this key.
pub spec fn Design.is_dated(self, key: Str, year: Str) -> Bool {
  any line in @lines { dates(line.stops.lines(), key, year) }
}

spec fn dates(rows: [Str], key: Str, year: Str) -> Bool {
  any row in rows { Stop(row).key == key and Dated(row).year == year }
}

// The years of each key that has any, in the order of the lines and their rows. A stop that's typed
// twice running is one call, but both its years count.
pub fn Design.years(self) -> Map<Text, List<Text>> {
  claim every key: Text {
    every year: Text { (result.get(key) else []).has(year) == @is_dated(key, year) }
  }

  var by_key = Map<Text, List<Text>>()
  for done, line in @lines {
    invariant every key: Text {
      every year: Text {
        (by_key.get(key) else []).has(year)
          == any earlier in @lines[..done] { dates(earlier.stops.lines(), key, year) }
      }
    }

    add_years(edit by_key, line.stops.lines())
  }

  by_key
}

fn add_years(edit by_key: Map<Text, List<Text>>, rows: [Str]) {
  claim every key: Text {
    every year: Text {
      (by_key.get(key) else []).has(year)
        == (((old by_key).get(key) else []).has(year) or dates(rows, key, year))
    }
  }

  for done, row in rows {
    invariant every key: Text {
      every year: Text {
        (by_key.get(key) else []).has(year)
          == (((old by_key).get(key) else []).has(year) or dates(rows[..done], key, year))
      }
    }

    year = Dated(row).year else continue
    edit years = by_key.get_or_insert(Stop(row).key, [])
    if not years.has(year) { years.push(year) }
  }
}

// A row that has a year isn't blank, so its name has a station.
pub proof fn dated_stops_are_stations(design: Design, key: Text, year: Text) {
  require design.is_dated(key, year)
  claim design.network().find(key) is not none
}

// A row that calls at the station with this name. One such as "Class (1999)" needs a year of its
// own after it, or at least an open one, or it would be read as "Class".
pub fn Design.row_for(self, name: Str) -> Text {
  if Dated(name).name == name { return name }
  years = @years()
  if years.get(Stop.named(name).key) is some(own) { "{name} ({own[0]})" } else { "{name} (" }
}
