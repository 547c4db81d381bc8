// Writes a design for the browser's storage or a link, and reads one from any edition of the page.
//
// Pins and moved names are saved by their stops' keys, and editions differ in the key that they
// gave a row:
//
//     Row            before_years    before_open_years    current
//     York (1998)    york (1998)     york                 york
//     York (19       york (19        york (19             york
//
// The earliest maps also kept invisible marks, control characters and each style of quotes and
// dashes in their keys. Nothing marks those maps, so every key is evened out as it's read.
import json { Json }
import ./design { Design }
import ./rules/invisibles { looks_blank }
import ./rules/name_places { NamePlace, NamePlaces }
import ./rules/network { Network, Stop }
import ./rules/spots { Spot, Spots }
import ./rules/years { Dated }

type Edition = before_years | before_open_years | current

// Each edition added a field to what it saved. The keys can't show the edition, since a row such as
// "Class (1999) (2005)" still has a name that ends in a year.
data Stamp { keys_omit_years: Bool = false, keys_omit_open_years: Bool = false }

Stamp is Json {
  is_saved = true
  null_is_none = false
}

table edition_of(keys_omit_years: Bool, keys_omit_open_years: Bool) -> Edition {
  false | _     => :before_years
  true  | false => :before_open_years
  true  | true  => :current
}

// It's one object, which has the design's fields and then the stamp's.
pub fn to_saved(design: Design) -> Text {
  own = json.encode(design)
  stamp = json.encode(Stamp { keys_omit_years: true, keys_omit_open_years: true })
  "{own[..own.size - 1]},{stamp[1..]}"
}

pub fn from_saved(text: Str) -> Design? {
  var design = try json.try_decode<Design>(text)
  stamp = try json.try_decode<Stamp>(text)
  edition = edition_of(stamp.keys_omit_years, stamp.keys_omit_open_years)
  even_out_keys(edit design)
  if edition != :current { drop_years_from_keys(edit design, edition) }
  design
}

// Of spots that now share a key, the first pinned one is kept, or else the first.
fn even_out_keys(edit design: Design) {
  saved = design.spots.list()
  design.spots = Spots.of(saved.map(spot => Spot { ..spot, key: Stop.named(spot.key).key }))
  if design.spots.by_key.size < saved.size { design.is_settled = false }
}

// Stations that differed only in their years become one. It gets the pin and the name's place of
// the first that was pinned, or else of the first that has one. Those that were waiting come last.
fn drop_years_from_keys(edit design: Design, edition: Edition) {
  rows = design.lines.flat_map(line => line.stops.lines().filter(row => not looks_blank(row)))
  listed = rows.map(row => edition.key_of(row))
  network = design.network()
  if network.stations.size < Set.of(listed).size { design.is_settled = false }

  new_keys = Map.of(
    design.spots.by_key.keys() + design.moved_names.by_key.keys(),
    key => (
      key,
      if listed.find(key) is some(i) {
        Stop(rows[i]).key
      } else {
        edition.waiting_key(key, network)
      },
    ),
  )

  moved = design.moved_names.by_key.keys()
    .sorted_by(key => (not listed.has(key), not design.is_pinned(key), listed.find(key) else 0))
  var places = Map<Text, NamePlace>()
  for key in moved {
    _ = places.get_or_insert(new_keys[key], design.moved_names.by_key[key])
  }

  spots = design.spots.list().sorted_by(spot => listed.find(spot.key) else listed.size)
  design.spots = Spots.of(spots.map(spot => Spot { ..spot, key: new_keys[spot.key] }))
  design.moved_names = NamePlaces.of(places)
}

// This is the table at the top of the file.
fn Edition.key_of(self, row: Str) -> Text {
  match self {
    :before_years => Stop.named(row).key
    :before_open_years if Dated(row).year is none => Stop.named(row).key
    else => Stop(row).key
  }
}

// What an old key that no row has should wait for now. A pin that waited for "York (19" waits for
// York, unless York is on the map, which that would move. If whole years were already left out, one
// that's still in a key is part of the name.
fn Edition.waiting_key(self, key: Str, network: Network) -> Text {
  shorter = Stop(key).key
  is_kept =
    self != :before_years and (Dated(key).year is not none or network.find(shorter) is not none)
  if is_kept { key } else { shorter }
}
