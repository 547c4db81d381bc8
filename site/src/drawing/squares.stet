// The lettered and numbered squares that the index refers to, as in a street atlas.
import locale
import ./chart { Chart, Station }
import ./stretches { step }
import ../rules/grid { Bounds }

// The frame's edges are between the grid's lines, so no station is on the edge of a square.
const side = 4 * step

// One row or column of squares.
pub data Strip { key name: Text, from: Int, to: Int }

pub fn columns(frame: Bounds) -> List<Strip> { strips(frame.low.x, frame.high.x, i => "{i + 1}") }
pub fn rows(frame: Bounds) -> List<Strip> { strips(frame.low.y, frame.high.y, letters) }

// The last strip takes whatever is left, so that there's no sliver.
fn strips(from: Int, to: Int, name: fn(Int) -> Text) -> List<Strip> {
  count = max(1, (to - from + side / 2) / side)
  List.filled_by(count, i => Strip {
    name: name(i),
    from: from + i * side,
    to: if i == count - 1 { to } else { from + (i + 1) * side },
  })
}

fn letters(index: Int) -> Text {
  letter = "ABCDEFGHIJKLMNOPQRSTUVWXYZ"[index % 26..index % 26 + 1]
  if index < 26 { letter } else { letters(index / 26 - 1) + letter }
}

pub data Entry { station: Station, square: Text }

// Every station in the reader's alphabetical order.
pub fn index_of(chart: Chart) -> List<Entry> {
  claim is_permutation(result.map(entry => entry.station), chart.stations)

  var stations = chart.stations
  locale.sort_by(edit stations, station => station.key)
  stations.map(station => {
    at = station.site.times(step)
    Entry {
      station,
      square: strip_at(rows(chart.frame), at.y) + strip_at(columns(chart.frame), at.x),
    }
  })
}

// The stations whose names aren't clear, in the index's order.
pub fn unclear_in(chart: Chart) -> List<Station> {
  claim every station in chart.stations { station.is_clear or result.has(station) }
  claim every station in result { not station.is_clear and chart.stations.has(station) }

  index_of(chart).map(entry => entry.station).filter(station => not station.is_clear)
}

fn strip_at(all: [Strip], position: Int) -> Text {
  (all.first_where(strip => position < strip.to) else panic("stations are inside the frame")).name
}

expect [0, 25, 26, 52].map(letters) == ["A", "Z", "AA", "BA"]
expect strips(0, 3600, letters).map(strip => strip.to) == [1600, 3600]
expect [200, 1400, 1800].map(it => strip_at(strips(0, 3600, letters), it)) == ["A", "A", "B"]
