import test_tabs { css }
import ../design { Design }
import ../layout/dials { Dials }
import ../rules/grid { Point }
import ../rules/name_places { NamePlace }
import ../samples
import ../testing/acting { drag_name }
import ../testing/opening { open_design, open_three_homes }
import ../testing/reading { drawn_marker, number_of }

with test_tabs

test "each row of a name, and each year, fills the box that was measured for it, in any script" {
  set_time_limit(120s)
  stops = "The Illicit Little Still (1111), Шишкин Щит (2020), القاهرة (1998-2003), 東京 🎸, WWW Wimbledon Common"
  design = Design { lines: [samples.line("", :red, stops), samples.line("", :blue, "Шишкин Щит")] }
  chart = Chart(design)
  tab = open_design(design)
  (map, sheet) = (tab.bounding_box(css("#map")), chart.sheet())
  scale = max(F64(sheet.width()) / map.width, F64(sheet.height()) / map.height)
  drawn = tab.bounding_boxes(css("#map tspan"))
  rows = chart.stations.flat_map(station => station.label.rows)
  expect drawn.size == rows.size
  for i, row in rows {
    left = F64(sheet.middle().x) + (drawn[i].x - map.x - map.width / 2.0) * scale
    top = F64(sheet.middle().y) + (drawn[i].y - map.y - map.height / 2.0) * scale
    (right, bottom) = (left + drawn[i].width * scale, top + drawn[i].height * scale)
    misses = [
      left - F64(row.box.low.x),
      top - F64(row.box.low.y),
      right - F64(row.box.high.x),
      bottom - F64(row.box.high.y),
    ]

    // That's an eightieth of a block, or about a pixel.
    expect misses.all(miss => miss.abs() <= 10.0)
  }
}

test "a leader is thinner than the track, or dotted if the track is very thin" {
  set_time_limit(120s)
  (count, is_dotted) = each((1, false), (9, false), (30, true))
  var design = Design {
    lines: List.filled(count, samples.line("", :red, "A, B")),
    dials: Dials { bundling: 10 },
  }

  design.move_name("a", NamePlace { offset: Point(1200, 1200) })
  tab = open_design(design)
  track = number_of(tab, "g:has(> .track)", "stroke-width")
  expect (tab.attribute(css(".leader"), "stroke-dasharray") != "none") == is_dotted
  expect is_dotted or 2.0 * number_of(tab, ".leader", "stroke-width") <= track
}

// An SVG is painted in order, so what comes before the marker is hidden by it.
test "a leader runs under its marker, and neither it nor the pin is painted inside" {
  set_time_limit(120s)
  tab = open_three_homes()
  drag_name(tab, "York", (1.0, 1.0))
  tab.click("Poster")
  for svg in ["#map", "#poster"] {
    expect tab.count(css("{svg} .leader")) == 1
    expect ["x2", "y2"].map(end => number_of(tab, "{svg} .leader", end)) == [800.0, 0.0]
    (corners, _) = drawn_marker(tab, "{svg} .leader + .marker[fill=white]")
    expect corners.all(corner => corner.x == 800.0 and corner.y == 0.0)
  }

  expect tab.count(css(".pin")) == 3 and tab.count(css(".pin ~ .marker")) == 3
}

test "a pin stands out from any marker, however wide its bundle" {
  set_time_limit(120s)
  var design = Design {
    lines: List.filled(each(1, 3, 9), samples.line("", :red, "A, B")),
    dials: Dials { bundling: 10 },
  }

  design.pin("a", Point(0, 0))
  design.pin("b", each(Point(4, 0), Point(4, -4)))
  tab = open_design(design)
  for station in ["#station-0", "#station-1"] {
    (pin, core) =
      (tab.bounding_box(css("{station} .pin")), tab.bounding_box(css("{station} .marker")))
    (x, y) = (pin.x + pin.width / 2.0, pin.y + pin.height / 2.0)
    expect not (core.x <= x <= core.x + core.width and core.y <= y <= core.y + core.height)
  }
}
