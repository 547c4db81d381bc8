import codec
import json
import test_tabs { css, open_tab, wait }
import ../design { Design }
import ../layout/dials { Dials }
import ../reading { number_of }
import ../rules/grid { Point }
import ../rules/name_places { NamePlace }
import ../samples

with test_tabs

test "each row of a name fills the box that was measured for it, in any script" {
  set_time_limit(120s)
  stops = "The Illicit Little Still, Шишкин Щит, القاهرة, 東京 🎸, WWW Wimbledon Common"
  design = Design { lines: [samples.line("", :red, stops), samples.line("", :blue, "Шишкин Щит")] }
  chart = Chart(design)
  tab = open_tab("/#map={codec.base64_url(json.encode(design))}")
  wait(1s)
  (map, sheet) = (tab.bounding_box(css("#map")), chart.sheet())
  scale = max(F64(sheet.width()) / map.width, F64(sheet.height()) / map.height)
  drawn = tab.bounding_boxes(css("#map tspan"))
  rows = chart.stations.flat_map(station => station.label.rows)
  expect drawn.size == rows.size
  for i, row in rows {
    left = F64(sheet.middle().x) + (drawn[i].x - map.x - map.width / 2.0) * scale
    top = F64(sheet.middle().y) + (drawn[i].y - map.y - map.height / 2.0) * scale
    (right, bottom) = (left + drawn[i].width * scale, top + drawn[i].height * scale)
    misses = [
      left - F64(row.box.low.x),
      top - F64(row.box.low.y),
      right - F64(row.box.high.x),
      bottom - F64(row.box.high.y),
    ]

    // That's an eightieth of a block, or about a pixel.
    expect misses.all(miss => miss.abs() <= 10.0)
  }
}

test "a leader is thinner than the track, or dotted if the track is very thin" {
  set_time_limit(120s)
  (count, is_dotted) = each((1, false), (9, false), (30, true))
  var design = Design {
    lines: List.filled(count, samples.line("", :red, "A, B")),
    dials: Dials { bundling: 10 },
  }

  design.move_name("a", NamePlace { offset: Point(1200, 1200) })
  tab = open_tab("/#map={codec.base64_url(json.encode(design))}")
  wait(1s)
  track = number_of(tab, "g:has(> .track)", "stroke-width")
  expect (tab.attribute(css(".leader"), "stroke-dasharray") != "none") == is_dotted
  expect is_dotted or 2.0 * number_of(tab, ".leader", "stroke-width") <= track
}
