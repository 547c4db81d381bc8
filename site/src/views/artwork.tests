import codec
import json
import test_tabs { css, open_tab, wait }
import ../design { Design }
import ../samples

with test_tabs

test "each row of a name fills the box that was measured for it, in any script" {
  set_time_limit(120s)
  stops = "The Illicit Little Still, Шишкин Щит, القاهرة, 東京 🎸, WWW Wimbledon Common"
  design = Design { lines: [samples.line("", :red, stops), samples.line("", :blue, "Шишкин Щит")] }
  chart = Chart(design)
  tab = open_tab("/#map={codec.base64_url(json.encode(design))}")
  wait(1s)
  (map, sheet) = (tab.bounding_box(css("#map")), chart.sheet())
  scale = max(F64(sheet.width()) / map.width, F64(sheet.height()) / map.height)
  drawn = tab.bounding_boxes(css("#map tspan"))
  rows = chart.stations.flat_map(station => station.label.rows)
  expect drawn.size == rows.size
  for i, row in rows {
    left = F64(sheet.middle().x) + (drawn[i].x - map.x - map.width / 2.0) * scale
    top = F64(sheet.middle().y) + (drawn[i].y - map.y - map.height / 2.0) * scale
    (right, bottom) = (left + drawn[i].width * scale, top + drawn[i].height * scale)
    misses = [
      left - F64(row.box.low.x),
      top - F64(row.box.low.y),
      right - F64(row.box.high.x),
      bottom - F64(row.box.high.y),
    ]

    // That's an eightieth of a block, or about a pixel.
    expect misses.all(miss => miss.abs() <= 10.0)
  }
}
