import extra/zoomable { Zoom, Zoomable }
import ./artwork { Tracks, typeface, view_box }
import ./fingers
import ./scenery { Scenery }
import ./station { BetweenNames, MovableStation }
import ../drawing/chart { Chart, Station }
import ../studio

var zoom = Zoom.new()

task zoom_out_for_a_new_map {
  restart on studio.fresh_starts

  @zoom = Zoom.new()
}

pub fn show_station(station: Station) {
  @zoom = Zoom.new()
  Window.focus("station-{station.number}")
  Window.scroll_into_view("map")
}

pub view MapStage(highlighted_line: Int?) {
  // The browser would take a drag that has become a pinch for scrolling.
  <div
    class="stage"
    aria-busy={studio.is_growing}
    on.touchmove={if fingers.is_pinching { event.prevent_default() }}
  >
    if studio.chart is some(chart) {
      if chart.stations.is_empty() {
        <p class="notice">
          "No stations yet. Type a few stops, and the first line will open here."
        </p>
      } else {
        <Zoomable label="Subway map" zoom={edit @zoom} fills={true} most={6.0}>
          <SubwayMap chart={chart} highlighted_line={highlighted_line}/>
        </Zoomable>
      }
    }

    if studio.is_growing { <p class="working">"Laying track…"</p> }
  </div>
}

view SubwayMap(chart: Chart, highlighted_line: Int?) {
  <svg
    id="map"
    role="group"
    aria-label="Stations"
    font-family={typeface}
    viewBox={view_box(chart.sheet())}
  >
    <Scenery chart={chart} river_name={studio.design.river}/>

    // The stations stay out of this, since one that's drawn afresh would lose the focus.
    <g class="planting" key={studio.plantings}>
      <Tracks chart={chart} highlighted={highlighted_line}/>
    </g>
    <BetweenNames chart={chart}/>
    for station in chart.stations {
      <MovableStation chart={chart} station={station}/>
    }
  </svg>
}
