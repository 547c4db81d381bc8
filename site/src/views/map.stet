import extra/zoomable { Zoomable }
import ./artwork { Tracks, typeface, view_box }
import ./scenery { Water, Zones }
import ./station { MovableStation }
import ../drawing/chart { Chart }
import ../studio

pub view MapStage(highlighted_line: Int?) {
  <div class="stage" aria-busy={studio.is_growing}>
    if studio.chart is some(chart) {
      if chart.stations.is_empty() {
        <p class="notice">
          "No stations yet. Type a few stops, and the first line will open here."
        </p>
      } else {
        <Zoomable label="Subway map" fills={true} most={6.0}>
          <SubwayMap chart={chart} highlighted_line={highlighted_line}/>
        </Zoomable>
      }
    }

    if studio.is_growing { <p class="working">"Laying track…"</p> }
  </div>
}

view SubwayMap(chart: Chart, highlighted_line: Int?) {
  <svg
    id="map"
    role="group"
    aria-label="Stations"
    font-family={typeface}
    viewBox={view_box(chart.frame)}
  >
    <g class="planting" key={studio.plantings}>
      <Zones chart={chart}/>
      <Water river={chart.river} name={studio.design.river}/>
      <Tracks chart={chart} highlighted={highlighted_line}/>
      for station in chart.stations {
        <MovableStation chart={chart} station={station}/>
      }
    </g>
  </svg>
}
