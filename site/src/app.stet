import ./drawing/chart { Chart }
import ./samples
import ./views/artwork { StationMarker, StationName, Tracks, typeface }
import ./views/scenery { Water, Zones }

view Page() {
  live chart = Chart(samples.maya())
  live frame = @chart.frame

  <svg
    role="img"
    font-family={typeface}
    aria-label="Map"
    viewBox="{@frame.low.x} {@frame.low.y} {@frame.width()} {@frame.height()}"
  >
    <Zones chart={@chart}/>
    <Water river={@chart.river} name="River of Time"/>
    <Tracks chart={@chart}/>
    for station in @chart.stations {
      <StationMarker chart={@chart} station={station}/>
      <StationName station={station}/>
    }
  </svg>
}
