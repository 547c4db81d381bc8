// What lies under the track.
import ./artwork { paper }
import ../drawing/chart { Chart }
import ../drawing/lettering
import ../drawing/paths
import ../drawing/rivers { River }
import ../drawing/squares
import ../drawing/stretches { step }
import ../rules/grid { Bounds }
import ../rules/invisibles { controls_as_spaces }

pub view Scenery(chart: Chart, river_name: Str) {
  <Zones chart={chart}/>
  <Water river={chart.river} name={controls_as_spaces(river_name)}/>
  <Squares frame={chart.frame}/>
}

view Zones(chart: Chart) {
  for ring in chart.rings.reversed() {
    <path
      class="zone"
      d={ring.outline}
      fill={if (chart.rings.size - ring.number) % 2 == 0 { "#f1ede2" } else { paper }}
    />
    <text
      class="zone-number"
      x={ring.caption.x}
      y={ring.caption.y + 100}
      font-size="280"
      font-weight="700"
      text-anchor="middle"
      fill="#bdb5a0"
    >
      {ring.number}
    </text>
  }
}

view Water(river: River, name: Str) {
  live course = paths.rounded(river.to_the_horizon(), _ => 200)
  live size = lettering.size_to_fit(name, 150, rivers.name_steps * step)

  <g fill="none">
    <path class="river" d={@course} stroke="#8fcdea" stroke-width={rivers.width}/>
    <path d={@course} stroke="#c9e9f8" stroke-width={rivers.width - 30}/>
  </g>
  <text
    class="river-name"
    transform="translate({river.name_at.x} {river.name_at.y}) rotate({45 * river.name_slope})"
    y={@size / 3}
    font-size={@size}
    font-style="italic"
    text-anchor="middle"
    fill="#1d6a94"
  >
    {name}
  </text>
}

view Squares(frame: Bounds) {
  <g class="squares" font-size="130" text-anchor="middle" fill="#4f86a6">
    for column in squares.columns(frame) {
      <Rule path="M{column.from},{frame.low.y} V{frame.high.y}"/>
      <text x={(column.from + column.to) / 2} y={frame.low.y - 50}>{column.name}</text>
    }
    for row in squares.rows(frame) {
      <Rule path="M{frame.low.x},{row.from} H{frame.high.x}"/>
      <text x={frame.low.x - 100} y={(row.from + row.to) / 2 + 45}>{row.name}</text>
    }
    <Rule path="M{frame.low.x},{frame.high.y} H{frame.high.x} V{frame.low.y}"/>
  </g>
}

view Rule(path: Str) {
  <path d={path} fill="none" stroke="#4f86a6" stroke-opacity="0.22" stroke-width="10"/>
}
