// What lies under the track.
import ./artwork { paper }
import ../drawing/chart { Chart }

pub view Zones(chart: Chart) {
  for ring in chart.rings.reversed() {
    <path
      class="zone"
      d={ring.outline}
      fill={if (chart.rings.size - ring.number) % 2 == 0 { "#f1ede2" } else { paper }}
    />
    <text
      class="zone-number"
      x={ring.caption.x}
      y={ring.caption.y + 100}
      font-size="280"
      font-weight="700"
      text-anchor="middle"
      fill="#bdb5a0"
    >
      {ring.number}
    </text>
  }
}
