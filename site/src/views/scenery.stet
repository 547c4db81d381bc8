// What lies under the track.
import ./artwork { paper }
import ../drawing/chart { Chart }
import ../drawing/lettering
import ../drawing/paths
import ../drawing/rivers { River }
import ../drawing/strokes { step }

pub view Zones(chart: Chart) {
  for ring in chart.rings.reversed() {
    <path
      class="zone"
      d={ring.outline}
      fill={if (chart.rings.size - ring.number) % 2 == 0 { "#f1ede2" } else { paper }}
    />
    <text
      class="zone-number"
      x={ring.caption.x}
      y={ring.caption.y + 100}
      font-size="280"
      font-weight="700"
      text-anchor="middle"
      fill="#bdb5a0"
    >
      {ring.number}
    </text>
  }
}

pub view Water(river: River, name: Str) {
  live course = paths.rounded(river.to_the_horizon(), _ => 200)
  live size = lettering.size_to_fit(name, 150, rivers.name_steps * step)

  <g fill="none">
    <path class="river" d={@course} stroke="#8fcdea" stroke-width={rivers.width}/>
    <path d={@course} stroke="#c9e9f8" stroke-width={rivers.width - 30}/>
  </g>
  <text
    class="river-name"
    transform="translate({river.name_at.x} {river.name_at.y}) rotate({45 * river.name_slope})"
    y={@size / 3}
    font-size={@size}
    font-style="italic"
    text-anchor="middle"
    fill="#1d6a94"
  >
    {name}
  </text>
}
