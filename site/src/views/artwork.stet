// The map's layers. They're styled by attributes, so that they look the same in a downloaded file.
import ../drawing/chart { Chart, Station }
import ../drawing/labels { Label, LabelRow }
import ../drawing/paths
import ../rules/grid { Bounds }

pub const typeface: Literal = "'Gill Sans', 'Gill Sans MT', 'Helvetica Neue', Arial, sans-serif"
pub const ink: Literal = "#1b2340"
pub const paper: Literal = "#fffdf8"

const rim_width = 28

pub fn view_box(frame: Bounds) -> Text {
  "{frame.low.x} {frame.low.y} {frame.width()} {frame.height()}"
}

pub view Tracks(chart: Chart, highlighted: Int? = none) {
  <g fill="none" stroke-width={chart.track_width} stroke-linecap="round" stroke-linejoin="round">
    for i, path in chart.tracks key i {
      <path
        class="track"
        d={path}
        pathLength="1"
        opacity={if (highlighted else i) == i { "1" } else { "0.15" }}
        stroke={chart.lines[i].ink.color}
      />
    }
  </g>
}

// The name's leader is drawn first, so that the marker hides its end.
pub view StationMarker(chart: Chart, station: Station, label: Label) {
  live outline = paths.around(station.marker.corners, station.marker.radius - rim_width / 2)
  live rim = if station.is_interchange { ink } else { chart.lines[station.lines[0]].ink.color }

  <Leader chart={chart} label={label}/>
  <path class="marker" d={@outline} fill="white" stroke={@rim} stroke-width={rim_width}/>
}

view Leader(chart: Chart, label: Label) {
  // A leader is at most half as wide as the track, or else it's dotted, so as not to look like it.
  live width = (chart.track_width / 2).clamp(8, labels.leader_width)

  if label.leader?.corners is some([from, to]) {
    <line
      class="leader"
      x1={from.x}
      y1={from.y}
      x2={to.x}
      y2={to.y}
      stroke={ink}
      stroke-width={@width}
      stroke-dasharray={if chart.track_width < 2 * @width { "8 20" } else { "none" }}
      stroke-linecap="round"
      pointer-events="none"
    />
  }
}

pub view StationName(station: Station, label: Label) {
  live years = label.rows.filter(row => row.is_year)

  <Words
    class="name"
    font-size={labels.font_size}
    font-weight={if station.is_interchange { "700" } else { "400" }}
    label={label}
    rows={label.rows.filter(row => not row.is_year)}
  />
  if not @years.is_empty() {
    <Words
      class="years"
      font-size={labels.year_font_size}
      font-weight="400"
      label={label}
      rows={@years}
    />
  }
}

view Words(label: Label, rows: [LabelRow], ...text) {
  <text
    ...
    text-anchor={label.place.anchor.name}
    fill={ink}
    stroke={paper}
    stroke-opacity="0.75"
    stroke-width="30"
    stroke-linejoin="round"
    paint-order="stroke"
  >
    for i, row in rows key i {
      <tspan
        x={label.x()}
        y={row.baseline()}
        textLength={row.box.width()}
        lengthAdjust="spacingAndGlyphs"
      >
        {row.text}
      </tspan>
    }
  </text>
}
