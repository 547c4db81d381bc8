// The whole present as one picture.
import ./artwork { StationMarker, StationName, Tracks, ink, paper, typeface, view_box }
import ./scenery { Scenery }
import ../design { Design }
import ../drawing/chart { Chart }
import ../drawing/index_rows
import ../drawing/lettering { size_to_fit }
import ../drawing/poster_layout {
  EntryLayout, KeyEntry, PosterLayout, banner_height, column_width, index_row_height, key_of,
  margin, name_row_height, width,
}
import ../drawing/squares { Entry, index_of }
import ../rules/grid { Point }
import ../rules/invisibles { controls_as_spaces, looks_blank }

const gray: Literal = "#666b7d"

pub view Poster(design: Design, chart: Chart) {
  live layout = PosterLayout(chart)

  <svg
    id="poster"
    role="img"
    aria-label="The poster"
    viewBox="0 0 {width} {@layout.height}"
    font-family={typeface}
    text-rendering="geometricPrecision"
    fill={ink}
  >
    <rect width={width} height={@layout.height} fill={paper}/>
    <Banner design={design} entries={key_of(chart)}/>
    <svg
      y={banner_height + margin / 2}
      width={width}
      height={@layout.map_height}
      viewBox={view_box(chart.sheet())}
    >
      <Scenery chart={chart} river_name={design.river}/>
      <Tracks chart={chart}/>
      for station in chart.stations {
        <StationMarker chart={chart} station={station} label={station.label}/>
        <StationName station={station} label={station.label}/>
      }
    </svg>
    <Heading words="Key to lines" top={@layout.lines.top}/>
    for i, entry in key_of(chart) key i { <KeyRow entry={entry} at={@layout.lines.places[i]}/> }
    <Heading words="Index of stops" top={@layout.stops.top}/>
    for i, entry in index_of(chart) key i {
      <IndexRow chart={chart} entry={entry} at={@layout.stops.places[i]}/>
    }
  </svg>
}

view Banner(design: Design, entries: [KeyEntry]) {
  live room = width - 3 * margin
  live title: Text = if looks_blank(design.title) {
    "Subway of Your Life"
  } else {
    controls_as_spaces(design.title)
  }

  live subtitle = controls_as_spaces(design.subtitle)

  <g class="banner">
    <rect width={width} height={banner_height}/>
    <text
      x={margin}
      y="860"
      font-size={size_to_fit(@title, 620, @room)}
      font-weight="700"
      fill="white"
    >
      {@title}
    </text>
    <text x={margin} y="1300" font-size={size_to_fit(@subtitle, 270, @room)} fill="#cdd2e4">
      {@subtitle}
    </text>
    for i, entry in entries key i {
      left = width * i / entries.size
      <rect
        x={left}
        y={banner_height - 80}
        width={width - left}
        height="90"
        fill={entry.line.ink.color}
      />
    }
  </g>
}

view Heading(words: Str, top: Int) {
  <text x={margin} y={top + 280} font-size="240" font-weight="700">{words}</text>
  <rect x={margin} y={top + 400} width={width - 2 * margin} height="16"/>
}

view KeyRow(entry: KeyEntry, at: Point) {
  live room = column_width - 600

  <g class="key-row" transform="translate({at.x} {at.y})">
    <rect y="-100" width="460" height="80" rx="40" fill={entry.line.ink.color}/>
    <text x="600" font-size={size_to_fit(entry.line.title(), 185, @room)} font-weight="700">
      {entry.line.title()}
    </text>
    <text x="600" y="210" font-size={size_to_fit(entry.ends, 150, @room)} fill={gray}>
      {entry.ends}
    </text>
  </g>
}

view IndexRow(chart: Chart, entry: Entry, at: Point) {
  live station = entry.station
  live layout = EntryLayout(@station)

  <g class="index-row" transform="translate({at.x} {at.y})">
    // As on the map, a row is drawn to its set width, so that it keeps off the dots in any font.
    for i, row in @layout.name key i {
      <text
        y={i * name_row_height}
        font-size={index_rows.font_size}
        font-weight={if @station.is_interchange { "700" } else { "400" }}
        textLength={row.width}
        lengthAdjust="spacingAndGlyphs"
      >
        {row.name}

        // Otherwise a name that's read from the right would turn a span round.
        if not row.year.is_empty() {
          <tspan class="years" font-weight="400" fill={gray} unicode-bidi="isolate">
            {row.year}
          </tspan>
        }
      </text>
    }
    for i, years in @layout.years key i {
      <text
        class="years"
        x="120"
        y={@layout.name_end() + (i + 1) * index_row_height - 40}
        font-size="145"
        fill={gray}
      >
        {years}
      </text>
    }
    for i, line in @station.lines key i {
      <circle cx={@layout.dots[i]} cy="-50" r="45" fill={chart.lines[line].ink.color}/>
    }
    <text x={column_width - 340} font-size="130" text-anchor="end" fill={gray}>
      "Zone {@station.zone}"
    </text>
    <text x={column_width} font-size="150" font-weight="700" text-anchor="end">{entry.square}</text>
    <rect
      y={@layout.height() - index_row_height + 70}
      width={column_width}
      height="8"
      fill="#e4dfd0"
    />
  </g>
}
