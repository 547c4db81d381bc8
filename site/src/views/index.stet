import ./map { show_station }
import ../drawing/chart { Chart }
import ../drawing/squares { Entry }

pub view StopIndex(chart: Chart) {
  <section aria-labelledby="index">
    <h2 id="index">"Index of stops"</h2>
    <p class="muted">
      if chart.stations.is_empty() {
        "Your stops will be listed here, from A to Z."
      } else {
        "Each has its lines, its fare zone and its square. Pick one to find it on the map."
      }
    </p>
    <ul class="index">
      for entry in squares.index_of(chart) key entry.station.key {
        <li><IndexRow chart={chart} entry={entry}/></li>
      }
    </ul>
  </section>
}

view IndexRow(chart: Chart, entry: Entry) {
  <button class="plain" on.click={show_station(entry.station)}>
    <span class="words">
      <span class="stop" class.interchange={entry.station.is_interchange}>
        {entry.station.name}
      </span>
      if not entry.station.years.is_empty() {
        " "
        <span class="years">
          for i, year in entry.station.years key i {
            if i > 0 { ", " }
            <span>{year}</span>
          }
        </span>
      }
    </span>
    <span class="served">
      for line in entry.station.lines {
        <span
          role="img"
          aria-label={chart.lines[line].title()}
          style.background-color={chart.lines[line].ink.color}
        ></span>
      }
    </span>
    <small>"Zone {entry.station.zone}"</small>
    <b>{entry.square}</b>
  </button>
}
