// Tells of the names that aren't clear.
import ./map { show_station }
import ../drawing/chart { Chart }
import ../drawing/squares { unclear_in }

pub view UnclearList(chart: Chart) {
  live stations = unclear_in(chart)

  if not @stations.is_empty() {
    <div class="unclear">
      <strong id="unclear">{heading(@stations.size)}</strong>
      <ul aria-labelledby="unclear">
        for station in @stations {
          <li>
            <button class="link" aria-label="Go to {station.name}" on.click={show_station(station)}>
              {station.name}
            </button>
          </li>
        }
      </ul>
    </div>
  }
}

pub view UnclearWarning(chart: Chart) {
  live names = unclear_in(chart).map(station => station.name)

  if not @names.is_empty() {
    <p class="alert warning" role="status">
      "{heading(@names.size)} {@names.join(", ")}. You can still print the poster, or close it and move names on the map."
    </p>
  }
}

fn heading(count: Int) -> Text { "{count.with_noun("name isn’t", "names aren’t")} clear:" }
