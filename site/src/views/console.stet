// The controls under the map.
import icons { Icon }
import ./dial { Dial }
import ./unclear { UnclearList }
import ../drawing/figures { Figures }
import ../layout/dials { Dials }
import ../studio

pub view ControlDesk() {
  live dials = studio.design.dials
  live pin_count = studio.design.pins().size
  live moved_count = studio.design.moved_name_count()

  fn turn(to: Dials) {
    studio.change((edit design) => design.set_dials(to), control: "dials")
  }

  <footer>
    if studio.chart is some(chart) { <UnclearList chart={chart}/> }
    <div class="readout">
      if studio.chart is some(chart) { <Readout figures={Figures(chart)}/> }
      <p>
        "Click a station to pin it, or drag it somewhere better. "
        if @pin_count > 0 {
          <button class="link" on.click={studio.change((edit design) => design.unpin_all())}>
            "Unpin {@pin_count.with_noun("station", "stations")}"
          </button>
        }
      </p>
      <p class="names">
        "Move a name by dragging it, or with Shift and an arrow on its station. "
        "To put it back, drop it on its marker or press Delete. "
        if @moved_count > 0 {
          <button class="link" on.click={studio.change((edit design) => design.put_back_names())}>
            "Put back {@moved_count.with_noun("name", "names")}"
          </button>
        }
      </p>
    </div>
    <div class="desk">
      <Dial
        label="Compact"
        hint="Pulls the stations in"
        setting={@dials.compactness}
        on.turn={turn(Dials { ..@dials, compactness: value })}
      />
      <Dial
        label="Straight"
        hint="Spends room to save bends"
        setting={@dials.straightness}
        on.turn={turn(Dials { ..@dials, straightness: value })}
      />
      <Dial
        label="Bundled"
        hint="Runs lines side by side"
        setting={@dials.bundling}
        on.turn={turn(Dials { ..@dials, bundling: value })}
      />
      <button
        class="regrow"
        data-tip="Try another layout. Pinned stations stay put."
        on.click={studio.change((edit design) => design.regrow())}
      >
        <Icon name={icons.sprout}/>"Regrow"
      </button>
    </div>
  </footer>
}

view Readout(figures: Figures) {
  <ul class="figures" aria-label="Figures">
    <li>{figures.stations.with_noun("station", "stations")}</li>
    <li>{figures.interchanges.with_noun("interchange", "interchanges")}</li>
    <li>{figures.bends.with_noun("bend", "bends")}</li>
    <li>"{figures.across} × {figures.down} blocks"</li>
  </ul>
}
