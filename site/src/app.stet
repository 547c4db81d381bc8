import site
import widgets/shortcuts { Command, Listener }
import widgets/toasts { ToastList }
import widgets/tooltips { Tooltips }
import ./studio
import ./views/console { ControlDesk }
import ./views/fingers
import ./views/index { StopIndex }
import ./views/lines { LineList }
import ./views/map { MapStage }
import ./views/offer_dialog { OfferDialog }
import ./views/toolbar { Toolbar }

// Annealing and placing the names are the page's heavy jobs, so they run as Wasm.
const config = site.Config {
  base: "./",
  wasm: ["site/src/layout/placement", "site/src/drawing/label_search"],
}

type Shortcut = undo | redo

const commands: List<Command<Shortcut>> = [
  Command { id: Shortcut.undo, label: "Undo", keys: "mod+z" },
  Command { id: Shortcut.redo, label: "Redo", keys: "mod+shift+z" },
]

view Page() {
  var listener = Listener()
  var highlighted_line: Int? = none

  fn press_key(key: KeyEvent) {
    shortcut = @listener.press(key, commands) else return
    match shortcut {
      :undo => studio.step_back()
      :redo => studio.step_forward()
    }
  }

  <main
    class="studio light"
    on.keydown={press_key(event)}
    on.pointerdown={fingers.land(event)}
    on.pointerup={fingers.lift(event)}
    on.pointercancel={fingers.lift(event)}
  >
    <header class="masthead">
      <img src="logo.svg" alt="" width="40" height="40"/>
      <h1>"Subway of Your Life"</h1>
    </header>
    <aside aria-label="Lines and stops">
      <p>
        "List someone’s homes, jobs and hobbies as lines. Use a name on two lines, and they meet there."
      </p>
      <LineList key={studio.fresh_starts} on.point={@highlighted_line = value}/>
      <label>
        "The river’s name"
        <input
          value={studio.design.river}
          maxlength="28"
          on.input={studio.change((edit design) => design.river = value, control: "river")}
        />
      </label>
    </aside>
    <section class="sheet" aria-label="Map">
      <header>
        <Titles/>
        <Toolbar/>
      </header>
      <MapStage highlighted_line={@highlighted_line}/>
      <ControlDesk/>
    </section>
    if studio.chart is some(chart) { <StopIndex chart={chart}/> }
    <OfferDialog/>
    <ToastList/>
    <Tooltips/>
  </main>
}

view Titles() {
  <div class="titles">
    <input
      class="title"
      aria-label="Title"
      placeholder="Give your map a title"
      value={studio.design.title}
      on.input={studio.change((edit design) => design.title = value, control: "title")}
    />
    <input
      aria-label="Dedication"
      placeholder="Add a dedication"
      value={studio.design.subtitle}
      on.input={studio.change((edit design) => design.subtitle = value, control: "dedication")}
    />
  </div>
}
