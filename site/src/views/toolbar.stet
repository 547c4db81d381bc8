// The commands that act on the whole map.
import icons { Icon }
import widgets/menus { Menu, MenuItem }
import ./poster_dialog { PosterDialog }
import ../samples
import ../sharing
import ../studio

pub view Toolbar() {
  var shows_poster = false
  live is_empty = studio.chart?.stations.is_empty() else true

  <div class="row" style.--gap="0.25rem">
    <button
      class="ghost icon"
      aria-label="Undo"
      data-tip="Undo"
      disabled={not studio.history.can_undo()}
      on.click={studio.step_back()}
    >
      <Icon name={icons.undo_2}/>
    </button>
    <button
      class="ghost icon"
      aria-label="Redo"
      data-tip="Redo"
      disabled={not studio.history.can_redo()}
      on.click={studio.step_forward()}
    >
      <Icon name={icons.redo_2}/>
    </button>
    <Menu class="ghost">
      view label() { <Icon name={icons.file_plus}/>"New map" }
      <MenuItem on.click={studio.offer(samples.blank(), "Open a blank map?")}>
        "Start from scratch"
      </MenuItem>
      for sample in samples.all() key sample.title {
        <MenuItem on.click={studio.offer(sample, "Open this sample?")}>
          "Sample: {sample.title}"
        </MenuItem>
      }
    </Menu>
    <button
      class="ghost icon"
      aria-label="Copy link"
      data-tip="Copy a link to this map"
      disabled={@is_empty}
      on.click={sharing.copy_link()}
    >
      <Icon name={icons.link}/>
    </button>
    <button class="primary" disabled={@is_empty} on.click={@shows_poster = true}>
      <Icon name={icons.gift}/>"Poster"
    </button>
  </div>
  if @shows_poster and studio.chart is some(chart) {
    <PosterDialog chart={chart} on.close={@shows_poster = false}/>
  }
}
