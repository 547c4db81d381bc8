// The commands that act on the whole map.
import icons { Icon }
import widgets/menus { Menu, MenuItem }
import ../samples
import ../studio

pub view Toolbar() {
  <div class="row" style.--gap="0.25rem">
    <button
      class="ghost icon"
      aria-label="Undo"
      data-tip="Undo"
      disabled={not studio.history.can_undo()}
      on.click={studio.step_back()}
    >
      <Icon name={icons.undo_2}/>
    </button>
    <button
      class="ghost icon"
      aria-label="Redo"
      data-tip="Redo"
      disabled={not studio.history.can_redo()}
      on.click={studio.step_forward()}
    >
      <Icon name={icons.redo_2}/>
    </button>
    <Menu class="ghost">
      view label() { <Icon name={icons.file_plus}/>"New map" }
      <MenuItem on.click={studio.start_from(samples.blank())}>"Start from scratch"</MenuItem>
      for sample in [samples.maya(), samples.joe(), samples.biscuit()] key sample.title {
        <MenuItem on.click={studio.start_from(sample)}>"Sample: {sample.title}"</MenuItem>
      }
    </Menu>
  </div>
}
