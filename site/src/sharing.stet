// A link carries a whole design after its #, which browsers don't send to any server.
import browser
import codec
import json
import router
import widgets/dialog { AlertDialog }
import widgets/toasts
import ./design { Design }
import ./studio

const prefix = "map="

// A design from a link, until the person says whether it may replace their own.
var offered: Design? = none

pub action copy_link() {
  skip if running

  page_address = window.location.href.cut('#').0
  link = "{page_address}#{prefix}{codec.base64_url(json.encode(studio.design))}"
  if await Clipboard.write(link) {
    toasts.show("Link copied. Anyone who has it can open this map.", kind: :success)
  } else {
    toasts.show("This browser wouldn’t copy the link.", kind: :error)
  }
}

fn decoded(code: Str) -> Design? {
  bytes = try codec.from_base64(code)
  Design.from_saved(try bytes.utf8())
}

task open_link {
  restart on router.fragment()

  fragment = router.fragment()
  code = fragment.strip_prefix(prefix) else return
  match decoded(code) {
    some(shared) if studio.has_saved_work and shared != studio.design => @offered = shared
    some(shared) => studio.start_from(shared)
    none => toasts.show("That link is damaged, or has been cut short.", kind: :error)
  }

  // Otherwise a reload would open the link again, over any changes.
  router.replace("#")
}

pub view LinkQuestion() {
  if @offered is some(shared) {
    <AlertDialog aria-labelledby="link-question" on.close={@offered = none}>
      <h2 id="link-question">"Open the map in this link?"</h2>
      <p>"It will take the place of the one that’s saved in this browser."</p>
      <footer>
        <button on.click={@offered = none}>"Keep mine"</button>
        <button
          class="primary"
          on.click={
            studio.start_from(shared)
            @offered = none
          }
        >
          "Open it"
        </button>
      </footer>
    </AlertDialog>
  }
}
