// A link carries a design after its #, which browsers don't send to any server.
import browser
import codec
import router
import widgets/toasts
import ./design { Design }
import ./editions
import ./studio

const prefix = "map="

pub action copy_link() {
  skip if running

  page_address = window.location.href.cut('#').0
  link = "{page_address}#{prefix}{codec.base64_url(editions.to_saved(studio.design.for_link()))}"
  if await Clipboard.write(link) {
    toasts.show("Link copied. Anyone who has it can open this map.", kind: :success)
  } else {
    toasts.show("This browser wouldn’t copy the link.", kind: :error)
  }
}

fn decoded(code: Str) -> Design? {
  bytes = try codec.from_base64(code)
  editions.from_saved(try bytes.utf8())
}

task open_link {
  restart on router.fragment()

  fragment = router.fragment()
  code = fragment.strip_prefix(prefix) else return
  match decoded(code) {
    some(shared) => {
      // Someone's own link lacks the pins and places that wait, so they keep the design that has
      // them.
      is_own = studio.design.is_source_of(shared)
      studio.offer(if is_own { studio.design } else { shared }, "Open the map in this link?")
    }
    none => toasts.show("That link is damaged, or has been cut short.", kind: :error)
  }

  // Otherwise a reload would open the link again, over any changes.
  router.replace("#")
}
