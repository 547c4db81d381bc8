import browser
import icons { Icon }
import widgets/dialog { Dialog }
import widgets/toasts
import ./poster { Poster }
import ./unclear { UnclearWarning }
import ../drawing/chart { Chart }
import ../drawing/poster_layout { PosterLayout }
import ../drawing/xml_text { with_only_xml_chars }
import ../rules/invisibles { controls_as_spaces, looks_blank }
import ../studio

// Enough to print sharply on A3 paper.
const png_width = 3500

pub view PosterDialog(chart: Chart, on.close) {
  <Dialog class="poster" aria-label="Your poster" on.close={on.close()}>
    <div class="row actions">
      <button
        class="primary"
        disabled={studio.is_growing or download_png.running}
        on.click={download_png(PosterLayout(chart).height)}
      >
        <Icon name={icons.download}/>"Download PNG"
      </button>
      <button
        disabled={studio.is_growing}
        on.click={Files.download(File([poster_svg()], file_name("svg")))}
      >
        "Download SVG"
      </button>
      <button disabled={studio.is_growing} on.click={Window.print()}>
        <Icon name={icons.printer}/>"Print"
      </button>
      <button class="ghost end" on.click={on.close()}>"Close"</button>
    </div>

    // Until the new chart has grown, this one lacks the latest change.
    if studio.is_growing {
      <p role="status">"Laying track…"</p>
    } else {
      <UnclearWarning chart={chart}/>
      <Poster design={studio.design} chart={chart}/>
    }
  </Dialog>
}

fn file_name(extension: Str) -> Text {
  title = controls_as_spaces(studio.design.title).trim()
  "{if looks_blank(title) { "Subway map" } else { title }}.{extension}"
}

fn poster_svg() -> Text {
  poster = document.get_element_by_id("poster") else panic("the poster is showing")
  with_only_xml_chars(XMLSerializer().serialize_to_string(poster))
}

action download_png(poster_height: Int) {
  skip if running

  picture = await rasterized(
    poster_svg(),
    png_width * poster_height / poster_layout.width,
  ) catch _ {
    toasts.show("This browser couldn’t make a PNG. Try the SVG.", kind: :error)
    return
  }

  Files.download(File([picture], file_name("png"), type: "image/png"))
}

fn rasterized(svg: Str, height: Int) -> Blob {
  image = Image(png_width, height)

  // An SVG needs the opt-out. This one is from our own views, where typed words are only ever text.
  address = URL.any_create_object_url(Blob([svg], type: "image/svg+xml"))
  image.src = address
  await image.decode()
  canvas = OffscreenCanvas(png_width, height)
  pen = canvas.get_context("2d") else panic("a new canvas has a 2D context")
  pen.draw_image(image, 0, 0, png_width, height)
  URL.revoke_object_url(address)
  await canvas.convert_to_blob(type: "image/png")
}
