// Prints posters from the built site, and looks at each PDF in Chromium's own viewer.
import { launch, serve, until } from "./chromium.mjs"

// In inches, in portrait.
export const papers = { Letter: [8.5, 11], A4: [8.27, 11.69], A3: [11.69, 16.54] }

const site = await serve(process.env.SITE)
export const browser = launch()

// A design whose one line is Homes. `pins` has the column and row of each stop.
export function homes(pins) {
  return {
    lines: [{ name: "Homes", ink: "red", stops: Object.keys(pins).join("\n") }],
    spots: Object.entries(pins).map(([name, [x, y]]) =>
      ({ key: name.toLowerCase(), point: { x: 2 * x, y: 2 * y }, is_pinned: true })),
  }
}

// Returns a function that draws numbers below a count, the same ones for the same seed.
export const dice = seed => count => (seed = seed * 48271 % 2147483647) % count

// A map of up to `size` stops, some with years or moved names. Its lines often share the way, so it
// has markers of every shape.
export function tangle(seed, size) {
  const below = dice(seed)
  const inks = ["red", "blue", "green", "purple", "orange", "teal", "brown"]
  const routes = []
  for (const _ of inks) {
    const shared = (routes[below(inks.length)] ?? []).slice(below(3))
    routes.push([...shared.slice(0, 4), ...Array.from({ length: size / 5 }, () => below(size))])
  }

  const rowOf = stop => `Stop ${stop}${["", "", " (1985)", " (1998-2003)"][stop % 4]}`
  const lines = routes.map((route, i) => ({ name: "", ink: inks[i], stops: route.map(rowOf).join("\n") }))
  return {
    lines: [...lines, { name: "", ink: "pink", stops: "Alone" }],
    dials: { bundling: 10 },
    moved_names: { [`stop ${routes[0][0]}`]: { offset: { x: below(1600) - 800, y: 800 } } },
  }
}

function click(tab, label) {
  return until(label, () => tab.run(label => {
    const control = [...document.querySelectorAll("button, [role=menuitem]")]
      .find(it => it.textContent.trim() === label && !it.disabled)
    control?.click()
    return control !== undefined
  }, label))
}

// Opens the poster of a design, or of the sample that has this title.
export async function openPoster(map) {
  const isSample = typeof map === "string"
  const link = isSample ? "" : `#map=${Buffer.from(JSON.stringify(map)).toString("base64url")}`
  const tab = await browser.open(`${site.url}/${link}`, 1280, 900)
  for (const label of isSample ? ["New map", `Sample: ${map}`, "Poster"] : ["Poster"]) {
    await click(tab, label)
  }

  await until("the poster", () => tab.run(() =>
    document.querySelector("#poster") !== null && document.getAnimations().length === 0))

  // Otherwise the page would ask before it opened the next map.
  await tab.run(() => localStorage.clear())
  return tab
}

export async function print(tab, paper, landscape, margin = 0.4) {
  const [paperWidth, paperHeight] = papers[paper]
  const margins = { marginTop: margin, marginRight: margin, marginBottom: margin, marginLeft: margin }
  const { data } = await tab.send("Page.printToPDF", { paperWidth, paperHeight, landscape, ...margins })
  return Buffer.from(data, "base64")
}

// Leaves a picture of the PDF's first sheet in the poster's tab, as `printed`.
export async function view(tab, pdf, pixels = 2000) {
  const path = `/${site.files.size}.pdf`
  site.files.set(path, pdf)
  const viewer = await browser.open(`${site.url}${path}#toolbar=0&view=Fit`, pixels, pixels)
  let last
  await until("the viewer to draw the print", async () => {
    const { data } = await viewer.send("Page.captureScreenshot", { optimizeForSpeed: true })
    const isStill = data === last
    last = data
    return isStill && tab.run(findPoster, data)
  })

  await viewer.close()
}

// Runs in the page. The banner gives the poster's corner and its width.
async function findPoster(png) {
  const picture = await createImageBitmap(new Blob([Uint8Array.fromBase64(png)]))
  const pen = new OffscreenCanvas(picture.width, picture.height).getContext("2d")
  pen.drawImage(picture, 0, 0)
  const { data, width } = pen.getImageData(0, 0, picture.width, picture.height)
  const pixels = new Uint32Array(data.buffer), ink = 0xff40231b
  const corner = pixels.indexOf(ink)

  // The viewer opens at another zoom, and only then fits the sheet to its dark gray window.
  const isSheet = (x, y) => data[4 * (y * width + x) + 2] > 0x30
  const [middle, bottom] = [width / 2, picture.height - 1]
  const isFitted = !isSheet(middle, bottom) && (isSheet(middle, bottom - 20) || isSheet(30, 20))
  if (corner < 0 || !isFitted) return false
  const [left, top] = [corner % width, Math.floor(corner / width)]
  window.printed = { pen, left, top, width: pixels.lastIndexOf(ink, (top + 1) * width) + 1 - corner }
  return true
}

// Runs in the page, after `view`. It draws the preview over the print, and returns the first few
// places on the poster where they differ. That shows whatever is missing, cut off or stretched.
export async function differences() {
  const poster = document.querySelector("#poster")
  const scale = printed.width / poster.viewBox.baseVal.width
  const [width, height] = [printed.width, Math.floor(poster.viewBox.baseVal.height * scale)]
  const image = new Image()
  const svg = new XMLSerializer().serializeToString(poster)
  image.src = URL.createObjectURL(new Blob([svg], { type: "image/svg+xml" }))
  await image.decode()

  // The viewer smooths edges in its own way, so both are blurred, and may be a pixel apart.
  const pictures = [
    [image, 0, 0, width, poster.viewBox.baseVal.height * scale],
    [printed.pen.canvas, -printed.left, -printed.top],
  ].map(drawing => {
    const pen = new OffscreenCanvas(width, height).getContext("2d")
    pen.filter = "blur(1px)"
    pen.drawImage(...drawing)
    return pen.getImageData(0, 0, width, height).data
  })

  const around = [-1, 0, 1].flatMap(down => [-1, 0, 1].map(across => 4 * (down * width + across)))
  const [slack, edge] = [40, 4]
  const lacks = (picture, at, shade) => around.every(step => picture[at + step] > shade + slack)
    || around.every(step => picture[at + step] < shade - slack)

  // It rounds the thin rule under each heading up to whole pixels, so those rows are left out.
  const rules = [...poster.querySelectorAll(":scope > text + rect")].map(it => it.getBBox().y * scale)
  const [previewed, viewed] = pictures, places = new Set()
  for (let y = edge; y < height - edge; y++) {
    if (rules.some(rule => Math.abs(y - rule) <= edge)) continue
    for (let at = 4 * (y * width + edge); at < 4 * ((y + 1) * width - edge); at++) {
      if (Math.abs(previewed[at] - viewed[at]) <= slack) continue
      if (lacks(viewed, at, previewed[at]) || lacks(previewed, at, viewed[at])) {
        places.add([at / 4 % width, y].map(it => 400 * Math.round(it / scale / 400)).join(","))
      }
    }
  }

  return [...places].slice(0, 5)
}

// Runs in the page, after `view`. The poster's paper isn't quite white, so its far corner shows.
function isWhole() {
  const { width, height } = document.querySelector("#poster").viewBox.baseVal
  const { pen, left, top } = printed
  const edge = pen.getImageData(left + printed.width - 2, top, 1, pen.canvas.height - top)
  const drawn = new Uint32Array(edge.data.buffer).lastIndexOf(0xfff8fdff) + 1
  return Math.abs(drawn * width / height - printed.width) <= 2 * Math.max(1, width / height)
}

export async function checkSheet(what, tab, pdf) {
  const sheets = pdf.toString("latin1").match(/\/Type \/Page\b/g).length
  if (sheets !== 1) return check(`${what}: sheets`, sheets, 1)
  await view(tab, pdf, 700)
  check(`${what}: whole and in proportion`, await tab.run(isWhole), true)
}

export function check(what, found, expected) {
  if (JSON.stringify(found) === JSON.stringify(expected)) return
  console.error(`${what}: expected ${JSON.stringify(expected)}, and found ${JSON.stringify(found)}`)
  process.exitCode = 1
}
