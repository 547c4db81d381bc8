// Prints posters from the built site, and looks at each PDF in Chromium's own viewer.
import { launch, serve, until } from "./chromium.mjs"

// In inches, in portrait.
export const papers = { Letter: [8.5, 11], A4: [8.27, 11.69], A3: [11.69, 16.54] }

const site = await serve(process.env.SITE)
export const browser = launch()

// A design whose one line is Homes. `pins` has the column and row of each stop.
export function homes(pins) {
  return {
    lines: [{ name: "Homes", ink: "red", stops: Object.keys(pins).join("\n") }],
    spots: Object.entries(pins).map(([name, [x, y]]) =>
      ({ key: name.toLowerCase(), point: { x: 2 * x, y: 2 * y }, is_pinned: true })),
  }
}

function click(tab, label) {
  return until(label, () => tab.run(label => {
    const control = [...document.querySelectorAll("button, [role=menuitem]")]
      .find(it => it.textContent.trim() === label && !it.disabled)
    control?.click()
    return control !== undefined
  }, label))
}

// Opens the poster of a design, or of the sample that has this title.
export async function openPoster(map) {
  const isSample = typeof map === "string"
  const link = isSample ? "" : `#map=${Buffer.from(JSON.stringify(map)).toString("base64url")}`
  const tab = await browser.open(`${site.url}/${link}`, 1280, 900)
  for (const label of isSample ? ["New map", `Sample: ${map}`, "Poster"] : ["Poster"]) {
    await click(tab, label)
  }

  await until("the poster", () => tab.run(() =>
    document.querySelector("#poster") !== null && document.getAnimations().length === 0))

  // Otherwise the page would ask before it opened the next map.
  await tab.run(() => localStorage.clear())
  return tab
}

export async function print(tab, paper, landscape) {
  const [paperWidth, paperHeight] = papers[paper]
  const { data } = await tab.send("Page.printToPDF", { paperWidth, paperHeight, landscape })
  return Buffer.from(data, "base64")
}

// Leaves a picture of the PDF's first sheet in the poster's tab, as `printed`.
export async function view(tab, pdf) {
  const path = `/${site.files.size}.pdf`
  site.files.set(path, pdf)
  const viewer = await browser.open(`${site.url}${path}#toolbar=0&view=Fit`, 2000, 2000)
  let last
  await until("the viewer to draw the print", async () => {
    const { data } = await viewer.send("Page.captureScreenshot", { optimizeForSpeed: true })
    const isStill = data === last
    last = data
    return isStill && tab.run(findPoster, data)
  })

  await viewer.close()
}

// Runs in the page. The banner gives the poster's corner and its width.
async function findPoster(png) {
  const picture = await createImageBitmap(new Blob([Uint8Array.fromBase64(png)]))
  const pen = new OffscreenCanvas(picture.width, picture.height).getContext("2d")
  pen.drawImage(picture, 0, 0)
  const { data, width } = pen.getImageData(0, 0, picture.width, picture.height)
  const pixels = new Uint32Array(data.buffer), ink = 0xff40231b
  const corner = pixels.indexOf(ink)
  if (corner < 0) return false
  const [left, top] = [corner % width, Math.floor(corner / width)]
  window.printed = { pen, left, top, width: pixels.lastIndexOf(ink, (top + 1) * width) + 1 - corner }
  return true
}

export function check(what, found, expected) {
  if (JSON.stringify(found) === JSON.stringify(expected)) return
  console.error(`${what}: expected ${JSON.stringify(expected)}, and found ${JSON.stringify(found)}`)
  process.exitCode = 1
}
