#!/usr/bin/env node
// A print has its stations' markers.
import { browser, check, homes, openPoster, print, view } from "./support/printing.mjs"

// Runs in the page. It gives the print's color this far below the middle of each marker.
function colorsAtMarkers(down) {
  const sheet = document.querySelector("#poster > rect").getBoundingClientRect()
  const scale = printed.width / sheet.width
  return [...document.querySelectorAll("#poster .marker")].map(marker => {
    const box = marker.getBBox()
    const { x, y } = new DOMPoint(box.x + box.width / 2, box.y + box.height / 2 + down)
      .matrixTransform(marker.getScreenCTM())
    const [across, below] = [(x - sheet.x) * scale, (y - sheet.y) * scale]
    const { data } = printed.pen.getImageData(printed.left + across, printed.top + below, 1, 1)
    return `#${new Uint8Array(data.slice(0, 3)).toHex()}`
  })
}

const [white, red, ink] = ["#ffffff", "#dc2f2a", "#1b2340"]

try {
  const maya = await openPoster("The Maya Underground")
  await view(maya, await print(maya, "Letter", false))
  const middles = await maya.run(colorsAtMarkers, 0)
  check("Maya's markers", middles.filter(color => color === white).length, 30)
  await maya.close()

  // A marker is 62 from its middle to its edge, and the last 28 of that are its rim.
  const three = await openPoster({
    ...homes({ Leeds: [0, 0], York: [1, 0], Bath: [3, 0] }),
    moved_names: { york: { offset: { x: 0, y: 800 } } },
  })

  await view(three, await print(three, "Letter", false))
  for (const [down, color] of [[-48, red], [0, white], [20, white], [48, red]]) {
    check(`${down} below the three homes`, await three.run(colorsAtMarkers, down), [color, color, color])
  }

  check("York's leader", (await three.run(colorsAtMarkers, 80))[1], ink)
} finally {
  await browser.close()
}
