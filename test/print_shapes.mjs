#!/usr/bin/env node
// A poster of any shape is whole on one sheet, whatever the margins, and the window that it's in.
import { browser, checkSheet, dice, homes, openPoster, papers, print } from "./support/printing.mjs"

const below = dice(29)

try {
  // The more stops there are, the longer the index is.
  for (const [across, down] of [[1, 1], [40, 1], [8, 5], [1, 30], [12, 12]]) {
    const stops = Array.from({ length: across * down }, (_, i) =>
      [`Stop ${i}`, [i % across, Math.floor(i / across)]])

    // This name lies on its marker, so the poster's dialog has a warning.
    const moved_names = { "stop 0": { offset: { x: 0, y: 0 } } }
    const tab = await openPoster({ ...homes(Object.fromEntries(stops)), moved_names })
    for (const landscape of [false, true, false, true]) {
      const [paper, margin] = [Object.keys(papers)[below(3)], below(5) * 0.3]
      const screen = { width: 320 + below(1600), height: 400 + below(800) }
      await tab.send("Emulation.setDeviceMetricsOverride", { ...screen, deviceScaleFactor: 1, mobile: false })
      await tab.run(top => document.querySelector("dialog").scrollTo({ top }), below(600))
      const what = `${across} by ${down}, ${JSON.stringify({ paper, landscape, margin, screen })}`
      await checkSheet(what, tab, await print(tab, paper, landscape, margin))
    }

    await tab.close()
  }
} finally {
  await browser.close()
}
