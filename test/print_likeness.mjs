#!/usr/bin/env node
// Whatever is on a map, its print shows all that the preview does, and nothing else.
import { browser, check, differences, openPoster, print, tangle, view } from "./support/printing.mjs"

try {
  for (const [seed, size] of [[1, 5], [2, 10], [3, 20], [4, 30], [5, 40]]) {
    const tab = await openPoster(tangle(seed, size))
    await view(tab, await print(tab, "A4", false))
    check(`Where the print of map ${seed} differs`, await tab.run(differences), [])
    await tab.close()
  }
} finally {
  await browser.close()
}
