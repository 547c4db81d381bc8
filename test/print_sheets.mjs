#!/usr/bin/env node
// The samples and a tall map each print on one sheet of any paper, either way round.
import { browser, checkSheet, homes, openPoster, papers, print } from "./support/printing.mjs"

const tall = { title: "A tall map", ...homes({ Leeds: [0, -6], York: [0, 0], Bath: [0, 6] }) }

try {
  for (const map of ["The Maya Underground", "Grandpa Joe Rapid Transit", "Biscuit’s Metro", tall]) {
    const tab = await openPoster(map)
    for (const paper of Object.keys(papers)) {
      for (const landscape of [false, true]) {
        const what = `${map.title ?? map}, ${paper}, ${landscape ? "landscape" : "portrait"}`
        await checkSheet(what, tab, await print(tab, paper, landscape))
      }
    }

    await tab.close()
  }
} finally {
  await browser.close()
}
