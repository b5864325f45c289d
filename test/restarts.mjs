// What the scripts that restart Chromium's graphics share. All of this runs in Node, and what runs
// inside the page is in in_page.mjs.
import assert from "node:assert/strict"
import { withPage } from "./chromium.mjs"
import * as page from "./in_page.mjs"

// Opens a new game, and gives `steps` the ways to play it and to lose its pictures.
export const withGame = steps => withPage(page.prepare, async ({ inPage, crashGpu }) => {
  async function restart() {
    await inPage(page.forgetRestores)
    await crashGpu()
    await inPage(page.waitForRestore)
  }

  async function expectMended(when, loss) {
    await inPage(page.remember)
    await loss()
    assert.deepEqual(await inPage(page.spoiled), [], `Some pictures didn't come back ${when}.`)
  }

  await steps({
    restart,
    expectMended,
    press: (...targets) => inPage(page.press, ...targets),
    lose: which => inPage(page.lose, which),
    count: selector => inPage(page.count, selector),
  })
})
