#!/usr/bin/env node
// Goes on from test/graphics.mjs, to the other screens and to losing only some canvases.
// Run it as: stet build && SITE=site/tmp/site slow/graphics.mjs
import { withGame } from "../test/restarts.mjs"

await withGame(async ({ press, lose, restart, expectMended }) => {
  // The pond, the bowl and the portraits are all on the page now.
  await press(".roster button")
  await expectMended("with the bowl open", restart)
  for (const which of ["shown", "even", "odd"]) {
    await expectMended(`when only the ${which} canvases were lost`, () => lose(which))
  }

  await press("Put it back", "Guide")
  await expectMended("in the Guide", restart)
  await press("Close")
  for (let week = 1; week <= 10; week++) {
    if (week <= 6) await press("Offer all but keepers")
    await press("Flakes", "End the")
  }

  await press(".then-and-now")
  await expectMended("on the tour", restart)
})
