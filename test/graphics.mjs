#!/usr/bin/env node
// Restarts Chromium's graphics, which a page test can't, and expects every picture to come back.
import assert from "node:assert/strict"
import { withGame } from "./restarts.mjs"

await withGame(async ({ press, count, restart, expectMended }) => {
  await press(".roster button", "Keep it")
  await expectMended("with a fish kept", restart)
  assert.deepEqual([await count("canvas"), await count(".plan-keep")], [8, 1])
  await press("Undo")
  assert.equal(await count(".plan-keep"), 0)
})
