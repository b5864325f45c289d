#!/usr/bin/env node
// Restarts Chromium's graphics, which a page test can't, and expects every picture to come back.
import assert from "node:assert/strict"
import { withPage } from "./chromium.mjs"

function prepare() {
  // Every frame has the same time, so that the fish keep still and pictures can be compared exactly.
  const requestFrame = requestAnimationFrame
  window.requestAnimationFrame = draw => requestFrame(() => draw(0))
  window.passFrames = async count => {
    while (count-- > 0) await new Promise(requestFrame)
  }

  window.until = async isDone => {
    while (!isDone()) await passFrames(1)
  }

  // Those that are off the screen too.
  window.canvases = new Set()
  window.restored = 0
  const getContext = HTMLCanvasElement.prototype.getContext
  HTMLCanvasElement.prototype.getContext = function (...options) {
    if (!canvases.has(this)) this.addEventListener("contextrestored", () => restored += 1)
    canvases.add(this)
    return getContext.apply(this, options)
  }
}

async function press(...targets) {
  for (const target of targets) {
    const find = () => [...document.querySelectorAll("button:enabled")].find(button =>
      target.startsWith(".") ? button.matches(target) : button.textContent.startsWith(target))
    await until(find)
    find().click()
    await passFrames(1)
  }
}

async function pictures() {
  await passFrames(3)
  return [...document.querySelectorAll("canvas")].map(canvas => [canvas.className, canvas.toDataURL()])
}

await withPage(prepare, async ({ inPage, crashGpu }) => {
  async function expectMended(screen, wipe) {
    const before = await inPage(pictures)
    await wipe()
    const after = await inPage(pictures)
    const spoiled = before.filter(([, pixels], i) => pixels !== after[i][1]).map(([kind]) => kind)
    assert.deepEqual(spoiled, [], `${screen}, these didn't come back: ${spoiled.join(", ")}`)
  }

  async function restart() {
    await inPage(() => restored = 0)
    await crashGpu()
    await inPage(() => until(() => restored > 0 && ![...canvases].some(it => it.getContext("2d").isContextLost())))
  }

  const count = selector => inPage(selector => document.querySelectorAll(selector).length, selector)

  await inPage(press, ".roster button", "Keep it")
  await expectMended("With a fish kept", restart)
  assert.deepEqual([await count("canvas"), await count(".plan-keep")], [8, 1])
  await inPage(press, "Undo")
  assert.equal(await count(".plan-keep"), 0)
})
