#!/usr/bin/env node
// Restarts Chromium's graphics, which a page test can't, and expects every picture to come back.
import assert from "node:assert/strict"
import { withPage } from "./chromium.mjs"

function prepare() {
  // Every frame has the same time, so that the fish keep still and pictures can be compared exactly.
  const requestFrame = requestAnimationFrame
  window.requestAnimationFrame = draw => requestFrame(() => draw(0))
  window.passFrames = async count => {
    while (count-- > 0) await new Promise(requestFrame)
  }

  window.until = async isDone => {
    while (!isDone()) await passFrames(1)
  }

  // Those that are off the screen too.
  window.canvases = new Set()
  window.restored = 0
  const getContext = HTMLCanvasElement.prototype.getContext
  HTMLCanvasElement.prototype.getContext = function (...options) {
    if (!canvases.has(this)) this.addEventListener("contextrestored", () => restored += 1)
    canvases.add(this)
    return getContext.apply(this, options)
  }
}

async function press(...targets) {
  for (const target of targets) {
    const find = () => [...document.querySelectorAll("button:enabled")].find(button =>
      target.startsWith(".") ? button.matches(target) : button.textContent.startsWith(target))
    await until(find)
    find().click()
    await passFrames(1)
  }
}

async function pictures() {
  await passFrames(3)
  return [...document.querySelectorAll("canvas")].map(canvas => [canvas.className, canvas.toDataURL()])
}

// A browser may lose some canvases and not others. This does to some what a restart does to all.
function loseSome(areShown, step, first) {
  const kind = [...canvases].filter(canvas => canvas.isConnected === areShown)
  for (const canvas of kind.filter((_, i) => i % step === first)) {
    canvas.dispatchEvent(new Event("contextlost"))
    canvas.getContext("2d").reset()
    canvas.dispatchEvent(new Event("contextrestored"))
  }
}

await withPage(prepare, async ({ inPage, crashGpu }) => {
  async function restart() {
    await inPage(() => restored = 0)
    await crashGpu()
    await inPage(() => until(() => restored > 0 && ![...canvases].some(it => it.getContext("2d").isContextLost())))
  }

  const losses = {
    "a restart": restart,
    "losing those on the screen": () => inPage(loseSome, true, 1, 0),
    "losing half of those off the screen": () => inPage(loseSome, false, 2, 0),
    "losing the other half": () => inPage(loseSome, false, 2, 1),
  }

  const failures = []
  async function expectMended(screen) {
    const before = await inPage(pictures)
    for (const [loss, lose] of Object.entries(losses)) {
      await lose()
      const after = await inPage(pictures)
      const spoiled = new Set(before.filter(([, pixels], i) => pixels !== after[i][1]).map(([kind]) => kind))
      if (spoiled.size > 0) failures.push(`${screen}, after ${loss}: ${[...spoiled].join(", ")}`)
    }
  }

  const count = selector => inPage(selector => document.querySelectorAll(selector).length, selector)

  await inPage(press, ".roster button", "Keep it")
  await expectMended("With a fish kept")
  assert.deepEqual([await count("canvas"), await count(".plan-keep")], [8, 1])
  await inPage(press, "Undo")
  assert.equal(await count(".plan-keep"), 0)

  await inPage(press, ".roster button")
  await expectMended("In the bowl")
  await inPage(press, "Put it back", "Guide")
  await expectMended("In the Guide")
  await inPage(press, "Close")
  for (let week = 1; week <= 10; week++) {
    if (week <= 6) await inPage(press, "Offer all but keepers")
    await inPage(press, "Flakes", "End the")
  }

  await inPage(press, ".then-and-now")
  await expectMended("On the tour, with a fish in the bowl")
  assert.deepEqual(failures, [])
})
