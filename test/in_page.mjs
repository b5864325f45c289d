// Every function here runs inside the page, and none in Node. Each is sent there as its source text,
// so it can't use an import or its neighbors, but only what's on `window`.

// This runs before the page's own script.
export function prepare() {
  // Every frame has the same time, so that the fish keep still and pictures can be compared.
  // Drawing is slow on this GPU, so it's paused while buttons are pressed.
  const requestFrame = requestAnimationFrame
  window.isPaused = false
  window.requestAnimationFrame = draw => requestFrame(() => isPaused ? requestAnimationFrame(draw) : draw(0))
  window.passFrames = async count => {
    while (count-- > 0) await new Promise(requestFrame)
  }

  window.until = async isDone => {
    while (!isDone()) await passFrames(1)
  }

  // Each is laid over blue, so that a gap shows.
  window.pictures = async () => {
    isPaused = false
    await passFrames(2)
    return [...document.querySelectorAll("canvas")].map(canvas => {
      const pen = new OffscreenCanvas(canvas.width, canvas.height).getContext("2d", { willReadFrequently: true })
      pen.fillStyle = "blue"
      pen.fillRect(0, 0, canvas.width, canvas.height)
      pen.drawImage(canvas, 0, 0)
      return { kind: canvas.className, levels: pen.getImageData(0, 0, canvas.width, canvas.height).data }
    })
  }

  // Those that are off the screen too.
  window.canvases = new Set()
  window.restored = 0
  const getContext = HTMLCanvasElement.prototype.getContext
  HTMLCanvasElement.prototype.getContext = function (...options) {
    if (!canvases.has(this)) this.addEventListener("contextrestored", () => restored += 1)
    canvases.add(this)
    return getContext.apply(this, options)
  }
}

export async function press(...targets) {
  isPaused = true
  for (const target of targets) {
    const find = () => [...document.querySelectorAll("button:enabled")].find(button =>
      target.startsWith(".") ? button.matches(target) : button.textContent.startsWith(target))
    await until(find)
    find().click()
    await passFrames(1)
  }
}

export async function remember() {
  window.before = await pictures()
}

// Given the very same calls, Chromium may round a color a level or two differently, and a pixel or
// two by more than that.
export async function spoiled() {
  const after = await pictures()
  const changes = ({ levels }, i) => levels.filter((level, at) => Math.abs(level - after[i].levels[at]) > 2)
  return before.filter((picture, i) => changes(picture, i).length > 20).map(picture => picture.kind)
}

// A browser may lose some canvases and not others. This does to every other one of each size, or
// to those on the screen, what a restart does to all.
export function lose(which) {
  const all = [...canvases]
  const bySize = Object.values(Object.groupBy(all.filter(it => !it.isConnected), it => it.width))
  const half = parity => bySize.flatMap(alike => alike.filter((_, i) => i % 2 === parity))
  for (const canvas of { shown: all.filter(it => it.isConnected), even: half(0), odd: half(1) }[which]) {
    canvas.dispatchEvent(new Event("contextlost"))

    // Chromium goes on showing a copy of a canvas that has only been reset.
    const { width } = canvas
    canvas.width = 1
    canvas.width = width
    canvas.dispatchEvent(new Event("contextrestored"))
  }
}

export function forgetRestores() {
  restored = 0
}

export function waitForRestore() {
  return until(() => restored > 0 && ![...canvases].some(it => it.getContext("2d").isContextLost()))
}

export function count(selector) {
  return document.querySelectorAll(selector).length
}
