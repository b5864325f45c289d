// Serves the built page and opens it in Chromium, with canvases on a GPU that's drawn in software.
import { spawn, spawnSync } from "node:child_process"
import { once } from "node:events"
import fs from "node:fs"
import http from "node:http"
import os from "node:os"
import path from "node:path"

const flags = [
  "--headless", "--no-sandbox", "--remote-debugging-pipe", "--window-size=500,700",
  "--enable-gpu", "--use-angle=swiftshader", "--enable-unsafe-swiftshader", "--ignore-gpu-blocklist",
  "--enable-gpu-rasterization", "--disable-gpu-process-crash-limit",
]

const types = { ".html": "text/html", ".js": "text/javascript", ".svg": "image/svg+xml" }

function serve(request, response) {
  const file = path.join(process.env.SITE, request.url === "/" ? "index.html" : request.url)
  if (!fs.existsSync(file)) return response.writeHead(404).end()
  response.writeHead(200, { "content-type": types[path.extname(file)] ?? "text/plain" })
  response.end(fs.readFileSync(file))
}

// Returns a function that sends one DevTools command, and waits for its result.
function connect(chromium) {
  const waiting = []
  let unread = ""
  chromium.stdio[4].setEncoding("utf8").on("data", text => {
    const messages = (unread + text).split("\0")
    unread = messages.pop()
    for (const message of messages.map(it => JSON.parse(it))) waiting[message.id]?.(message)
  })

  return (method, params, sessionId) => new Promise((resolve, reject) => {
    const id = waiting.push(({ error, result }) => error ? reject(Error(error.message)) : resolve(result)) - 1
    chromium.stdio[3].write(JSON.stringify({ id, method, params, sessionId }) + "\0")
  })
}

// `prepare` runs in the page before the page's own script. `steps` is given `inPage`, which runs a
// function there, and `crashGpu`.
export async function withPage(prepare, steps) {
  const program = [process.env.CHROME_PATH, process.env.CHROME, "chromium", "chromium-browser", "google-chrome"]
    .find(name => name && spawnSync(name, ["--version"]).status === 0)
  if (!program) throw Error("Chromium wasn't found")

  const server = http.createServer(serve).listen(0, "127.0.0.1")
  await once(server, "listening")
  const profile = fs.mkdtempSync(path.join(os.tmpdir(), "comets-"))
  const chromium = spawn(program, [...flags, `--user-data-dir=${profile}`], {
    stdio: ["ignore", "ignore", "ignore", "pipe", "pipe"],
    timeout: 300_000,
  })

  const exited = once(chromium, "exit")
  const send = connect(chromium)
  async function run() {
    const { targetId } = await send("Target.createTarget", { url: "about:blank" })
    const { sessionId } = await send("Target.attachToTarget", { targetId, flatten: true })
    await send("Page.enable", {}, sessionId)
    await send("Page.addScriptToEvaluateOnNewDocument", { source: `(${prepare})()` }, sessionId)
    await send("Page.navigate", { url: `http://127.0.0.1:${server.address().port}` }, sessionId)
    async function inPage(work, ...values) {
      const expression = `(${work})(...${JSON.stringify(values)})`
      const reply = await send("Runtime.evaluate", { expression, awaitPromise: true, returnByValue: true }, sessionId)
      if (reply.exceptionDetails) throw Error(reply.result.description)
      return reply.result.value
    }

    await steps({ inPage, crashGpu: () => send("Browser.crashGpuProcess") })
  }

  try {
    await Promise.race([run(), exited.then(() => { throw Error("Chromium stopped, or ran out of time") })])
  } finally {
    chromium.kill()
    await exited
    server.close()

    // Chromium's helpers may still be writing there, and rmSync's retries don't look for new files.
    await fs.promises.rm(profile, { recursive: true, force: true, maxRetries: 10 })
  }
}
