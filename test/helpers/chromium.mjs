// Opens the built site in a Chromium whose canvases live on a GPU, which is drawn in software.
import { spawn } from "node:child_process"
import { once } from "node:events"
import { existsSync, mkdtempSync, readFileSync, rmSync } from "node:fs"
import { createServer } from "node:http"
import { tmpdir } from "node:os"
import { extname, join } from "node:path"

const contentTypes = { ".html": "text/html", ".js": "text/javascript", ".svg": "image/svg+xml" }

const flags = [
  "--headless",
  "--remote-debugging-pipe",
  "--disable-background-networking",
  "--use-angle=swiftshader",
  "--ignore-gpu-blocklist",
  "--enable-gpu-rasterization",
  // After three crashes, it would otherwise stop using the GPU.
  "--disable-gpu-process-crash-limit",
  ...(process.env.STET_NO_BROWSER_SANDBOX ? ["--no-sandbox"] : []),
]

// Calls `steps` with the site's address, and functions that send DevTools commands to the browser
// and to an empty tab.
export async function withChromium(steps) {
  const server = createServer(serveSite).listen(0, "127.0.0.1")
  await once(server, "listening")
  const profile = mkdtempSync(join(tmpdir(), "crystal-"))
  const program = process.env.CHROME ?? process.env.CHROME_PATH ?? "chromium"
  const chromium = spawn(program, [...flags, `--user-data-dir=${profile}`], {
    stdio: ["ignore", "ignore", "ignore", "pipe", "pipe"],
    timeout: 600_000,
  })

  const [exited, browser] = [once(chromium, "exit"), connect(chromium)]
  try {
    const { targetId } = await browser("Target.createTarget", { url: "about:blank" })
    const { sessionId } = await browser("Target.attachToTarget", { targetId, flatten: true })
    const tab = (method, params) => browser(method, params, sessionId)
    await steps({ address: `http://127.0.0.1:${server.address().port}`, browser, tab })
  } finally {
    server.close()
    chromium.kill()
    await exited
    rmSync(profile, { recursive: true, force: true, maxRetries: 10 })
  }
}

function serveSite(request, response) {
  const path = new URL(request.url, "http://127.0.0.1").pathname
  const file = join(process.env.SITE, path === "/" ? "index.html" : path)
  if (!existsSync(file)) return response.writeHead(404).end()
  response.writeHead(200, { "content-type": contentTypes[extname(file)] }).end(readFileSync(file))
}

// Each message is JSON, ended by a zero byte.
function connect(chromium) {
  const waiting = new Map()
  let lastId = 0, unread = ""
  chromium.stdio[4].setEncoding("utf8").on("data", text => {
    const messages = (unread + text).split("\0")
    unread = messages.pop()
    for (const reply of messages.map(message => JSON.parse(message))) waiting.get(reply.id)?.(reply)
  })

  const gone = once(chromium, "exit").then(() => ({ error: { message: "Chromium has gone" } }))
  return async (method, params = {}, sessionId) => {
    const id = ++lastId
    chromium.stdio[3].write(JSON.stringify({ id, method, params, sessionId }) + "\0")
    const reply = await Promise.race([new Promise(resolve => waiting.set(id, resolve)), gone])
    if (reply.error) throw new Error(`${method}: ${reply.error.message}`)
    return reply.result
  }
}
