// Opens the built site in Chromium, with player.js and then `script` added to the page. `check` is
// given the tab, and returns a list of failures, which this prints before it exits.
import { spawn } from "node:child_process"
import { once } from "node:events"
import { existsSync, mkdtempSync, readFileSync, rmSync } from "node:fs"
import { createServer } from "node:http"
import { tmpdir } from "node:os"
import { join } from "node:path"
import { setTimeout } from "node:timers/promises"

const { SITE, CHROME, CHROME_PATH, STET_NO_BROWSER_SANDBOX } = process.env

export async function runInChromium(script, check) {
  const added = ["test/chromium/player.js", script].map(file => readFileSync(file, "utf8")).join("\n")
  const server = createServer((request, reply) => {
    if (request.url === "/") {
      const page = readFileSync(join(SITE, "index.html"), "utf8")
      reply.setHeader("content-type", "text/html")
      return reply.end(page.replace("<title>", `<script src="/added.js"></script><title>`))
    }

    reply.setHeader("content-type", "text/javascript")
    if (request.url === "/added.js") return reply.end(added)
    const file = join(SITE, request.url)
    if (existsSync(file)) reply.end(readFileSync(file))
    else reply.writeHead(404).end()
  }).listen(0, "127.0.0.1")
  await once(server, "listening")

  const profile = mkdtempSync(join(tmpdir(), "spark-"))
  const chromium = spawn(CHROME || CHROME_PATH || "chromium", [
    ...(STET_NO_BROWSER_SANDBOX === "1" ? ["--no-sandbox"] : []),
    "--headless", "--disable-gpu", "--disable-background-networking",
    "--window-size=500,300", `--user-data-dir=${profile}`, "--remote-debugging-pipe", "about:blank",
  ], { stdio: ["ignore", "ignore", "pipe", "pipe", "pipe"], timeout: 300_000 })

  // Its helpers share this pipe, so "close" waits until they've all stopped writing to the profile.
  chromium.stderr.resume()
  const closed = once(chromium, "close")

  const failures = await Promise.race([
    openTab(chromium, `http://127.0.0.1:${server.address().port}/`).then(check),
    closed.then(() => ["Chromium stopped before the check was over."]),
  ]).catch(error => [String(error)])

  chromium.kill()
  await closed
  rmSync(profile, { recursive: true, force: true })
  for (const failure of failures) console.error(failure)
  process.exit(failures.length === 0 ? 0 : 1)
}

async function openTab({ stdio: [, , , commands, replies] }, url) {
  const waiting = new Map()
  let sent = 0, unread = "", sessionId
  replies.setEncoding("utf8").on("data", text => {
    const messages = (unread + text).split("\0")
    unread = messages.pop()
    for (const reply of messages.map(message => JSON.parse(message))) waiting.get(reply.id)?.(reply)
  })

  // Sends the tab a command of the DevTools protocol.
  const send = (method, params = {}) => new Promise((done, fail) => {
    waiting.set(++sent, ({ result, error }) => error ? fail(new Error(error.message)) : done(result))
    commands.write(`${JSON.stringify({ id: sent, method, params, sessionId })}\0`)
  })

  const { targetId } = await send("Target.createTarget", { url: "about:blank" })
  sessionId = (await send("Target.attachToTarget", { targetId, flatten: true })).sessionId
  await send("Page.navigate", { url })

  // The page may still be loading.
  const isLoaded = { expression: "document.querySelector('main') !== null" }
  while (!(await send("Runtime.evaluate", isLoaded)).result.value) await setTimeout(50)

  // Calls one of the added scripts' functions, and gives its result.
  async function call(name, ...values) {
    const expression = `${name}(...${JSON.stringify(values)})`
    const reply = await send("Runtime.evaluate", { expression, awaitPromise: true, returnByValue: true })
    if (reply.exceptionDetails) throw new Error(reply.result.description)
    return reply.result.value
  }

  const resize = (width, height) =>
    send("Emulation.setDeviceMetricsOverride", { width, height, deviceScaleFactor: 1, mobile: false })

  return {
    send,
    call,
    resize,
    // Drawing is most of a script's time, so this is for a long stretch in which it doesn't look.
    lookAway: () => resize(160, 100),
    setMedia: features => send("Emulation.setEmulatedMedia", {
      features: Object.entries(features).map(([name, value]) => ({ name, value })),
    }),
  }
}
