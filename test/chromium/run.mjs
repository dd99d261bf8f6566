// Opens the built site in Chromium with a script added to it, and exits with what that script
// reports, by going to /report? with a list of failures. If there's a `drive`, that gives the list
// instead. It's passed a function that sends the tab a command of the DevTools protocol.
import { spawn } from "node:child_process"
import { once } from "node:events"
import { existsSync, mkdtempSync, readFileSync, rmSync } from "node:fs"
import { createServer } from "node:http"
import { tmpdir } from "node:os"
import { join } from "node:path"
import { setTimeout } from "node:timers/promises"

const { SITE, CHROME, CHROME_PATH, STET_NO_BROWSER_SANDBOX } = process.env

export async function runInChromium(script, drive) {
  let failures = ["the page never reported"]

  const server = createServer((request, reply) => {
    if (request.url.startsWith("/report?")) {
      failures = JSON.parse(decodeURIComponent(request.url.split("?")[1]))
      reply.end()
      chromium.kill()
    } else if (request.url.split("?")[0] === "/") {
      const page = readFileSync(join(SITE, "index.html"), "utf8")
      reply.setHeader("content-type", "text/html")
      reply.end(page.replace("<title>", `<script src="/added.js"></script><title>`))
    } else {
      const file = request.url === "/added.js" ? script : join(SITE, request.url)
      if (!existsSync(file)) return reply.writeHead(404).end()
      reply.setHeader("content-type", "text/javascript").end(readFileSync(file))
    }
  }).listen(0, "127.0.0.1")
  await once(server, "listening")

  const address = `http://127.0.0.1:${server.address().port}/`
  const profile = mkdtempSync(join(tmpdir(), "spark-"))
  const chromium = spawn(CHROME || CHROME_PATH || "chromium", [
    ...(STET_NO_BROWSER_SANDBOX === "1" ? ["--no-sandbox"] : []),
    "--headless", "--disable-gpu", "--disable-background-networking",
    "--window-size=500,300", `--user-data-dir=${profile}`,
    ...(drive ? ["--remote-debugging-pipe", "about:blank"] : [address]),
  ], { stdio: ["ignore", "ignore", "pipe", ...(drive ? ["pipe", "pipe"] : [])], timeout: 300_000 })

  // Its helpers share this pipe, so "close" waits until they've all stopped writing to the profile.
  chromium.stderr.resume()
  chromium.on("close", () => {
    server.close()
    rmSync(profile, { recursive: true, force: true })
    for (const failure of failures) console.error(failure)
    process.exit(failures.length === 0 ? 0 : 1)
  })

  if (!drive) return
  failures = await openTab(chromium, address).then(drive).catch(error => [String(error)])
  chromium.kill()
}

async function openTab({ stdio: [, , , commands, replies] }, url) {
  const waiting = new Map()
  let sent = 0, unread = "", sessionId
  replies.setEncoding("utf8").on("data", text => {
    const messages = (unread + text).split("\0")
    unread = messages.pop()
    for (const reply of messages.map(message => JSON.parse(message))) waiting.get(reply.id)?.(reply)
  })

  const send = (method, params = {}) => new Promise((done, fail) => {
    waiting.set(++sent, ({ result, error }) => error ? fail(new Error(error.message)) : done(result))
    commands.write(`${JSON.stringify({ id: sent, method, params, sessionId })}\0`)
  })

  const { targetId } = await send("Target.createTarget", { url: "about:blank" })
  sessionId = (await send("Target.attachToTarget", { targetId, flatten: true })).sessionId
  await send("Page.navigate", { url })

  // The page may still be loading.
  const isLoaded = { expression: "document.querySelector('main') !== null" }
  while (!(await send("Runtime.evaluate", isLoaded)).result.value) await setTimeout(50)
  return send
}
