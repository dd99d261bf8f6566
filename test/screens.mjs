#!/usr/bin/env node
// Stet's page tests can't play a CSS animation, hold a mouse's other buttons or make the browser fail
// to make a file. This does those to the built site, in Chromium.
import { runInChromium } from "./chromium/run.mjs"

// These run in the page.
const textOf = selector => document.querySelector(selector)?.textContent ?? null

// A property of an element's style, at each of these times in its animations.
function stylesAt(selector, property, times) {
  const element = document.querySelector(selector)
  const animations = element.getAnimations()
  return times.map(time => {
    for (const animation of animations) animation.currentTime = time
    return getComputedStyle(element)[property]
  })
}

async function save(canMakeFile) {
  const canvases = HTMLCanvasElement.prototype, { toBlob } = canvases
  if (!canMakeFile) canvases.toBlob = done => setTimeout(done, 0, null)
  await click(".choices [aria-busy]")
  while (document.querySelector(".choices [aria-busy=true]")) await settle()
  canvases.toBlob = toBlob
}

await runInChromium("test/contrast/look.js", async send => {
  const failures = []

  async function call(action, ...values) {
    const expression = `(${action})(...${JSON.stringify(values)})`
    const reply = await send("Runtime.evaluate", { expression, awaitPromise: true, returnByValue: true })
    if (reply.exceptionDetails) throw new Error(reply.result.description)
    return reply.result.value
  }

  function expect(what, actual, expected) {
    const [is, shouldBe] = [actual, expected].map(value => JSON.stringify(value))
    if (is !== shouldBe) failures.push(`${what} should be ${shouldBe}, but is ${is}.`)
  }

  // Animations stand still unless they're moved, so a slow machine can't miss one.
  await send("Animation.setPlaybackRate", { playbackRate: 0 })
  await send("Page.setDownloadBehavior", { behavior: "deny" })
  await send("Emulation.setDeviceMetricsOverride", { width: 160, height: 100, deviceScaleFactor: 1, mobile: false })

  await call("play", "tower", 0, null)
  for (const button of ["right", "middle", "left"]) {
    const mouse = type => send("Input.dispatchMouseEvent", { type, button, x: 150, y: 95, clickCount: 1 })
    await mouse("mousePressed")
    await call("settle")
    expect(`With the ${button} button down, the blowing`, await call(textOf, ".blowing"), button === "left" ? "→" : null)
    await mouse("mouseReleased")
  }

  for (const motion of ["no-preference", "reduce"]) {
    await send("Emulation.setEmulatedMedia", { features: [{ name: "prefers-reduced-motion", value: motion }] })
    const isCalm = motion === "reduce"
    await call("play", "storm", 1560, null)
    expect(`With ${motion}, the jar's reading`, await call(textOf, ".jar"), "Low!4 s")
    const [rest, swollen] = ["matrix(1, 0, 0, 1, 0, 0)", "matrix(1.12, 0, 0, 1.12, 0, 0)"]
    expect(
      `With ${motion}, a low jar's throb`,
      await call(stylesAt, ".glass", "transform", [0, 500, 1000, 1500]),
      isCalm ? ["none", "none", "none", "none"] : [rest, swollen, rest, swollen],
    )

    while (await call(textOf, ".darkroom") === null) await call("playFrame", 5)
    expect(`With ${motion}, the last screen's opacity`, await call(stylesAt, ".darkroom", "opacity", [0, 700]), [isCalm ? "1" : "0", "1"])
    const filters = await call(stylesAt, ".print", "filter", [0, 1750, 3500])
    expect(
      `With ${motion}, the photograph's developing`,
      filters.map(filter => filter.split(" ")[0]),
      isCalm ? ["none", "none", "none"] : ["contrast(0)", "contrast(0.8)", "none"],
    )

    for (const canMakeFile of [false, true]) {
      await call(save, canMakeFile)
      expect(
        `After a save that ${canMakeFile ? "works" : "fails"}, the last screen`,
        [await call(textOf, "h1"), await call(textOf, ".darkroom [role=alert]")],
        ["The jar ran dry in Storm 7", canMakeFile ? null : "This browser couldn't make a file of the picture."],
      )
    }

    await call("click", ".choices button:last-of-type")
  }

  return failures
})
