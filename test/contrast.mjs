#!/usr/bin/env node
// Stet's page tests can't force colors, or see what CSS has painted. This opens the built site in
// Chromium with high contrast, and reads the gauges from pictures of the window.
import { runInChromium } from "./chromium/run.mjs"

await runInChromium("test/contrast/look.js", async send => {
  const failures = []
  for (const theme of ["dark", "light"]) {
    const features = { "forced-colors": "active", "prefers-color-scheme": theme }
    await send("Emulation.setEmulatedMedia", {
      features: Object.entries(features).map(([name, value]) => ({ name, value })),
    })

    const call = async (name, ...values) => {
      const expression = `${name}(...${JSON.stringify(values)})`
      const reply = await send("Runtime.evaluate", { expression, awaitPromise: true, returnByValue: true })
      if (reply.exceptionDetails) throw new Error(reply.result.description)
      return reply.result.value
    }

    const resize = (width, height) =>
      send("Emulation.setDeviceMetricsOverride", { width, height, deviceScaleFactor: 1, mobile: false })

    // Starts storm 7, plays it, and expects each gauge to look filled by that share.
    async function expectAfter(ticks, key, shares) {
      await resize(160, 100)
      await call("playStorm", ticks, key)
      await resize(1280, 800)
      const { data } = await send("Page.captureScreenshot")
      for (const [gauge, share] of Object.entries(shares)) {
        const faults = await call("faultsOf", gauge, share, data)
        failures.push(...faults.map(fault => `In ${theme}, at tick ${ticks}, the ${gauge} ${fault}.`))
      }
    }

    await expectAfter(0, null, { jar: 1 })
    await expectAfter(200, "ArrowRight", { length: 0.99, jar: 0.89 })
    await expectAfter(900, null, { jar: 0.5 })
  }

  return failures
})
