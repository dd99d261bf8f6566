#!/usr/bin/env node
// Stet's page tests can't force colors, or see what CSS has painted. This opens the built site in
// Chromium with high contrast, and reads the gauges from pictures of the window.
import { runInChromium } from "./chromium/run.mjs"

const windows = [[1280, 800], [390, 800], [844, 390], [320, 454]]

await runInChromium("test/contrast/look.js", async ({ send, call, resize, lookAway, setMedia }) => {
  const failures = []

  // Reduced motion stills a low jar's throb.
  const forceColors = theme =>
    setMedia({ "forced-colors": "active", "prefers-color-scheme": theme, "prefers-reduced-motion": "reduce" })

  // Each gauge has to look as full as the page says that it is, unless its share is given.
  async function expectAfter(course, ticks, key, given = {}) {
    await lookAway()
    await call("startClimb", course === "storm" ? 7 : "cellar")
    await call("blow", key, ticks)
    const shares = { ...await call("sharesShown"), ...given }
    for (const theme of ["dark", "light"]) {
      await forceColors(theme)
      for (const [width, height] of windows) {
        await resize(width, height)
        const { data } = await send("Page.captureScreenshot")
        const when = `At tick ${ticks} of the ${course}, in ${theme} at ${width} by ${height}`
        for (const [gauge, share] of Object.entries(shares)) {
          for (const fault of await call("faultsOf", gauge, share, data)) {
            failures.push(`${when}, the ${gauge} ${fault}.`)
          }
        }
      }
    }
  }

  // A touch screen's buttons are larger.
  await send("Emulation.setTouchEmulationEnabled", { enabled: true })
  await expectAfter("storm", 0, null, { jar: 1 })
  await expectAfter("storm", 200, "ArrowRight", { length: 0.99, jar: 0.89 })
  await expectAfter("storm", 900, null, { jar: 0.5 })

  // These have a refill, a spill in the dark, a low jar and an empty one.
  for (const ticks of [245, 285]) await expectAfter("storm", ticks, "ArrowRight")
  for (const ticks of [1600, 1810]) await expectAfter("storm", ticks, null)
  for (const ticks of [50, 200]) await expectAfter("tower", ticks, "ArrowRight")
  return failures
})
